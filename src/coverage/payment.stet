// Works out what one claim would be paid under one policy.
import ./causation { Rule, Verdict }
import ./decision { Decision, Part, decide }
import ./doubt { might_apply, unrecorded_facts }
import ./loss { Damage, Facts, Loss }
import ./names { Id, Term }
import ./payout { Payout }
import ./policy { Policy }
import ./portions { divide }
import ./settlement { Bound, Payable, settle }
import ./wording { Clause }

// The lists are sorted, and have no repeats.
pub data Payment {
  claim_id: Id,
  totals: Payout,
  deducted_by: Id?,           // the deductible, if it takes anything
  limited_by: List<Id>,       // if anything is over limit, the exceeded limits with no room left
  unknown_facts: List<Term>,  // what the covered parts' deductibles and limits need to know
}

pub fn pay(policy: Policy, rule: Rule, loss: Loss) -> Payment {
  decision = decide(policy, rule, loss)
  covered = payables(:covered, policy.clauses, rule, loss, decision)
  disputed = payables(:disputed, policy.clauses, rule, loss, decision)
  settlement = settle(covered)
  at_best = settle((covered + disputed).map(beyond_doubt))
  Payment {
    claim_id: loss.id,
    totals: Payout.of(decision.totals.claimed, settlement, at_best.paid),
    deducted_by: settlement.deducted_by,
    limited_by: settlement.limited_by,
    unknown_facts: unknown_facts_of(covered),
  }
}

// The decision's parts that have this verdict.
fn payables(
  verdict: Verdict,
  clauses: [Clause],
  rule: Rule,
  loss: Loss,
  decision: Decision,
) -> List<Payable> {
  var found = List<Payable>()
  for at, portion in divide(loss, rule) {
    part = decision.parts[at]
    if part.verdict() == verdict {
      found.push(payable(part, clauses, loss.facts, portion.damage(loss)))
    }
  }

  found
}

fn payable(part: Part, clauses: [Clause], facts: Facts, damage: Damage) -> Payable {
  var deductibles = Set<Bound>(), limits = Set<Bound>()
  for clause in clauses {
    if clause.decides_cover() or not might_apply(clause, facts, damage) { continue }
    unknown_facts = unrecorded_facts(clause, facts)
    match clause.effect.value {
      :deductible(deductible) =>
        deductibles.put(Bound { clause: clause.id, amount: deductible.amount, unknown_facts })
      :limit(limit) => limits.put(Bound {
        clause: clause.id,
        amount: limit.amount,
        item: if limit.per_item { part.item } else { none },
        unknown_facts,
      })
      :grant | :exclusion(_) | :exception(_) => {}
    }
  }

  Payable { item: part.item, share: part.share, amount: part.amount, deductibles, limits }
}

// Drops the deductibles and limits that are in doubt.
fn beyond_doubt(part: Payable) -> Payable {
  Payable {
    ..part,
    deductibles: part.deductibles.filter(bound => bound.unknown_facts.is_empty()),
    limits: part.limits.filter(bound => bound.unknown_facts.is_empty()),
  }
}

fn unknown_facts_of(parts: [Payable]) -> List<Term> {
  var unknown = Set<Term>()
  for part in parts {
    for deductible in part.deductibles { unknown.extend(deductible.unknown_facts) }
    for limit in part.limits { unknown.extend(limit.unknown_facts) }
  }

  unknown.keys().sorted()
}
