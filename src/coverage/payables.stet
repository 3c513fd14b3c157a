// Finds the deductibles and limits that each part of a decided claim is under.
import ./bearing { has_its_bounds, is_payable_for, limit_on }
import ./causation { Rule, Verdict }
import ./decision { Decision, Part, amount_with }
import ./doubt { might_apply, unrecorded_facts }
import ./loss { Damage, Facts, Loss }
import ./portions { divide }
import ./settlement { Bound, Payable, cents_of }
import ./wording { Clause }

// The decision's parts that have this verdict.
pub fn payables(
  verdict: Verdict,
  clauses: [Clause],
  rule: Rule,
  loss: Loss,
  decision: Decision,
) -> List<Payable> {
  proved require decision.parts.size == divide(loss, rule).size

  spec positions =
    range_list(0, decision.parts.size).filter(at => decision.parts[at].verdict() == verdict)

  claim cents_of(result) == amount_with(verdict, decision.parts)
  claim result.size == positions.size and every n, at in positions {
    portion = divide(loss, rule)[at]
    portion.damage_to_pay(loss, rule) returns _
      and is_payable_for(
        result[n],
        decision.parts[at],
        clauses,
        loss.facts,
        portion.damage_to_pay(loss, rule),
      )
  }

  var found = List<Payable>()
  for at, portion in divide(loss, rule) {
    invariant cents_of(found) == amount_with(verdict, decision.parts[..at])
    invariant {
      done = range_list(0, at).filter(each => decision.parts[each].verdict() == verdict)
      found.size == done.size and every n, each in done {
        earlier = divide(loss, rule)[each]
        earlier.damage_to_pay(loss, rule) returns _
          and is_payable_for(
            found[n],
            decision.parts[each],
            clauses,
            loss.facts,
            earlier.damage_to_pay(loss, rule),
          )
      }
    }

    part = decision.parts[at]
    if part.verdict() == verdict {
      found.push(payable(part, clauses, loss.facts, portion.damage_to_pay(loss, rule)))
    }
  }

  found
}

fn payable(part: Part, clauses: [Clause], facts: Facts, damage: Damage) -> Payable {
  claim is_payable_for(result, part, clauses, facts, damage)

  var deductibles = Set<Bound>(), limits = Set<Bound>()
  for at, clause in clauses {
    invariant has_its_bounds(
      Payable { item: part.item, amount: part.amount, deductibles, limits },
      clauses[..at],
      facts,
      damage,
    )
    invariant every bound in limits {
      any done in clauses[..at] { done.id == bound.clause }
    }

    invariant if clauses.all_distinct(each => each.id) {
      identical(
        limits.keys(),
        clauses[..at].filter_map(each => limit_on(each, part.item, facts, damage)),
      )
    }

    if clause.decides_cover() or not might_apply(clause, facts, damage) { continue }
    unknown_facts = unrecorded_facts(clause, facts)
    match clause.effect.value {
      :deductible(deductible) => deductibles.put(Bound {
        clause: clause.id,
        amount: deductible.amount,
        waived_above: deductible.waived_above,
        unknown_facts,
      })
      :limit(limit) => limits.put(Bound {
        clause: clause.id,
        amount: limit.amount,
        item: if limit.per_item { part.item } else { none },
        unknown_facts,
      })
      :grant | :exclusion(_) | :exception(_) => {}
    }
  }

  Payable { item: part.item, share: part.share, amount: part.amount, deductibles, limits }
}
