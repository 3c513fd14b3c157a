// Works out what one claim would be paid under one policy.
import ./bearing { bears_on, deductible_from, has_its_bounds, has_limits_in_order, limit_on }
import ./causation { Rule }
import ./decision { Part, decide, deductibles_and_limits_change_no_verdict }
import ./loss { Damage, Facts, Loss }
import ./meaning { give_same_cover }
import ./names { Id, Term }
import ./payables { payables }
import ./payout { Payout }
import ./policy { Policy }
import ./portions { divide }
import ./settlement {
  Bound, Payable, Settlement, all_have_twins, are_the_waived, are_twins, cents_of, has_a_part,
  have_same_limits, heeds_the_limits, are_the_deductible_and_payment, keeps_every_deductible,
  settle, waivers_only_help,
}
import ./wording { Clause }

part proofs/payment_waivers

// The lists are sorted, and have no repeats.
pub data Payment {
  claim_id: Id,
  totals: Payout,
  deducted_by: Id?,           // the deductible, if it takes anything
  waived: List<Id>,           // the waived deductibles, even those that wouldn't have been taken
  limited_by: List<Id>,       // if anything is over limit, the exceeded limits with no room left
  unknown_facts: List<Term>,  // what disputes, and the covered parts' bounds, need to know
}

spec fn is_settled_as(payment: Payment, settlement: Settlement) -> Bool {
  payment.totals.paid == settlement.paid
    and payment.totals.deductible == settlement.deductible
    and payment.totals.over_limit == settlement.over_limit
    and payment.waived == settlement.waived
}

pub fn pay(policy: Policy, rule: Rule, loss: Loss) -> Payment {
  claim fails == (loss.items.sum(item => item.amount.units) > Int.max_value())
  claim if succeeds {
    result.claim_id == loss.id
      and result.totals.claimed.units == loss.items.sum(item => item.amount.units)
  }

  // Only covered parts are paid for, under the deductibles and limits that bear on them.
  claim if succeeds {
    decided = decide(policy, rule, loss)
    parts = payables(:covered, policy.clauses, rule, loss, decided)
    result.totals.covered == decided.totals.covered
      and are_the_deductible_and_payment(
        result.deducted_by, result.totals.deductible.units, result.totals.paid.units, parts,
      )
      and are_the_waived(result.waived, parts)
      and heeds_the_limits(result.totals.paid.units, result.totals.over_limit.units, parts)
      and keeps_every_deductible(result.totals.paid.units, parts)
  }

  // What's paid is the settlement of the covered parts.
  claim if succeeds {
    parts = payables(:covered, policy.clauses, rule, loss, decide(policy, rule, loss))
    decide(policy, rule, loss) returns _
      and payables(:covered, policy.clauses, rule, loss, decide(policy, rule, loss)) returns _
      and settle(parts) returns _
      and is_settled_as(result, settle(parts))
  }

  // Every fact that `decide` names for a dispute is named here too.
  claim if succeeds {
    every part in decide(policy, rule, loss).parts {
      every fact in part.ruling.unknown_facts {
        if part.verdict() == :disputed { result.unknown_facts.has(fact) }
      }
    }
  }

  // Nothing is at stake but what's disputed or was held back.
  claim if succeeds {
    result.totals.at_stake.units
      <= decide(policy, rule, loss).totals.disputed.units
        + result.totals.deductible.units
        + result.totals.over_limit.units
  }

  decision = decide(policy, rule, loss)
  covered = payables(:covered, policy.clauses, rule, loss, decision)
  disputed = payables(:disputed, policy.clauses, rule, loss, decision)
  settlement = settle(covered)
  unknown_facts = unknown_facts_of(decision.parts, covered)
  var paid_at_best = settlement.paid
  if not disputed.is_empty() or not unknown_facts.is_empty() {
    // Dropping what's in doubt changes no part's amount.
    prove cents_of((covered + disputed).map(beyond_doubt)) == cents_of(covered) + cents_of(disputed)
    at_best = settle((covered + disputed).map(beyond_doubt))
    prove at_best.covered.units
      == decision.totals.amount(:covered).units + decision.totals.amount(:disputed).units
    paid_at_best = at_best.paid
  }

  Payment {
    claim_id: loss.id,
    totals: Payout.of(decision.totals.claimed, settlement, paid_at_best),
    deducted_by: settlement.deducted_by,
    waived: settlement.waived,
    limited_by: settlement.limited_by,
    unknown_facts,
  }
}

// Drops the deductibles and limits that are in doubt.
fn beyond_doubt(part: Payable) -> Payable {
  Payable {
    ..part,
    deductibles: part.deductibles.filter(bound => bound.unknown_facts.is_empty()),
    limits: part.limits.filter(bound => bound.unknown_facts.is_empty()),
  }
}

fn unknown_facts_of(decided: [Part], covered: [Payable]) -> List<Term> {
  claim every part in decided {
    every fact in part.ruling.unknown_facts { result.has(fact) }
  }

  var unknown = Set<Term>()
  for part in covered {
    for deductible in part.deductibles { unknown.extend(deductible.unknown_facts) }
    for limit in part.limits { unknown.extend(limit.unknown_facts) }
  }

  for at, part in decided {
    invariant every done in decided[..at] {
      every fact in done.ruling.unknown_facts { unknown.has(fact) }
    }

    unknown.extend(part.ruling.unknown_facts)
  }

  unknown.keys().sorted()
}

// The clauses are the same, except that any of the deductibles may have been given a waiver.
pub spec fn adds_only_waivers(one: [Clause], other: [Clause]) -> Bool {
  one.size == other.size and every at, clause in one {
    identical(clause, other[at]) or gains_a_waiver(clause, other[at])
  }
}

spec fn gains_a_waiver(before: Clause, after: Clause) -> Bool {
  before.effect.value is :deductible(was)
    and after.effect.value is :deductible(now)
    and was.waived_above is none
    and was.amount == now.amount
    and identical(Clause { ..before, effect: after.effect }, after)
}

pub proof fn waivers_never_lower_a_payment(one: Policy, other: Policy, rule: Rule, loss: Loss) {
  require adds_only_waivers(one.clauses, other.clauses)
  claim if pay(one, rule, loss) returns before and pay(other, rule, loss) returns after {
    saving = before.totals.deductible.units - after.totals.deductible.units
    gain = after.totals.paid.units - before.totals.paid.units

    never_pays_less = gain >= 0
    changes_nothing_unless_waived = if after.waived.is_empty() { gain == 0 and saving == 0 }

    // Just what's saved is paid, unless some of the claim is over limit, or was.
    passes_on_the_saving = gain == saving
      or (gain < saving and after.totals.over_limit > 0)
      or (gain > saving and before.totals.over_limit > 0)
    never_pays_less and changes_nothing_unless_waived and passes_on_the_saving
  }

  if pay(one, rule, loss) returns before and pay(other, rule, loss) returns after {
    first = decide(one, rule, loss)
    second = decide(other, rule, loss)
    was = payables(:covered, one.clauses, rule, loss, first)
    now = payables(:covered, other.clauses, rule, loss, second)
    covered_parts_correspond(one, other, rule, loss)
    deductibles_have_twins(was, one.clauses, now, other.clauses, loss.facts)
    waivers_only_help(was, now)
    prove is_settled_as(before, settle(was)) and is_settled_as(after, settle(now))
  }
}
