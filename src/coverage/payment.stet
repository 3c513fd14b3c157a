// Works out what one claim would be paid under one policy.
import ./amounts { Money }
import ./bearing { bears_on, deductible_from, has_its_bounds, has_limits_in_order, limit_on }
import ./causation { Rule }
import ./decision { Part, decide, deductibles_and_limits_change_no_verdict }
import ./loss { Damage, Facts, Loss }
import ./meaning { give_same_cover }
import ./names { Id, Term }
import ./payables { payables }
import ./payout { Payout }
import ./policy { Policy }
import ./portions { divide }
import ./settlement {
  Bound, Payable, Settlement, all_have_twins, are_the_waived, are_twins, cents_of, has_a_part,
  have_same_limits, heeds_the_limits, are_the_deductible_and_payment, keeps_every_deductible,
  settle, waivers_only_help,
}
import ./wording { Clause }

part proofs/payment_waivers

// The lists are sorted, and have no repeats.
pub data Payment {
  claim_id: Id,
  totals: Payout,
  deducted_by: Id?,           // the deductible, if it takes anything
  waived: List<Id>,           // the waived deductibles, even those that wouldn't have been taken
  limited_by: List<Id>,       // if anything is over limit, the exceeded limits with no room left
  unknown_facts: List<Term>,  // what disputes, and the covered parts' bounds, need to know
}

pub fn pay(policy: Policy, rule: Rule, loss: Loss) -> Payment {
  spec claimed = loss.items.sum(item => item.amount.units)
  spec decided = decide(policy, rule, loss)
  spec covered_parts = payables(:covered, policy.clauses, rule, loss, decided)

  claim fails == (claimed > Int.max_value())
  claim if succeeds {
    result.claim_id == loss.id and result.totals.claimed.units == claimed
  }

  // Only covered parts are paid for, under the deductibles and limits that bear on them.
  claim if succeeds {
    result.totals.covered == decided.totals.covered and result.heeds_the_bounds(covered_parts)
  }

  // What's paid is the settlement of the covered parts.
  claim if succeeds {
    settle(covered_parts) returns _ and result.is_settled_as(settle(covered_parts))
  }

  // Every fact that `decide` names for a dispute is named here too.
  claim if succeeds { result.names_the_facts_in_dispute(decided.parts) }

  // Nothing is at stake but what's disputed or was held back.
  claim if succeeds {
    result.totals.at_stake.units
      <= decided.totals.disputed.units
        + result.totals.deductible.units
        + result.totals.over_limit.units
  }

  decision = decide(policy, rule, loss)
  covered = payables(:covered, policy.clauses, rule, loss, decision)
  disputed = payables(:disputed, policy.clauses, rule, loss, decision)
  settlement = settle(covered)

  // With nothing in doubt, a second settlement would take as long again, to give the same answer.
  has_doubt = not disputed.is_empty() or covered.any(has_a_bound_in_doubt)
  at_best = if has_doubt { paid_at_best(covered, disputed) } else { settlement.paid }
  Payment {
    claim_id: loss.id,
    totals: Payout.of(decision.totals.claimed, settlement, at_best),
    deducted_by: settlement.deducted_by,
    waived: settlement.waived,
    limited_by: settlement.limited_by,
    unknown_facts: unknown_facts_of(decision.parts, covered),
  }
}

// What's paid if every dispute is won, and every deductible and limit that's in doubt is dropped.
fn paid_at_best(covered: [Payable], disputed: [Payable]) -> Money {
  claim result.units <= cents_of(covered) + cents_of(disputed)

  // Dropping what's in doubt changes no part's amount.
  prove cents_of((covered + disputed).map(beyond_doubt)) == cents_of(covered) + cents_of(disputed)
  settle((covered + disputed).map(beyond_doubt)).paid
}

fn has_a_bound_in_doubt(part: Payable) -> Bool {
  part.deductibles.any(bound => bound.is_in_doubt())
    or part.limits.any(bound => bound.is_in_doubt())
}

fn beyond_doubt(part: Payable) -> Payable {
  Payable {
    ..part,
    deductibles: part.deductibles.filter(bound => not bound.is_in_doubt()),
    limits: part.limits.filter(bound => not bound.is_in_doubt()),
  }
}

fn unknown_facts_of(decided: [Part], covered: [Payable]) -> List<Term> {
  claim every part in decided {
    every fact in part.ruling.unknown_facts { result.has(fact) }
  }

  var unknown = Set<Term>()
  for part in covered {
    for deductible in part.deductibles { unknown.extend(deductible.unknown_facts) }
    for limit in part.limits { unknown.extend(limit.unknown_facts) }
  }

  for at, part in decided {
    invariant every done in decided[..at] {
      every fact in done.ruling.unknown_facts { unknown.has(fact) }
    }

    unknown.extend(part.ruling.unknown_facts)
  }

  unknown.keys().sorted()
}

// The terms of `pay`'s claims

spec fn Payment.heeds_the_bounds(self, parts: [Payable]) -> Bool {
  paid = @totals.paid.units
  are_the_deductible_and_payment(@deducted_by, @totals.deductible.units, paid, parts)
    and are_the_waived(@waived, parts)
    and heeds_the_limits(paid, @totals.over_limit.units, parts)
    and keeps_every_deductible(paid, parts)
}

spec fn Payment.is_settled_as(self, settlement: Settlement) -> Bool {
  @totals.paid == settlement.paid
    and @totals.deductible == settlement.deductible
    and @totals.over_limit == settlement.over_limit
    and @waived == settlement.waived
}

spec fn Payment.names_the_facts_in_dispute(self, parts: [Part]) -> Bool {
  every part in parts {
    every fact in part.ruling.unknown_facts {
      if part.verdict() == :disputed { @unknown_facts.has(fact) }
    }
  }
}

// What waivers can change

// The clauses are the same, except that any of the deductibles may have been given a waiver.
pub spec fn adds_only_waivers(one: [Clause], other: [Clause]) -> Bool {
  one.size == other.size and every at, clause in one {
    identical(clause, other[at]) or gains_a_waiver(clause, other[at])
  }
}

spec fn gains_a_waiver(before: Clause, after: Clause) -> Bool {
  before.effect.value is :deductible(was)
    and after.effect.value is :deductible(now)
    and was.waived_above is none
    and was.amount == now.amount
    and identical(Clause { ..before, effect: after.effect }, after)
}

pub proof fn waivers_never_lower_a_payment(one: Policy, other: Policy, rule: Rule, loss: Loss) {
  require adds_only_waivers(one.clauses, other.clauses)
  claim if pay(one, rule, loss) returns before and pay(other, rule, loss) returns after {
    saving = before.totals.deductible.units - after.totals.deductible.units
    gain = after.totals.paid.units - before.totals.paid.units

    never_pays_less = gain >= 0
    changes_nothing_unless_waived = if after.waived.is_empty() { gain == 0 and saving == 0 }

    // Just what's saved is paid, unless some of the claim is over limit, or was.
    passes_on_the_saving = gain == saving
      or (gain < saving and after.totals.over_limit > 0)
      or (gain > saving and before.totals.over_limit > 0)
    never_pays_less and changes_nothing_unless_waived and passes_on_the_saving
  }

  if pay(one, rule, loss) returns before and pay(other, rule, loss) returns after {
    first = decide(one, rule, loss)
    second = decide(other, rule, loss)
    was = payables(:covered, one.clauses, rule, loss, first)
    now = payables(:covered, other.clauses, rule, loss, second)
    covered_parts_correspond(one, other, rule, loss)
    deductibles_have_twins(was, one.clauses, now, other.clauses, loss.facts)
    waivers_only_help(was, now)
    prove before.is_settled_as(settle(was)) and after.is_settled_as(settle(now))
  }
}
