// How a claim's parts compare under two policies, if only their waivers differ.
part of payment

spec fn has_deductibles_from(part: Payable, clauses: [Clause], facts: Facts) -> Bool {
  every bound in part.deductibles {
    any clause in clauses { deductible_from(clause, facts) == bound }
  }
}

// It's the same part, and the same clauses bear on it.
spec fn correspond(
  was: Payable,
  one: [Clause],
  now: Payable,
  other: [Clause],
  facts: Facts,
) -> Bool {
  was.item == now.item
    and was.share == now.share
    and was.amount == now.amount
    and identical(was.limits.keys(), now.limits.keys())
    and has_deductibles_from(was, one, facts)
    and has_deductibles_from(now, other, facts)
    and one.size == other.size
    and every at, clause in one {
      if deductible_from(clause, facts) is some(before)
          and deductible_from(other[at], facts) is some(after) {
        was.deductibles.has(before) == now.deductibles.has(after)
      }
    }
}

proof fn deductibles_are_those_that_bear(
  part: Payable,
  clauses: [Clause],
  facts: Facts,
  damage: Damage,
) {
  require clauses.all_distinct(clause => clause.id), has_its_bounds(part, clauses, facts, damage)
  claim has_deductibles_from(part, clauses, facts)
  claim every clause in clauses {
    if deductible_from(clause, facts) is some(bound) {
      part.deductibles.has(bound) == bears_on(clause, facts, damage)
    }
  }
}

proof fn parts_correspond(
  was: Payable,
  one: [Clause],
  now: Payable,
  other: [Clause],
  facts: Facts,
  damage: Damage,
) {
  require adds_only_waivers(one, other)
  require one.all_distinct(clause => clause.id), other.all_distinct(clause => clause.id)
  require was.item == now.item, was.share == now.share, was.amount == now.amount
  require has_its_bounds(was, one, facts, damage), has_limits_in_order(was, one, facts, damage)
  require has_its_bounds(now, other, facts, damage), has_limits_in_order(now, other, facts, damage)
  claim correspond(was, one, now, other, facts)

  prove every at, clause in one {
    identical(
      limit_on(clause, was.item, facts, damage),
      limit_on(other[at], was.item, facts, damage),
    )
  }

  prove identical(was.limits.keys(), now.limits.keys())

  // Each side has the deductibles that bear on the part, and a waiver doesn't change which do.
  deductibles_are_those_that_bear(was, one, facts, damage)
  deductibles_are_those_that_bear(now, other, facts, damage)  // The same holds after the waivers.
}

proof fn deductibles_have_twins(
  was: [Payable],
  one: [Clause],
  now: [Payable],
  other: [Clause],
  facts: Facts,
) {
  require adds_only_waivers(one, other), was.size == now.size
  require every n, part in was { correspond(part, one, now[n], other, facts) }
  claim have_same_limits(was, now), all_have_twins(was, now)

  prove every at, clause in one {
    if deductible_from(clause, facts) is some(before)
        and deductible_from(other[at], facts) is some(after) {
      are_twins(before, was, after, now)
    }
  }
}

proof fn covered_parts_correspond(one: Policy, other: Policy, rule: Rule, loss: Loss) {
  require adds_only_waivers(one.clauses, other.clauses)
  claim if decide(one, rule, loss) returns first
      and decide(other, rule, loss) returns second
      and payables(:covered, one.clauses, rule, loss, first) returns was
      and payables(:covered, other.clauses, rule, loss, second) returns now {
    was.size == now.size and every n, part in was {
      correspond(part, one.clauses, now[n], other.clauses, loss.facts)
    }
  }

  prove give_same_cover(one.clauses, other.clauses)

  deductibles_and_limits_change_no_verdict(one, other, rule, loss)
  if decide(one, rule, loss) returns first
      and decide(other, rule, loss) returns second
      and payables(:covered, one.clauses, rule, loss, first) returns was
      and payables(:covered, other.clauses, rule, loss, second) returns now {
    positions = range_list(0, first.parts.size).filter(at => first.parts[at].verdict() == :covered)
    prove identical(
      positions,
      range_list(0, second.parts.size).filter(at => second.parts[at].verdict() == :covered),
    )
    prove was.size == now.size
    prove every n, at in positions {
      correspond(was[n], one.clauses, now[n], other.clauses, loss.facts)
    } by {
      parts_correspond(
        was[n],
        one.clauses,
        now[n],
        other.clauses,
        loss.facts,
        divide(loss, rule)[at].damage_to_pay(loss, rule),
      )
    }
  }
}
