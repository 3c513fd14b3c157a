// How two settlements of the same parts compare, if only their waivers differ.
part of settlement

// The same parts are under the same limits, whatever their deductibles.
pub spec fn have_same_limits(one: [Payable], other: [Payable]) -> Bool {
  one.size == other.size and every at, part in one {
    part.item == other[at].item
      and part.share == other[at].share
      and part.amount == other[at].amount
      and identical(part.limits.keys(), other[at].limits.keys())
  }
}

// The two deductibles are as large and on the same parts, but the second may have gained a waiver.
pub spec fn are_twins(was: Bound, one: [Payable], now: Bound, other: [Payable]) -> Bool {
  was.amount == now.amount
    and (was.waived_above is none or was.waived_above == now.waived_above)
    and one.size == other.size
    and every at, part in one { part.deductibles.has(was) == other[at].deductibles.has(now) }
}

pub spec fn all_have_twins(one: [Payable], other: [Payable]) -> Bool {
  (every was: Bound {
    if has_a_part(was, one) {
      any now: Bound { are_twins(was, one, now, other) }
    }
  })
    and every now: Bound {
      if has_a_part(now, other) {
        any was: Bound { are_twins(was, one, now, other) }
      }
    }
}

proof fn as_much_is_allowed(one: [Payable], other: [Payable]) {
  require have_same_limits(one, other)
  claim cents_allowed(one) == cents_allowed(other), cents_of(one) == cents_of(other)

  maps_go_by_entries()
  prove every at, part in one { identical(part.limits, other[at].limits) }
  prove identical(one.map(without_deductibles), other.map(without_deductibles))
}

spec fn are_alike(was: Bound, one: [Payable], now: Bound, other: [Payable]) -> Bool {
  (if is_in_play(now, other) {
    is_in_play(was, one)
      and takes(was, one) == takes(now, other)
      and leaves(was, one) == leaves(now, other)
  }) and if is_in_play(was, one) { is_in_play(now, other) or is_waived(now, other) }
}

proof fn twins_are_alike(was: Bound, one: [Payable], now: Bound, other: [Payable]) {
  require have_same_limits(one, other), are_twins(was, one, now, other)
  claim are_alike(was, one, now, other)

  as_much_is_allowed(one, other)
  twins_have_the_same_others(was, one, now, other)

  // So the limits would allow those other parts as much, by themselves.
  as_much_is_allowed(others_than(was, one), others_than(now, other))
}

proof fn twins_have_the_same_others(was: Bound, one: [Payable], now: Bound, other: [Payable]) {
  require have_same_limits(one, other), are_twins(was, one, now, other)
  decreases one.size
  claim have_same_limits(others_than(was, one), others_than(now, other))

  if one.size > 0 {
    twins_have_the_same_others(was, one[..one.size - 1], now, other[..one.size - 1])
  }
}

proof fn twins_leave_no_less(
  one: [Payable],
  before: Settlement,
  other: [Payable],
  after: Settlement,
) {
  require have_same_limits(one, other), all_have_twins(one, other)
  require are_the_deductible_and_payment(
    before.deducted_by, before.deductible.units, before.paid.units, one,
  )
  require are_the_deductible_and_payment(
    after.deducted_by, after.deductible.units, after.paid.units, other,
  )
  require are_the_waived(after.waived, other)
  claim after.paid >= before.paid
  claim if after.waived.is_empty() {
    after.paid == before.paid and after.deductible == before.deductible
  }

  as_much_is_allowed(one, other)
  prove every was: Bound {
    every now: Bound {
      if are_twins(was, one, now, other) { are_alike(was, one, now, other) }
    }
  } by {
    twins_are_alike(was, one, now, other)
  }

  prove every now: Bound {
    if is_in_play(now, other) {
      before.paid.units <= leaves(now, other)
        and if before.paid.units == leaves(now, other) {
          takes(now, other) <= before.deductible.units
        }
    }
  }

  prove every was: Bound {
    if is_in_play(was, one) and after.waived.is_empty() {
      after.paid.units <= leaves(was, one)
        and if after.paid.units == leaves(was, one) { takes(was, one) <= after.deductible.units }
    }
  }
}

pub proof fn waivers_only_help(one: [Payable], other: [Payable]) {
  require have_same_limits(one, other), all_have_twins(one, other)
  claim if settle(one) returns before and settle(other) returns after {
    before.covered == after.covered
      and after.paid >= before.paid
      and if after.waived.is_empty() {
        after.paid == before.paid and after.deductible == before.deductible
      }
  }

  if settle(one) returns before and settle(other) returns after {
    twins_leave_no_less(one, before, other, after)
  }
}
