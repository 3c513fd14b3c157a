// How two settlements of the same parts compare, if only their waivers differ.
part of settlement

// The same parts are under the same limits, whatever their deductibles.
pub spec fn have_same_limits(one: [Payable], other: [Payable]) -> Bool {
  one.size == other.size and every at, part in one {
    part.item == other[at].item
      and part.share == other[at].share
      and part.amount == other[at].amount
      and identical(part.limits.keys(), other[at].limits.keys())
  }
}

// The two deductibles would take as much from their parts, but the second may have gained a waiver.
pub spec fn are_twins(was: Bound, one: [Payable], now: Bound, other: [Payable]) -> Bool {
  was.amount == now.amount
    and (was.waived_above is none or was.waived_above == now.waived_above)
    and cents_subject_to(was, one) == cents_subject_to(now, other)
}

pub spec fn all_have_twins(one: [Payable], other: [Payable]) -> Bool {
  (every was: Bound {
    if cents_subject_to(was, one) > 0 {
      any now: Bound { are_twins(was, one, now, other) }
    }
  })
    and every now: Bound {
      if cents_subject_to(now, other) > 0 {
        any was: Bound { are_twins(was, one, now, other) }
      }
    }
}

proof fn twins_take_no_more(
  one: [Payable],
  before: Settlement,
  other: [Payable],
  after: Settlement,
) {
  require all_have_twins(one, other)
  require is_the_deductible(before.deducted_by, before.deductible.units, one)
  require is_the_deductible(after.deducted_by, after.deductible.units, other)
  require are_the_waived(after.waived, other)
  claim after.deductible <= before.deductible
  claim if after.waived.is_empty() { after.deductible == before.deductible }

  prove every now: Bound { takes(now, other) <= before.deductible.units }
}

proof fn savings_are_passed_on(one: [Payable], other: [Payable]) {
  require have_same_limits(one, other)
  claim if settle(one) returns before and settle(other) returns after {
    saving = before.deductible.units - after.deductible.units
    gain = after.paid.units - before.paid.units
    before.covered == after.covered
      and if saving >= 0 {
        0 <= gain <= saving and (gain == saving or after.over_limit > 0)
      }
  }

  maps_go_by_entries()
  prove every at, part in one { identical(part.limits, other[at].limits) }
  prove identical(one.map(without_deductibles), other.map(without_deductibles))
}

pub proof fn waivers_only_help(one: [Payable], other: [Payable]) {
  require have_same_limits(one, other), all_have_twins(one, other)
  claim if settle(one) returns before and settle(other) returns after {
    saving = before.deductible.units - after.deductible.units
    gain = after.paid.units - before.paid.units
    before.covered == after.covered
      and 0 <= gain <= saving
      and (gain == saving or after.over_limit > 0)
      and if after.waived.is_empty() { saving == 0 }
  }

  savings_are_passed_on(one, other)
  if settle(one) returns before and settle(other) returns after {
    twins_take_no_more(one, before, other, after)
  }
}
