// The arithmetic of a payment: what's left of some parts after their deductibles and limits.
import ./amounts { Money }
import ./names { Id, Term }

part proofs/settlement

// A deductible or a limit, as it bears on one claim.
pub data Bound {
  clause: Id,
  amount: Money,
  waived_above: Money? = none,     // only a deductible can be waived
  item: Id? = none,                // a per-item limit is a separate one for each item
  unknown_facts: List<Term> = [],  // it's in doubt if there are any
}

// A part that's to be paid for, with the deductibles and limits that apply to it.
pub data Payable {
  item: Id,
  share: Id? = none,
  amount: Money,
  deductibles: Set<Bound> = Set(),
  limits: Set<Bound> = Set(),
}

pub data Deduction { clause: Id, amount: Money }

pub data Settlement {
  covered: Money,
  deductible: Money,
  over_limit: Money,
  paid: Money,
  deducted_by: Id?,      // none if nothing is taken
  waived: List<Id>,      // sorted
  limited_by: List<Id>,  // sorted, and empty if nothing is over limit
}

pub spec fn cents_of(parts: [Payable]) -> Int { parts.sum(part => part.amount.units) }

pub spec fn cents_under(limit: Bound, parts: [Payable]) -> Int {
  parts.sum(part => if part.limits.has(limit) { part.amount.units } else { 0 })
}

pub spec fn cents_outside(limit: Bound, parts: [Payable]) -> Int {
  parts.sum(part => if part.limits.has(limit) { 0 } else { part.amount.units })
}

pub spec fn cents_subject_to(deductible: Bound, parts: [Payable]) -> Int {
  parts.sum(part => if part.deductibles.has(deductible) { part.amount.units } else { 0 })
}

spec fn is_waived(deductible: Bound, parts: [Payable]) -> Bool {
  deductible.waived_above is some(threshold)
    and cents_subject_to(deductible, parts) > threshold.units
}

spec fn takes(deductible: Bound, parts: [Payable]) -> Int {
  if is_waived(deductible, parts) { return 0 }
  min(deductible.amount.units, cents_subject_to(deductible, parts))
}

// That clause takes this much, no other takes more, and none that sorts before it takes as much.
pub spec fn is_the_deductible(clause: Id?, cents: Int, parts: [Payable]) -> Bool {
  id = clause else return cents == 0 and every other: Bound { takes(other, parts) <= 0 }
  cents > 0
    and (any deductible: Bound {
      deductible.clause == id and takes(deductible, parts) == cents
    })
    and every other: Bound {
      takes(other, parts) < cents or (takes(other, parts) == cents and id <= other.clause)
    }
}

// Each deductible that's waived is listed, and no other.
pub spec fn are_the_waived(ids: [Id], parts: [Payable]) -> Bool {
  (every deductible: Bound {
    if is_waived(deductible, parts) { ids.has(deductible.clause) }
  })
    and every id in ids {
      any deductible: Bound { deductible.clause == id and is_waived(deductible, parts) }
    }
}

// What's paid fits every limit. If no limit is exceeded, only the deductible is held back.
pub spec fn heeds_the_limits(paid: Int, over_limit: Int, parts: [Payable]) -> Bool {
  (every limit: Bound { paid <= limit.amount.units + cents_outside(limit, parts) })
    and if over_limit > 0 {
      any limit: Bound { cents_under(limit, parts) > limit.amount.units }
    }
}

spec fn share_no_part(deductible: Bound, limit: Bound, parts: [Payable]) -> Bool {
  every part in parts {
    not (part.deductibles.has(deductible) and part.limits.has(limit))
  }
}

// Loss over a limit never absorbs a deductible on other parts. Both are held back in full.
pub spec fn keeps_every_deductible(paid: Int, parts: [Payable]) -> Bool {
  every deductible: Bound {
    every limit: Bound {
      if share_no_part(deductible, limit, parts) {
        paid + takes(deductible, parts) <= limit.amount.units + cents_outside(limit, parts)
      }
    }
  }
}

// The parts can't come to more than the largest amount.
pub fn settle(parts: [Payable]) -> Settlement {
  claim result.covered.units == cents_of(parts)
  claim result.paid + result.deductible + result.over_limit == result.covered
  claim is_the_deductible(result.deducted_by, result.deductible.units, parts)
  claim are_the_waived(result.waived, parts)
  claim heeds_the_limits(result.paid.units, result.over_limit.units, parts)
  claim keeps_every_deductible(result.paid.units, parts)

  covered = total_of(parts)
  subject = under_deductibles(parts)
  deduction = largest_deduction(subject)
  deductible = deduction?.amount else 0

  // What the limits allow doesn't depend on the deductibles.
  bare = parts.map(without_deductibles)
  prove every limit: Bound { cents_under(limit, bare) == cents_under(limit, parts) }
  prove every limit: Bound { cents_outside(limit, bare) == cents_outside(limit, parts) }
  prove cents_of(bare) == cents_of(parts)
  asked = under_limits(bare)
  queue = in_turn(bare, asked)
  prove every limit: Bound { cents_under(limit, queue) == cents_under(limit, parts) }
  prove every limit: Bound { cents_outside(limit, queue) == cents_outside(limit, parts) }
  prove cents_of(queue) == cents_of(parts)
  allowed = ration(queue)

  // The deductible comes off the loss, so any loss above a limit absorbs it.
  paid = min(total_of(allowed), covered - deductible)
  over_limit = covered - deductible - paid
  Settlement {
    covered,
    deductible,
    over_limit,
    paid,
    deducted_by: deduction?.clause,
    waived: waived_deductibles(subject),
    limited_by: if over_limit > 0 { spent_limits(asked, under_limits(allowed)) } else { [] },
  }
}

fn without_deductibles(part: Payable) -> Payable {
  Payable { item: part.item, share: part.share, amount: part.amount, limits: part.limits }
}

fn total_of(parts: [Payable]) -> Money {
  claim result.units == cents_of(parts)

  parts.sum(part => part.amount)
}

// For each deductible or limit, what the parts under it come to.
type Tally { totals: Map<Bound, Money> = Map() }

fn Tally.under(self, bound: Bound) -> Money { @totals.get(bound) else 0 }

fn Tally.exceeds(self, limit: Bound) -> Bool { @under(limit) > limit.amount }

fn Tally.waives(self, deductible: Bound) -> Bool {
  deductible.waived_above is some(threshold) and @under(deductible) > threshold
}

fn Tally.add(edit self, bounds: Set<Bound>, amount: Money) {
  claim every bound: Bound {
    @under(bound).units
      == (old self).under(bound).units + if bounds.has(bound) { amount.units } else { 0 }
  }

  for bound in bounds { @totals.get_or_insert(bound, 0) += amount }
}

fn under_limits(parts: [Payable]) -> Tally {
  claim every limit: Bound { result.under(limit).units == cents_under(limit, parts) }

  var tally = Tally {}
  for part in parts { tally.add(part.limits, part.amount) }
  tally
}

spec fn is_tally_of(subject: Tally, parts: [Payable]) -> Bool {
  every deductible: Bound {
    subject.under(deductible).units == cents_subject_to(deductible, parts)
  }
}

fn under_deductibles(parts: [Payable]) -> Tally {
  claim is_tally_of(result, parts)

  var tally = Tally {}
  for part in parts { tally.add(part.deductibles, part.amount) }
  tally
}

// The deductible that takes most, if any takes anything. A tie goes to the id that sorts first.
fn largest_deduction(subject: Tally) -> Deduction? {
  claim every parts: List<Payable> {
    if is_tally_of(subject, parts) {
      is_the_deductible(result?.clause, result?.amount.units else 0, parts)
    }
  }

  deductions = subject.totals.map((deductible, total) => Deduction {
    clause: deductible.clause,
    amount: if subject.waives(deductible) { 0 } else { min(deductible.amount, total) },
  })

  largest = try deductions.min_by(deduction => (-deduction.amount.units, deduction.clause[..]))
  if largest.amount > 0 { largest } else { none }
}

fn waived_deductibles(subject: Tally) -> List<Id> {
  claim result.is_sorted()
  claim every parts: List<Payable> {
    if is_tally_of(subject, parts) { are_the_waived(result, parts) }
  }

  waived = subject.totals.filter((deductible, _) => subject.waives(deductible))
  waived.map((deductible, _) => deductible.clause).sorted()
}

// A part under several exceeded limits uses up room in each, so it waits for those under fewer.
fn in_turn(take parts: List<Payable>, asked: Tally) -> List<Payable> {
  claim is_permutation(result, old parts)

  parts.sorted_by(part => {
    exceeded = part.limits.count(limit => asked.exceeds(limit))
    share: Str = part.share else ""
    (exceeded, part.item[..], share)
  })
}

// Cuts each part in turn to what all its limits still have room for.
fn ration(parts: [Payable]) -> List<Payable> {
  claim result.size == parts.size
  claim every at, part in parts { is_rationed(result[at], part, result[..at]) }
  claim every limit: Bound { cents_under(limit, result) <= limit.amount.units }
  claim every limit: Bound {
    cents_of(result) <= limit.amount.units + cents_outside(limit, parts)
  }

  claim cents_of(result) == cents_of(parts)
    or any limit: Bound { cents_under(limit, parts) > limit.amount.units }

  var given = Tally {}, allowed = List<Payable>()
  for at, part in parts {
    invariant allowed.size == at
    invariant every done in 0..at { is_rationed(allowed[done], parts[done], allowed[..done]) }
    invariant every limit: Bound {
      given.under(limit).units == cents_under(limit, allowed) and given.under(limit) <= limit.amount
    }

    invariant every limit: Bound {
      cents_of(allowed) <= given.under(limit).units + cents_outside(limit, parts[..at])
        and given.under(limit).units <= cents_under(limit, parts[..at])
    }

    invariant cents_of(allowed) == cents_of(parts[..at])
      or any limit: Bound { cents_under(limit, parts[..at]) > limit.amount.units }

    amount = given.room_for(part)
    given.add(part.limits, amount)
    allowed.push(Payable { ..part, amount })
  }

  allowed
}

// The part keeps its whole amount, or as much as fills one of its limits after the earlier parts.
spec fn is_rationed(allowed: Payable, part: Payable, earlier: [Payable]) -> Bool {
  identical(allowed.limits, part.limits)
    and allowed.amount <= part.amount
    and (allowed.amount == part.amount or any limit in part.limits {
      cents_under(limit, earlier) + allowed.amount.units == limit.amount.units
    })
}

fn Tally.room_for(self, part: Payable) -> Money {
  claim result <= part.amount
  claim every limit in part.limits { @under(limit).units + result.units <= limit.amount.units }
  claim result == part.amount
    or any limit in part.limits { @under(limit).units + result.units == limit.amount.units }

  var room = part.amount
  for limit in part.limits { room = min(room, limit.amount - @under(limit)) }
  room
}

// The limits that are exceeded, and have no room left.
fn spent_limits(asked: Tally, given: Tally) -> List<Id> {
  spent =
    given.totals.keys().filter(limit => asked.exceeds(limit) and given.under(limit) == limit.amount)
  Set.of(spent.map(limit => limit.clause)).keys().sorted()
}
