// The arithmetic of a payment: what's left of some parts after their deductibles and limits.
import ./amounts { Money }
import ./names { Id, Term }

part proofs/settlement, proofs/settlement_waivers

// A deductible or a limit, as it bears on one claim.
pub data Bound {
  clause: Id,
  amount: Money,
  waived_above: Money? = none,     // only a deductible can be waived
  item: Id? = none,                // a per-item limit is a separate one for each item
  unknown_facts: List<Term> = [],  // what it needs to know, and the claim leaves out
}

pub fn Bound.is_in_doubt(self) -> Bool { not @unknown_facts.is_empty() }

// A part that's to be paid for, with the deductibles and limits that apply to it.
pub data Payable {
  item: Id,
  share: Id? = none,
  amount: Money,
  deductibles: Set<Bound> = Set(),
  limits: Set<Bound> = Set(),
}

// What all of a claim's parts come to, and how much of that the limits allow.
data Allowance { covered: Money, allowed: Money }

// What a deductible would take, and what it would leave to be paid.
data Deduction { clause: Id, amount: Money, leaves: Money }

pub data Settlement {
  covered: Money,
  deductible: Money,
  over_limit: Money,
  paid: Money,
  deducted_by: Id?,      // none if nothing is taken
  waived: List<Id>,      // sorted
  limited_by: List<Id>,  // sorted, and empty if nothing is over limit
}

pub spec fn cents_of(parts: [Payable]) -> Int { parts.sum(part => part.amount.units) }

pub spec fn cents_under(limit: Bound, parts: [Payable]) -> Int {
  parts.sum(part => if part.limits.has(limit) { part.amount.units } else { 0 })
}

pub spec fn cents_outside(limit: Bound, parts: [Payable]) -> Int {
  parts.sum(part => if part.limits.has(limit) { 0 } else { part.amount.units })
}

pub spec fn cents_subject_to(deductible: Bound, parts: [Payable]) -> Int {
  parts.sum(part => if part.deductibles.has(deductible) { part.amount.units } else { 0 })
}

spec fn is_waived(deductible: Bound, parts: [Payable]) -> Bool {
  deductible.waived_above is some(threshold)
    and cents_subject_to(deductible, parts) > threshold.units
}

spec fn takes(deductible: Bound, parts: [Payable]) -> Int {
  if is_waived(deductible, parts) { return 0 }
  min(deductible.amount.units, cents_subject_to(deductible, parts))
}

spec fn exceeds_a_limit(parts: [Payable]) -> Bool {
  any limit: Bound { cents_under(limit, parts) > limit.amount.units }
}

// Where a limit is exceeded, this leans on the code, and calls whatever `allow` gives right. So no
// claim that uses it would notice a slip in the order of turns. Only the tests would, chiefly those
// against the slow model. What's proved of `allow` by itself is in the claims of `ration`.
spec fn cents_allowed(parts: [Payable]) -> Int {
  opaque

  if exceeds_a_limit(parts) { cents_of(allow(parts)) } else { cents_of(parts) }
}

pub spec fn has_a_part(deductible: Bound, parts: [Payable]) -> Bool {
  any part in parts { part.deductibles.has(deductible) }
}

spec fn is_in_play(deductible: Bound, parts: [Payable]) -> Bool {
  has_a_part(deductible, parts) and not is_waived(deductible, parts)
}

spec fn others_than(deductible: Bound, parts: [Payable]) -> [Payable] {
  parts.filter(part => not part.deductibles.has(deductible))
}

// What the limits allow, or if it's less, the deductible's own parts less what it takes, plus what
// the limits would allow the other parts by themselves.
spec fn leaves(deductible: Bound, parts: [Payable]) -> Int {
  own = cents_subject_to(deductible, parts) - takes(deductible, parts)
  min(cents_allowed(parts), own + cents_allowed(others_than(deductible, parts)))
}

// No deductible leaves less than is paid. Of those that leave as much, none takes more, and none
// that sorts before the one that's named takes as much.
spec fn is_unbeaten(clause: Id?, cents: Int, paid: Int, parts: [Payable]) -> Bool {
  every other: Bound {
    if is_in_play(other, parts) {
      paid <= leaves(other, parts)
        and if paid == leaves(other, parts) {
          takes(other, parts) <= cents
            and if takes(other, parts) == cents and clause is some(id) { id <= other.clause }
        }
    }
  }
}

// The deductible that leaves least takes this much, and what it leaves is paid. With none to take,
// that's what the limits allow.
pub spec fn are_the_deductible_and_payment(
  clause: Id?,
  cents: Int,
  paid: Int,
  parts: [Payable],
) -> Bool {
  allowed = cents_allowed(parts)
  is_taken = any deductible: Bound {
    is_in_play(deductible, parts)
      and takes(deductible, parts) == cents
      and leaves(deductible, parts) == paid
      and if clause is some(id) { deductible.clause == id }
  }

  (clause is none) == (cents == 0)
    and paid <= allowed
    and (is_taken or (cents == 0 and paid == allowed))
    and is_unbeaten(clause, cents, paid, parts)
}

// Each deductible that's waived is listed, and no other.
pub spec fn are_the_waived(ids: [Id], parts: [Payable]) -> Bool {
  (every deductible: Bound {
    if is_waived(deductible, parts) { ids.has(deductible.clause) }
  })
    and every id in ids {
      any deductible: Bound { deductible.clause == id and is_waived(deductible, parts) }
    }
}

// What's paid fits every limit. If no limit is exceeded, only the deductible is held back.
pub spec fn heeds_the_limits(paid: Int, over_limit: Int, parts: [Payable]) -> Bool {
  (every limit: Bound { paid <= limit.amount.units + cents_outside(limit, parts) })
    and if over_limit > 0 { exceeds_a_limit(parts) }
}

spec fn share_no_part(deductible: Bound, limit: Bound, parts: [Payable]) -> Bool {
  every part in parts {
    not (part.deductibles.has(deductible) and part.limits.has(limit))
  }
}

// Loss over a limit on other parts doesn't absorb the deductible. Both are held back in full.
spec fn holds_back(deductible: Bound, paid: Int, parts: [Payable]) -> Bool {
  every limit: Bound {
    if share_no_part(deductible, limit, parts) {
      paid + takes(deductible, parts) <= limit.amount.units + cents_outside(limit, parts)
    }
  }
}

pub spec fn keeps_every_deductible(paid: Int, parts: [Payable]) -> Bool {
  every deductible: Bound { holds_back(deductible, paid, parts) }
}

// The parts can't come to more than the largest amount.
pub fn settle(parts: [Payable]) -> Settlement {
  claim result.covered.units == cents_of(parts)
  claim result.paid + result.deductible + result.over_limit == result.covered
  claim are_the_deductible_and_payment(
    result.deducted_by, result.deductible.units, result.paid.units, parts,
  )
  claim are_the_waived(result.waived, parts)
  claim heeds_the_limits(result.paid.units, result.over_limit.units, parts)
  claim keeps_every_deductible(result.paid.units, parts)

  subject = under_deductibles(parts)
  rationed = allow(parts)
  allowance = Allowance { covered: total_of(parts), allowed: total_of(rationed) }
  proof deductibles_change_no_total(parts)
  prove allowance.allowed.units == cents_allowed(parts)
  prove allowance.is_cut_by_a_limit() == exceeds_a_limit(parts) by { totals_split(parts) }

  deduction = harshest_deduction(parts, subject, allowance)
  deductible = deduction?.amount else 0
  paid = deduction?.leaves else allowance.allowed
  prove paid <= allowance.allowed
  prove every limit: Bound {
    paid.units <= limit.amount.units + cents_outside(limit, parts)
  }

  prove every bound: Bound {
    if not is_in_play(bound, parts) { takes(bound, parts) == 0 }
  }

  over_limit = allowance.covered - deductible - paid
  Settlement {
    covered: allowance.covered,
    deductible,
    over_limit,
    paid,
    deducted_by: if deductible > 0 { deduction?.clause } else { none },
    waived: waived_deductibles(subject),
    limited_by: if over_limit > 0 {
      spent_limits(under_limits(parts), under_limits(rationed))
    } else {
      []
    },
  }
}

// Some of the loss is held back just when a limit is exceeded.
fn Allowance.is_cut_by_a_limit(self) -> Bool { @allowed < @covered }

spec fn Allowance.is_for(self, parts: [Payable]) -> Bool {
  @covered.units == cents_of(parts)
    and @allowed.units == cents_allowed(parts)
    and @is_cut_by_a_limit() == exceeds_a_limit(parts)
}

fn total_of(parts: [Payable]) -> Money {
  claim result.units == cents_of(parts)

  parts.sum(part => part.amount)
}

// For each deductible or limit, what the parts under it come to.
type Tally { totals: Map<Bound, Money> = Map() }

fn Tally.under(self, bound: Bound) -> Money { @totals.get(bound) else 0 }

fn Tally.exceeds(self, limit: Bound) -> Bool { @under(limit) > limit.amount }

fn Tally.waives(self, deductible: Bound) -> Bool {
  deductible.waived_above is some(threshold) and @under(deductible) > threshold
}

fn Tally.add(edit self, bounds: Set<Bound>, amount: Money) {
  claim every bound: Bound {
    @under(bound).units
      == (old self).under(bound).units + if bounds.has(bound) { amount.units } else { 0 }
  }

  claim every bound: Bound {
    @totals.has(bound) == (old @totals.has(bound) or bounds.has(bound))
  }

  for bound in bounds { @totals.get_or_insert(bound, 0) += amount }
}

fn under_limits(parts: [Payable]) -> Tally {
  claim every limit: Bound { result.under(limit).units == cents_under(limit, parts) }

  var tally = Tally {}
  for part in parts { tally.add(part.limits, part.amount) }
  tally
}

spec fn is_tally_of(subject: Tally, parts: [Payable]) -> Bool {
  every deductible: Bound {
    subject.under(deductible).units == cents_subject_to(deductible, parts)
      and subject.totals.has(deductible) == has_a_part(deductible, parts)
  }
}

fn under_deductibles(parts: [Payable]) -> Tally {
  claim is_tally_of(result, parts)

  var tally = Tally {}
  for part in parts { tally.add(part.deductibles, part.amount) }
  tally
}

// Of the deductibles that aren't waived, the one that leaves least. A tie goes to the one that
// takes most, and then to the id that sorts first.
fn harshest_deduction(parts: [Payable], subject: Tally, allowance: Allowance) -> Deduction? {
  proved require is_tally_of(subject, parts), allowance.is_for(parts)
  claim (result is none) == every deductible: Bound { not is_in_play(deductible, parts) }
  claim if result is some(chosen) {
    (any deductible: Bound {
      is_in_play(deductible, parts) and chosen.is_by(deductible, parts)
    })
      and is_unbeaten(chosen.clause, chosen.amount.units, chosen.leaves.units, parts)
      and (exceeds_a_limit(parts)
        or chosen.leaves.units + chosen.amount.units == allowance.covered.units)
      and every deductible: Bound {
        if is_in_play(deductible, parts) { holds_back(deductible, chosen.leaves.units, parts) }
      }
  }

  in_play = subject.totals.keys().filter(deductible => not subject.waives(deductible))
  deductions =
    in_play.map(deductible => deduct(deductible, parts, subject.under(deductible), allowance))
  prove every deductible: Bound { is_in_play(deductible, parts) == in_play.has(deductible) }
  prove every at, deductible in in_play { deductions[at].is_by(deductible, parts) }
  prove every at, deductible in in_play {
    holds_back(deductible, deductions[at].leaves.units, parts)
  }

  deductions.min_by(each => (each.leaves.units, -each.amount.units, each.clause[..]))
}

spec fn Deduction.is_by(self, deductible: Bound, parts: [Payable]) -> Bool {
  @clause == deductible.clause
    and @amount.units == takes(deductible, parts)
    and @leaves.units == leaves(deductible, parts)
}

// The deductible comes off its own parts, so only loss above their limits can absorb it.
fn deduct(deductible: Bound, parts: [Payable], own: Money, allowance: Allowance) -> Deduction {
  proved require own.units == cents_subject_to(deductible, parts), not is_waived(deductible, parts)
  proved require allowance.is_for(parts)
  claim result.is_by(deductible, parts)
  claim holds_back(deductible, result.leaves.units, parts)
  claim exceeds_a_limit(parts)
    or result.leaves.units + result.amount.units == allowance.covered.units

  proof totals_without(deductible, parts)
  proof totals_split(others_than(deductible, parts))
  amount = min(deductible.amount, own)
  for_others = if allowance.is_cut_by_a_limit() {
    allowed_outside(deductible, parts)
  } else {
    allowance.covered - own
  }

  left = min(allowance.allowed, own - amount + for_others)
  Deduction { clause: deductible.clause, amount, leaves: left }
}

// What the limits would allow the parts that the deductible doesn't apply to, by themselves.
fn allowed_outside(deductible: Bound, parts: [Payable]) -> Money {
  claim result.units == cents_allowed(others_than(deductible, parts))
  claim every limit: Bound {
    result.units <= limit.amount.units + cents_outside(limit, others_than(deductible, parts))
  }

  others = parts.filter(part => not part.deductibles.has(deductible))
  prove identical(others, others_than(deductible, parts))
  proof deductibles_change_no_total(others)
  total_of(allow(others))
}

fn waived_deductibles(subject: Tally) -> List<Id> {
  claim result.is_sorted()
  claim every parts: List<Payable> {
    if is_tally_of(subject, parts) { are_the_waived(result, parts) }
  }

  waived = subject.totals.filter((deductible, _) => subject.waives(deductible))
  waived.map((deductible, _) => deductible.clause).sorted()
}

// The parts, each cut to what the limits would allow it if there were no others but these.
fn allow(parts: [Payable]) -> List<Payable> {
  bare = parts.map(without_deductibles)
  asked = under_limits(bare)
  ration(in_turn(bare, asked))
}

// What the limits allow doesn't depend on the deductibles. Dropping them first lets the proof about
// waivers see that.
fn without_deductibles(part: Payable) -> Payable {
  Payable { item: part.item, share: part.share, amount: part.amount, limits: part.limits }
}

// A part under several exceeded limits uses up room in each, so it waits for those under fewer.
fn in_turn(take parts: List<Payable>, asked: Tally) -> List<Payable> {
  claim is_permutation(result, old parts)

  parts.sorted_by(part => {
    exceeded = part.limits.count(limit => asked.exceeds(limit))
    share: Str = part.share else ""
    (exceeded, part.item[..], share)
  })
}

// Cuts each part in turn to what all its limits still have room for.
fn ration(parts: [Payable]) -> List<Payable> {
  claim result.size == parts.size
  claim every at, part in parts { is_rationed(result[at], part, result[..at]) }
  claim every limit: Bound { cents_under(limit, result) <= limit.amount.units }
  claim every limit: Bound {
    cents_of(result) <= limit.amount.units + cents_outside(limit, parts)
  }

  claim cents_of(result) == cents_of(parts)
    or any limit: Bound { cents_under(limit, parts) > limit.amount.units }

  var given = Tally {}, allowed = List<Payable>()
  for at, part in parts {
    invariant allowed.size == at
    invariant every done in 0..at { is_rationed(allowed[done], parts[done], allowed[..done]) }
    invariant every limit: Bound {
      given.under(limit).units == cents_under(limit, allowed) and given.under(limit) <= limit.amount
    }

    invariant every limit: Bound {
      cents_of(allowed) <= given.under(limit).units + cents_outside(limit, parts[..at])
        and given.under(limit).units <= cents_under(limit, parts[..at])
    }

    invariant cents_of(allowed) == cents_of(parts[..at])
      or any limit: Bound { cents_under(limit, parts[..at]) > limit.amount.units }

    amount = given.room_for(part)
    given.add(part.limits, amount)
    allowed.push(Payable { ..part, amount })
  }

  allowed
}

// The part keeps its whole amount, or as much as fills one of its limits after the earlier parts.
spec fn is_rationed(allowed: Payable, part: Payable, earlier: [Payable]) -> Bool {
  identical(allowed.limits, part.limits)
    and allowed.amount <= part.amount
    and (allowed.amount == part.amount or any limit in part.limits {
      cents_under(limit, earlier) + allowed.amount.units == limit.amount.units
    })
}

fn Tally.room_for(self, part: Payable) -> Money {
  claim result <= part.amount
  claim every limit in part.limits { @under(limit).units + result.units <= limit.amount.units }
  claim result == part.amount
    or any limit in part.limits { @under(limit).units + result.units == limit.amount.units }

  var room = part.amount
  for limit in part.limits { room = min(room, limit.amount - @under(limit)) }
  room
}

// The limits that are exceeded, and have no room left.
fn spent_limits(asked: Tally, given: Tally) -> List<Id> {
  spent =
    given.totals.keys().filter(limit => asked.exceeds(limit) and given.under(limit) == limit.amount)
  Set.of(spent.map(limit => limit.clause)).keys().sorted()
}
