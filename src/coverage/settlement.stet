// The arithmetic of a payment: what's left of some parts after their deductibles and limits.
import ./amounts { Money }
import ./names { Id, Term }

// A deductible or a limit, as it bears on one claim.
pub data Bound {
  clause: Id,
  amount: Money,
  item: Id? = none,                // a per-item limit is a separate one for each item
  unknown_facts: List<Term> = [],  // it's in doubt if there are any
}

// A part that's to be paid for, with the deductibles and limits that apply to it.
pub data Payable {
  item: Id,
  share: Id? = none,
  amount: Money,
  deductibles: Set<Bound> = Set(),
  limits: Set<Bound> = Set(),
}

pub data Deduction { clause: Id, amount: Money }

pub data Settlement {
  covered: Money,
  deductible: Money,
  over_limit: Money,
  paid: Money,
  deducted_by: Id?,      // none if nothing is taken
  limited_by: List<Id>,  // sorted, and empty if nothing is over limit
}

// The parts can't come to more than the largest amount.
pub fn settle(parts: [Payable]) -> Settlement {
  covered = total_of(parts)
  deduction = largest_deduction(parts)
  deductible = deduction?.amount else 0

  asked = under_limits(parts)
  allowed = ration(in_turn(parts, asked))

  // The deductible comes off the loss, so any loss above a limit absorbs it.
  paid = min(total_of(allowed), covered - deductible)
  over_limit = covered - deductible - paid
  Settlement {
    covered,
    deductible,
    over_limit,
    paid,
    deducted_by: deduction?.clause,
    limited_by: if over_limit > 0 { spent_limits(asked, under_limits(allowed)) } else { [] },
  }
}

fn total_of(parts: [Payable]) -> Money { parts.sum(part => part.amount) }

// For each deductible or limit, what the parts under it come to.
type Tally { totals: Map<Bound, Money> = Map() }

fn Tally.under(self, bound: Bound) -> Money { @totals.get(bound) else 0 }

fn Tally.exceeds(self, limit: Bound) -> Bool { @under(limit) > limit.amount }

fn Tally.add(edit self, bounds: Set<Bound>, amount: Money) {
  for bound in bounds { @totals.get_or_insert(bound, 0) += amount }
}

fn under_limits(parts: [Payable]) -> Tally {
  var tally = Tally {}
  for part in parts { tally.add(part.limits, part.amount) }
  tally
}

// The deductible that takes most, if any takes anything. A tie goes to the id that sorts first.
fn largest_deduction(parts: [Payable]) -> Deduction? {
  var tally = Tally {}
  for part in parts { tally.add(part.deductibles, part.amount) }

  deductions = tally.totals.map((deductible, total) => Deduction {
    clause: deductible.clause,
    amount: min(deductible.amount, total),
  })

  largest = try deductions.min_by(deduction => (-deduction.amount.units, deduction.clause[..]))
  if largest.amount > 0 { largest } else { none }
}

// A part under several exceeded limits uses up room in each, so it waits for those under fewer.
fn in_turn(parts: [Payable], asked: Tally) -> List<Payable> {
  parts.sorted_by(part => {
    exceeded = part.limits.count(limit => asked.exceeds(limit))
    share: Str = part.share else ""
    (exceeded, part.item[..], share)
  })
}

// Cuts each part in turn to what all its limits still have room for.
fn ration(take parts: List<Payable>) -> List<Payable> {
  var given = Tally {}
  for edit part in parts {
    for limit in part.limits {
      part.amount = min(part.amount, limit.amount - given.under(limit))
    }

    given.add(part.limits, part.amount)
  }

  parts
}

// The limits that are exceeded, and have no room left.
fn spent_limits(asked: Tally, given: Tally) -> List<Id> {
  spent =
    given.totals.keys().filter(limit => asked.exceeds(limit) and given.under(limit) == limit.amount)
  Set.of(spent.map(limit => limit.clause)).keys().sorted()
}
