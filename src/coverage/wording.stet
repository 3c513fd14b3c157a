// The clauses of a policy wording, as an actuary writes them.
import format
import json { Json }
import ./amounts { Money }
import ./names { Id, Term, Terms }

pub data Wording { name: Id, clauses: List<Clause> }

// A clause applies to a cause of damage if all its conditions are met. A list is met by any one of
// its terms, and a condition that's left out is always met.
pub data Clause {
  id: Id,
  effect: format.Flat<Effect>,
  perils: Terms? = none,          // what the cause is
  after: Terms? = none,           // what led to the cause, directly or not
  property: Terms? = none,        // what was damaged
  when: Map<Term, Bool> = Map(),  // the circumstances, all of which are needed
  text: Text? = none,             // the prose, which decides nothing
}

pub type Effect =
  | grant
  | exclusion(Exclusion)
  | exception(Exception)
  | deductible(Deductible)
  | limit(Limit)

// An anti-concurrent exclusion applies "regardless of any other cause", whichever rule is chosen.
pub data Exclusion { anti_concurrent: Bool = false }

// An exception lifts the exclusion `to` from a cause that both apply to. An ensuing one also lifts
// it from earlier causes, as in "we exclude earthquake, but not a fire that follows".
pub data Exception { to: Id, ensuing: Bool = false }

// What the household bears of the parts that it applies to. A claim has at most one taken.
// It's waived on a claim if its covered parts come to more than `waived_above`.
pub data Deductible { amount: Money, waived_above: Money? = none }

// The most that's paid on one claim for the parts that it applies to, or for each item among them.
pub data Limit { amount: Money, per_item: Bool = false }

pub Wording is Json
pub Effect is Json { tag = :member("kind") }

pub fn Clause.is_grant(self) -> Bool { @effect.value is :grant }

pub fn Clause.is_exclusion(self) -> Bool { @effect.value is :exclusion(_) }

// Deductibles and limits only bear on what's paid.
pub fn Clause.decides_cover(self) -> Bool {
  match @effect.value {
    :grant | :exclusion(_) | :exception(_) => true
    :deductible(_) | :limit(_) => false
  }
}

pub fn Clause.is_exception_to(self, exclusion: Str) -> Bool {
  @effect.value is :exception(exception) and exception.to == exclusion
}

// Whether the clause speaks of this peril, following those earlier ones, and damaging this
// property.
pub fn Clause.describes(self, peril: Term, earlier_perils: [Term], property: [Term]) -> Bool {
  (@perils is not some(perils) or perils.has(peril))
    and is_met(@after, earlier_perils)
    and is_met(@property, property)
}

fn is_met(condition: Terms?, found: [Term]) -> Bool {
  condition is not some(terms) or terms.any(term => found.has(term))
}
