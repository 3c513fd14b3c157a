// Terms and lemmas for the claims in followers.stet.
part of followers

pub spec fn are_starts(starts: [Bool], links: [Link]) -> Bool {
  starts.size == links.size and every at, link in links { starts[at] == starts_chains(links, link) }
}

pub spec fn are_exclusions(ids: Set<Id>, clauses: [Clause]) -> Bool {
  every id in ids {
    any clause in clauses { clause.is_exclusion() and clause.id == id }
  }
}

pub spec fn is_carried_to(found: Set<Id>?, clauses: [Clause], damage: Damage, at: Int) -> Bool {
  require 0 <= at < damage.links.size

  ids = found else return not is_on_a_chain(damage.links, at)
  is_on_a_chain(damage.links, at)
    and are_exclusions(ids, clauses)
    and every id: Id { ids.has(id) == is_carried(id, clauses, damage, at) }
}

// This is what the cause at `at` gets from all those in `done`. It's none if no chain comes by
// them.
spec fn is_common_to(
  found: Set<Id>?,
  done: [Int],
  clauses: [Clause],
  damage: Damage,
  at: Int,
) -> Bool {
  require 0 <= at < damage.links.size

  starts = starts_chains(damage.links, damage.links[at])
  is_met = starts
    or any earlier in 0..at { done.has(earlier) and is_on_a_chain(damage.links, earlier) }
  ids = found else return not is_met
  is_met and are_exclusions(ids, clauses) and every id: Id {
    ids.has(id)
      == (not starts and every earlier in 0..at {
        if done.has(earlier) and is_on_a_chain(damage.links, earlier) {
          is_carried(id, clauses, damage, earlier)
        }
      })
  }
}

spec fn carries_on(finding: Finding, before: Set<Id>, after: Set<Id>) -> Bool {
  every id: Id {
    after.has(id)
      == (finding.is_set_aside_by(id) or (before.has(id) and not lifts(finding.ensuing_here, id)))
  }
}

proof fn carried_on(
  common: Set<Id>?,
  onward: Set<Id>?,
  finding: Finding,
  clauses: [Clause],
  damage: Damage,
  at: Int,
) {
  require 0 <= at < damage.links.size
  require is_common_to(common, damage.links[at].caused_by, clauses, damage, at)
  require finding.knows_its_exceptions(clauses, damage, damage.links[at])
  require (common is none) == (onward is none)
  require if common is some(before) and onward is some(after) { carries_on(finding, before, after) }
  claim is_carried_to(onward, clauses, damage, at)
}
