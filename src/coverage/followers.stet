// Sets a covered cause aside with an earlier one, as for a collapse between an earthquake and the
// fire that ensues. Such a cause is a *follower*.
//
// A chain *carries* an exclusion forward, from a cause that has no exception of its own to it,
// until the chain meets an ensuing one. A cause is a follower if all its chains carry the same
// exclusion to it.
import ./findings { Finding, applies, are_examined, exceptions_to, lifts }
import ./loss { Damage, Link }
import ./meaning { is_carried, is_on_a_chain, starts_chains }
import ./names { Id }
import ./wording { Clause }

part proofs/followers

// The clauses that explain a follower. Both lists go by the order of the exclusions in the policy.
pub data Follower {
  exclusions: List<Id> = [],  // those that are carried to it, which needn't apply to it
  exceptions: List<Id> = [],  // what lifts those, and any others that do apply
}

pub spec fn Follower.mentions(self, clause: Id) -> Bool {
  @exclusions.has(clause) or @exceptions.has(clause)
}

pub spec fn Follower.comes_from(self, clauses: [Clause]) -> Bool {
  (every id in @exclusions {
    any clause in clauses { clause.id == id and clause.is_exclusion() }
  })
    and every id in @exceptions {
      any clause in clauses { clause.id == id and clause.effect.value is :exception(_) }
    }
}

spec fn is_exception(id: Id, to: Id, clauses: [Clause]) -> Bool {
  any clause in clauses { clause.id == id and clause.is_exception_to(to) }
}

pub fn Follower.of(
  finding: Finding,
  carried: Set<Id>,
  clauses: [Clause],
  damage: Damage,
  link: Link,
) -> Follower {
  proved require finding.knows_its_exceptions(clauses, damage, link)
  proved require any clause in clauses { clause.is_exclusion() and carried.has(clause.id) }
  claim result.comes_from(clauses)
  claim not result.exclusions.is_empty() and not result.exceptions.is_empty()

  // Each exclusion that it names was carried here, and one of its exceptions lifts that.
  claim every exclusion in result.exclusions {
    carried.has(exclusion) and any id in result.exceptions { is_exception(id, exclusion, clauses) }
  }

  // It cites no exception to an exclusion that has nothing to do with it.
  claim every id in result.exceptions {
    any clause in clauses {
      is_exception(id, clause.id, clauses)
        and (carried.has(clause.id) or applies(clause, damage, link))
    }
  }

  var follower = Follower {}
  for at, clause in clauses {
    invariant if any done in clauses[..at] { done.is_exclusion() and carried.has(done.id) } {
      not follower.exclusions.is_empty() and not follower.exceptions.is_empty()
    }

    if not clause.is_exclusion() { continue }
    if carried.has(clause.id) {
      follower.exclusions.push(clause.id)
    } else if not applies(clause, damage, link) {
      continue
    }

    lifted_by = exceptions_to(clause.id, clauses, damage, link, finding.ensuing_later)
    if lifted_by.is_empty() {
      panic("what lifted it from the earlier cause is still to come")
    }

    follower.exceptions.append(lifted_by)
  }

  follower
}

// For each cause, the exclusions that all its chains carry to it. It's none if it's on no chain.
pub fn carried_exclusions(
  clauses: [Clause],
  damage: Damage,
  findings: [Finding],
  starts: [Bool],
) -> List<Set<Id>?> {
  proved require are_examined(findings, clauses, damage), are_starts(starts, damage.links)
  claim result.size == damage.links.size
  claim every at, exclusions in result { is_carried_to(exclusions, clauses, damage, at) }

  var carried = List<Set<Id>?>()
  for at, link in damage.links {
    invariant carried.size == at
    invariant every done, exclusions in carried { is_carried_to(exclusions, clauses, damage, done) }

    var common: Set<Id>? = if starts[at] { Set() } else { none }
    for step, earlier in link.caused_by {
      invariant is_common_to(common, link.caused_by[..step], clauses, damage, at)

      if carried[earlier] is some(theirs) { common = (common else theirs).intersection(theirs) }
    }

    prove is_common_to(common, link.caused_by, clauses, damage, at)
    prove findings[at].knows_its_exceptions(clauses, damage, link)
    onward: Set<Id>? = common.map(exclusions => carry_on(findings[at], exclusions))
    proof carried_on(common, onward, findings[at], clauses, damage, at)
    carried.push(onward)
  }

  carried
}

// At each cause, a chain drops the exclusions that have an ensuing exception there, and picks up
// those that apply with no exception of the cause's own.
fn carry_on(finding: Finding, exclusions: Set<Id>) -> Set<Id> {
  claim carries_on(finding, exclusions, result)

  var onward = exclusions.filter(id => not finding.ensuing_here.any(each => each.exclusion == id))
  onward.extend(finding.set_aside_by())
  onward
}
