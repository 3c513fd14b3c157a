// Explains a verdict once it's reached: what's said of each cause, and which clauses are cited.
import ./causation { Reason, Ruling, Verdict }
import ./findings { Finding, Objection }
import ./followers { Follower }
import ./loss { Link }
import ./names { Id }
import ./weighing { Role }

// A cause that a verdict rests on, and the clauses that decided it.
//
// A cause that's set aside usually cites the exceptions that lift its exclusions. But a part that's
// excluded for having no grant cites those exclusions instead, since they cost it that cause's
// grant. Such a ground is a *lost grant*, and a dispute never has one.
pub data Ground { cause: Id, status: GroundStatus, clauses: List<Id> }

// What a ground says of its cause, and so which clauses it cites.
pub type GroundStatus =
  | covered        // its grants, if it decided the verdict, and then its exceptions
  | excluded       // the exclusions that stand against it
  | set_aside      // its exceptions, or for a lost grant, the exclusions that set it aside
  | unaddressed    // none
  | has_exception  // its exceptions, though it's still excluded or has no grant

// In a ruling with this reason, every ground that's set aside is a lost grant. In others, none is.
fn names_lost_grants(reason: Reason) -> Bool { reason == :no_grant }

// A dispute over unknown facts has the grounds of both readings, each once, but no lost grant. Only
// the worst reading can have one, since a part that's excluded even at best isn't disputed.
pub fn grounds_for_dispute(best: Ruling, worst: Ruling) -> List<Ground> {
  proved require best.reason.verdict != :excluded

  against = worst.grounds.filter(
    ground => not (ground.status == :set_aside and names_lost_grants(worst.reason))
  )
  Set.of(best.grounds + against).keys()
}

// What the ground says of a cause is what was found.
pub spec fn Ground.fits(self, finding: Finding, role: Role) -> Bool {
  match @status {
    :covered => role.status(finding) == :covered
    :excluded => not @clauses.is_empty() and every id in @clauses { finding.is_excluded_by(id) }
    :set_aside => role.status(finding) == :set_aside
    :unaddressed => finding.status() == :unaddressed and @clauses.is_empty()
    :has_exception => finding.status() is :excluded | :unaddressed
  }
}

pub fn grounds_for(
  reason: Reason,
  links: [Link],
  findings: [Finding],
  roles: [Role],
) -> List<Ground> {
  claim every ground in result {
    every id in ground.clauses {
      any at, finding in findings { finding.mentions(id) or roles[at].mentions(id) }
    }
  }

  claim every ground in result {
    any at, finding in findings {
      links[at].cause == ground.cause and ground.fits(finding, roles[at])
    }
  }

  claim every at, finding in findings {
    if reason == :covered_cause and roles[at] is :weighed and finding.status() == :covered {
      any ground in result { ground.status == :covered }
    }
  }

  var grounds = List<Ground>()

  // For each cause, the exclusions that mattered there or earlier in its chains.
  var mattered = List<Set<Id>>()
  for at, finding in findings {
    var exclusions = Set<Id>()
    for earlier in links[at].caused_by { exclusions.add_all(mattered[earlier]) }

    // Whether an ensuing exception lifted one of those turned on whether this cause is excluded.
    is_consulted = finding.ensuing_here.any(relief => exclusions.has(relief.exclusion))
    is_deciding = roles[at] is not :ignored and reason != :anti_concurrent_exclusion
    objections = deciding_objections(reason.verdict, finding, is_deciding or is_consulted)

    // Nothing comes after the last cause, which is often the only one.
    if at < findings.size - 1 {
      for objection in objections { exclusions.add(objection.exclusion) }
      mattered.push(exclusions)
    }

    grounds.append(
      if roles[at] is :follower(follower) {
        grounds_on_follower(links[at].cause, follower, reason)
      } else {
        grounds_on(links[at], finding, objections, is_deciding, reason)
      }
    )
  }

  grounds
}

// The objections to a cause whose standing, or whose being lifted, supports the verdict. An
// anti-concurrent one matters even if its cause otherwise doesn't.
fn deciding_objections(verdict: Verdict, finding: Finding, cause_matters: Bool) -> List<Objection> {
  claim every objection in result { finding.objections.has(objection) }

  finding.objections.filter(objection => {
    if objection.stands() {
      return verdict != :covered and (objection.anti_concurrent or cause_matters)
    }

    clears_cause = cause_matters and finding.status() != :excluded
    verdict != :excluded and (objection.anti_concurrent or clears_cause)
  })
}

// What's said of one cause. Its exceptions only share an entry with its status if they cleared it.
fn grounds_on(
  link: Link,
  finding: Finding,
  objections: [Objection],
  is_deciding: Bool,
  reason: Reason,
) -> List<Ground> {
  proved require every objection in objections { finding.objections.has(objection) }
  claim every ground in result {
    ground.cause == link.cause
      and ground.fits(finding, :weighed)
      and every id in ground.clauses { finding.mentions(id) }
  }

  claim if is_deciding and finding.status() == :covered {
    any ground in result { ground.status == :covered }
  }

  var exclusions = List<Id>(), exceptions = List<Id>()
  for objection in objections {
    invariant every id in exclusions { finding.is_excluded_by(id) }
    invariant every id in exceptions { finding.mentions(id) }

    if objection.stands() { exclusions.push(objection.exclusion) }
    exceptions.extend(objection.lifted_by)
  }

  cause = link.cause
  match finding.status() {
    :covered =>
      citing(cause, :covered, if is_deciding { finding.grants + exceptions } else { exceptions })
    :set_aside => {
      has_lost_grant = is_deciding and names_lost_grants(reason) and not finding.grants.is_empty()
      citing(cause, :set_aside, if has_lost_grant { finding.set_aside_by() } else { exceptions })
    }
    :excluded => citing(cause, :has_exception, exceptions) + citing(cause, :excluded, exclusions)
    :unaddressed => {
      ends_lost_chain = link.is_direct and reason is :no_grant | :competing_causes
      if exceptions.is_empty() and not (is_deciding and ends_lost_chain) { return [] }
      citing(cause, :has_exception, exceptions)
        + [Ground { cause, status: :unaddressed, clauses: [] }]
    }
  }
}

// It's reported as if the exclusions that are carried to it applied.
fn grounds_on_follower(cause: Id, follower: Follower, reason: Reason) -> List<Ground> {
  if names_lost_grants(reason) { return citing(cause, :set_aside, follower.exclusions) }
  if reason.verdict == :excluded { [] } else { citing(cause, :set_aside, follower.exceptions) }
}

// One ground, or none if it would have no clause to cite.
fn citing(cause: Id, status: GroundStatus, take clauses: List<Id>) -> List<Ground> {
  if clauses.is_empty() { [] } else { [Ground { cause, status, clauses }] }
}

// What a covered part outweighs.
pub fn standing_exclusions(findings: [Finding]) -> List<Id> {
  claim every id in result {
    any finding in findings { finding.mentions(id) }
  }

  var ids = Set<Id>()
  for finding in findings {
    for objection in finding.objections {
      if objection.stands() { ids.add(objection.exclusion) }
    }
  }

  ids.keys()
}
