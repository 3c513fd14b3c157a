// Chooses which causes have a say in a verdict. causation.stet reaches the verdict from those.
import ./findings { Finding, Status, are_examined }
import ./followers { Follower, are_exclusions, are_starts, carried_exclusions, is_carried_to }
import ./loss { Damage, Link }
import ./meaning { is_on_a_chain, is_reached, status_on_chain }
import ./names { Id }
import ./wording { Clause }

// What a rule makes of one cause.
pub type Role =
  | ignored             // the rule prefers other causes, or no chain reaches this one
  | weighed             // it counts as it was found
  | follower(Follower)  // a chain reaches it and finds it covered, but sets it aside

pub fn Role.status(self, finding: Finding) -> Status {
  if self is :follower(_) { :set_aside } else { finding.status() }
}

pub spec fn Role.mentions(self, clause: Id) -> Bool {
  self is :follower(follower) and follower.mentions(clause)
}

// Weighs the causes that have this status, or all of them if none has.
pub fn preferring(status: Status, findings: [Finding]) -> List<Role> {
  is_present = findings.any(finding => finding.status() == status)
  findings.map(finding => {
    if finding.status() == status or not is_present { Role.weighed } else { Role.ignored }
  })
}

// The role is the one that meaning.stet gives the cause on a chain.
pub spec fn Role.is_right(
  self,
  finding: Finding,
  clauses: [Clause],
  damage: Damage,
  at: Int,
) -> Bool {
  require 0 <= at < damage.links.size

  if self is :ignored { return not is_reached(clauses, damage, at) }
  is_reached(clauses, damage, at)
    and is_on_a_chain(damage.links, at)
    and @status(finding) == status_on_chain(clauses, damage, at)
    and if self is :follower(follower) {
      finding.status() == :covered and follower.comes_from(clauses)
    }
}

// Follows each chain as far as its first cause that's excluded, or covered and not a follower.
pub fn follow_chains(clauses: [Clause], damage: Damage, findings: [Finding]) -> List<Role> {
  proved require are_examined(findings, clauses, damage)
  claim result.size == damage.links.size
  claim every at, role in result { role.is_right(findings[at], clauses, damage, at) }

  starts = chain_starts(damage.links)
  carried = carried_exclusions(clauses, damage, findings, starts)
  var roles = List<Role>()
  for at, link in damage.links {
    invariant roles.size == at
    invariant every done, role in roles { role.is_right(findings[done], clauses, damage, done) }

    continues = link.caused_by.any(earlier => lets_chains_on(roles[earlier], findings[earlier]))
    prove (starts[at] or continues) == is_reached(clauses, damage, at)
    if not starts[at] and not continues {
      roles.push(:ignored)
      continue
    }

    prove is_on_a_chain(damage.links, at) and is_carried_to(carried[at], clauses, damage, at)
    if carried[at] is some(exclusions)
        and not exclusions.is_empty()
        and findings[at].status() == :covered {
      prove are_exclusions(exclusions, clauses)
      prove exclusions.has(exclusions.keys()[0])
      roles.push(:follower(Follower.of(findings[at], exclusions, clauses, damage, link)))
    } else {
      roles.push(:weighed)
    }
  }

  roles
}

// The chains that reach this cause go on past it, since it neither wins nor loses them.
fn lets_chains_on(role: Role, finding: Finding) -> Bool {
  role is not :ignored and role.status(finding) is :set_aside | :unaddressed
}

// If one cause was found to be dominant, the chains start there.
fn chain_starts(links: [Link]) -> List<Bool> {
  claim are_starts(result, links)

  has_dominant = links.any(link => link.is_dominant)
  links.map(link => if has_dominant { link.is_dominant } else { link.caused_by.is_empty() })
}
