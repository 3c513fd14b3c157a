// Works out what the clauses say of each cause, counting the ensuing exceptions of later causes.
// A finding is the same under every rule, and nothing changes it. What a rule makes of it is left
// to weighing.stet.
import ./loss { Damage, Link }
import ./meaning {
  has_ensuing_exception, has_objection, has_own_grant, is_anti_concurrent, is_fatal, is_relieved,
  leads_on, objects, relieves, status_at,
}
import ./names { Id }
import ./wording { Clause }

// What the clauses say of one cause.
pub data Finding {
  grants: List<Id> = [],
  objections: List<Objection> = [],
  ensuing_here: List<Relief> = [],   // these apply to this cause, and may relieve earlier ones
  ensuing_later: List<Relief> = [],  // these apply to later causes, and relieve this one
}

// An exclusion that applies to a cause, and the exceptions that lift it there.
pub data Objection {
  exclusion: Id,
  anti_concurrent: Bool,
  lifted_by: List<Id>,
  has_own_exception: Bool,  // one of those clears this cause, and not just a later one
}

pub type Status =
  | covered
  | excluded
  | set_aside    // it would be excluded, but for an ensuing exception that applies to a later cause
  | unaddressed  // no grant applies to it, and no exclusion stands

// An ensuing exception, and the exclusion that it lifts from earlier causes.
pub data Relief { exception: Id, exclusion: Id }

pub fn Objection.stands(self) -> Bool { @lifted_by.is_empty() }

// An anti-concurrent exclusion stands against the cause.
pub fn Finding.overrides_every_rule(self) -> Bool {
  @objections.any(objection => objection.anti_concurrent and objection.stands())
}

pub fn Finding.status(self) -> Status {
  // Lifting one exclusion doesn't help while another stands, or where there's no grant.
  claim (result == :excluded) == any objection in @objections { objection.lifted_by.size == 0 }
  claim if result == :covered { @grants.size > 0 }

  if @objections.any(objection => objection.stands()) { return :excluded }
  if @objections.any(objection => not objection.has_own_exception) { return :set_aside }
  if @grants.is_empty() { :unaddressed } else { :covered }
}

// The exclusions that have no exception for the cause itself.
pub fn Finding.set_aside_by(self) -> List<Id> {
  claim every id: Id { result.has(id) == @is_set_aside_by(id) }

  @objections
    .filter(objection => not objection.has_own_exception)
    .map(objection => objection.exclusion)
}

pub fn applies(clause: Clause, damage: Damage, link: Link) -> Bool {
  // Each condition that the clause has is met by one of its terms.
  spec is_the_peril = if clause.perils is some(terms) {
    any term in terms { term == link.peril }
  }

  spec follows = if clause.after is some(terms) {
    any peril in link.earlier_perils { terms.has(peril) }
  }

  spec is_the_property = if clause.property is some(terms) {
    any kind in damage.property { terms.has(kind) }
  }

  claim result == (is_the_peril and follows and is_the_property)

  clause.describes(link.peril, link.earlier_perils, damage.property)
}

// One of the exclusion's exceptions applies to this very cause. This doesn't call
// `is_exception_to`, since a slip there would then change the code and its claims alike.
pub spec fn is_excepted(exclusion: Id, clauses: [Clause], damage: Damage, link: Link) -> Bool {
  any clause in clauses {
    clause.effect.value is :exception(exception)
      and exception.to == exclusion
      and applies(clause, damage, link)
  }
}

// The cause is covered in its own right, whatever follows it: a grant applies to it, and each
// exclusion that applies to it has an exception that does too.
pub spec fn is_insured(clauses: [Clause], damage: Damage, link: Link) -> Bool {
  (any clause in clauses { clause.is_grant() and applies(clause, damage, link) })
    and every clause in clauses {
      if clause.is_exclusion() and applies(clause, damage, link) {
        is_excepted(clause.id, clauses, damage, link)
      }
    }
}

pub spec fn Finding.mentions(self, clause: Id) -> Bool {
  @grants.has(clause) or any objection in @objections {
    objection.exclusion == clause or objection.lifted_by.has(clause)
  }
}

pub spec fn Finding.is_excluded_by(self, clause: Id) -> Bool {
  any objection in @objections { objection.exclusion == clause and objection.stands() }
}

// Each grant that's listed is one of the clauses, and applies.
pub spec fn Finding.has_only_real_grants(
  self,
  clauses: [Clause],
  damage: Damage,
  link: Link,
) -> Bool {
  every id in @grants {
    any clause in clauses {
      clause.id == id and clause.is_grant() and applies(clause, damage, link)
    }
  }
}

// No exclusion that applies is left out.
pub spec fn Finding.has_every_exclusion(
  self,
  clauses: [Clause],
  damage: Damage,
  link: Link,
) -> Bool {
  every clause in clauses {
    if clause.is_exclusion() and applies(clause, damage, link) {
      any objection in @objections { objection.exclusion == clause.id }
    }
  }
}

// The exclusion is one of the clauses, and only its own exceptions lift it.
pub spec fn Objection.comes_from(self, clauses: [Clause]) -> Bool {
  (any clause in clauses { clause.id == @exclusion }) and every id in @lifted_by {
    any clause in clauses { clause.id == id and clause.is_exception_to(@exclusion) }
  }
}

// Each exclusion that stands is one of the clauses, applies, and has no exception that does.
pub spec fn Finding.has_only_real_exclusions(
  self,
  clauses: [Clause],
  damage: Damage,
  link: Link,
) -> Bool {
  every objection in @objections {
    if objection.stands() {
      any clause in clauses {
        clause.id == objection.exclusion and objects(clause, clauses, damage, link)
      }
    }
  }
}

// It says just which exclusions lack an exception of the cause's own, and which have an ensuing one
// here.
pub spec fn Finding.knows_its_exceptions(
  self,
  clauses: [Clause],
  damage: Damage,
  link: Link,
) -> Bool {
  is_real(@ensuing_later, clauses) and every exclusion: Id {
    @is_set_aside_by(exclusion) == has_objection(exclusion, clauses, damage, link)
      and lifts(@ensuing_here, exclusion) == has_ensuing_exception(exclusion, clauses, damage, link)
  }
}

pub spec fn Finding.is_set_aside_by(self, exclusion: Id) -> Bool {
  any objection in @objections {
    objection.exclusion == exclusion and not objection.has_own_exception
  }
}

pub spec fn Finding.is_sound(self, clauses: [Clause], damage: Damage, link: Link) -> Bool {
  @has_only_real_grants(clauses, damage, link)
    and @has_only_real_exclusions(clauses, damage, link)
    and @has_every_exclusion(clauses, damage, link)
    and every objection in @objections {
      objection.comes_from(clauses)
        and objection.has_own_exception == is_excepted(objection.exclusion, clauses, damage, link)
    }
}

pub spec fn Finding.is_right(self, clauses: [Clause], damage: Damage, at: Int) -> Bool {
  require 0 <= at < damage.links.size

  @status() == status_at(clauses, damage, at)
    and @overrides_every_rule() == is_fatal(clauses, damage, at)
    and @knows_its_exceptions(clauses, damage, damage.links[at])
}

pub spec fn are_examined(findings: [Finding], clauses: [Clause], damage: Damage) -> Bool {
  findings.size == damage.links.size and every at, finding in findings {
    finding.is_sound(clauses, damage, damage.links[at]) and finding.is_right(clauses, damage, at)
  }
}

pub spec fn lifts(relief: [Relief], exclusion: Id) -> Bool {
  any each in relief { each.exclusion == exclusion }
}

// Each is one of the clauses, and an exception to the exclusion that it names.
pub spec fn is_real(relief: [Relief], clauses: [Clause]) -> Bool {
  every each in relief {
    any clause in clauses {
      clause.id == each.exception and clause.is_exception_to(each.exclusion)
    }
  }
}

// This is the relief that the cause at `earlier` gets from all those that it led to, of the causes
// from `done` on. It's none if it led to none of those.
spec fn is_relief_so_far(
  found: List<Relief>?,
  clauses: [Clause],
  damage: Damage,
  earlier: Int,
  done: Int,
) -> Bool {
  require 0 <= done <= damage.links.size

  relief = found else return not leads_on(damage.links, earlier, done)
  leads_on(damage.links, earlier, done) and is_real(relief, clauses) and every exclusion: Id {
    lifts(relief, exclusion) == every later in done..damage.links.size {
      if damage.links[later].caused_by.has(earlier) { relieves(exclusion, clauses, damage, later) }
    }
  }
}

// Returns a finding for each of the damage's links.
pub fn examine(clauses: [Clause], damage: Damage) -> List<Finding> {
  claim are_examined(result, clauses, damage)

  var findings = List.filled(damage.links.size, Finding {})

  // For each cause, the relief that all the chains from it to the damage have, so far.
  var later_relief = List<List<Relief>?>.filled(damage.links.size, none)
  for at, link in reverse damage.links {
    invariant findings.size == damage.links.size and later_relief.size == damage.links.size
    invariant every done in at..findings.size {
      findings[done].is_sound(clauses, damage, damage.links[done])
    }

    invariant every done in at..findings.size { findings[done].is_right(clauses, damage, done) }
    invariant every earlier in 0..at {
      is_relief_so_far(later_relief[earlier], clauses, damage, earlier, at)
    }

    // Nothing ensues between a direct cause and the damage.
    var relief = List<Relief>()
    if not link.is_direct {
      relief = later_relief[at].take() else panic("a link leads to the damage")
    }

    prove is_real(relief, clauses)
    prove every exclusion: Id {
      lifts(relief, exclusion) == is_relieved(exclusion, clauses, damage, at)
    }

    findings[at] = examine_cause(clauses, damage, link, relief)
    prove findings[at].is_right(clauses, damage, at)

    // An ensuing cause that's itself excluded gives no relief.
    if findings[at].status() != :excluded {
      for each in findings[at].ensuing_here { relief.push_unique(each) }
    }

    // This spares the next steps a long search.
    prove every exclusion: Id {
      if lifts(relief, exclusion) {
        lifts(findings[at].ensuing_later, exclusion)
          or (findings[at].status() != :excluded and lifts(findings[at].ensuing_here, exclusion))
      }
    }

    prove is_real(relief, clauses)
    prove every exclusion: Id {
      lifts(relief, exclusion) == relieves(exclusion, clauses, damage, at)
    }

    for step, earlier in link.caused_by {
      invariant later_relief.size == damage.links.size
      invariant every other in 0..at {
        if link.caused_by[..step].has(other) {
          is_relief_so_far(later_relief[other], clauses, damage, other, at)
        } else {
          is_relief_so_far(later_relief[other], clauses, damage, other, at + 1)
        }
      }

      later_relief[earlier] = common_relief(later_relief[earlier] else relief, relief)
      prove if earlier < at {
        is_relief_so_far(later_relief[earlier], clauses, damage, earlier, at)
      }
    }
  }

  findings
}

fn examine_cause(clauses: [Clause], damage: Damage, link: Link, relief: [Relief]) -> Finding {
  proved require is_real(relief, clauses)
  claim result.is_sound(clauses, damage, link)
  claim result.knows_its_exceptions(clauses, damage, link)
  claim result.grants.is_empty() != has_own_grant(clauses, damage, link)
  claim (any objection in result.objections { not objection.has_own_exception })
    == any clause in clauses { objects(clause, clauses, damage, link) }
  claim (result.status() == :excluded) == any clause in clauses {
    objects(clause, clauses, damage, link) and not lifts(relief, clause.id)
  }

  claim result.overrides_every_rule() == any clause in clauses {
    is_anti_concurrent(clause)
      and objects(clause, clauses, damage, link)
      and not lifts(relief, clause.id)
  }

  claim identical(result.ensuing_later, relief)
  claim is_real(result.ensuing_here, clauses)
  claim every exclusion: Id {
    lifts(result.ensuing_here, exclusion) == has_ensuing_exception(exclusion, clauses, damage, link)
  }

  var finding = Finding { ensuing_later: relief }
  for at, clause in clauses {
    invariant every id: Id {
      finding.is_set_aside_by(id)
        == any done in clauses[..at] { done.id == id and objects(done, clauses, damage, link) }
    }

    if not applies(clause, damage, link) { continue }
    match clause.effect.value {
      :grant => finding.grants.push(clause.id)
      :exclusion(exclusion) => finding.objections.push(Objection {
        exclusion: clause.id,
        anti_concurrent: exclusion.anti_concurrent,
        lifted_by: exceptions_to(clause.id, clauses, damage, link, relief),
        has_own_exception: clauses.any(
          other => other.is_exception_to(clause.id) and applies(other, damage, link)
        ),
      })
      :exception(exception) => if exception.ensuing {
        finding.ensuing_here.push(Relief { exception: clause.id, exclusion: exception.to })
      }
      :deductible(_) | :limit(_) => {}
    }
  }

  finding
}

// The exclusion's exceptions that apply to this cause, or relieve it from a later one.
pub fn exceptions_to(
  exclusion: Id,
  clauses: [Clause],
  damage: Damage,
  link: Link,
  relief: [Relief],
) -> List<Id> {
  proved require is_real(relief, clauses)
  claim result.is_empty()
    != (is_excepted(exclusion, clauses, damage, link) or lifts(relief, exclusion))
  claim every id in result {
    any clause in clauses { clause.id == id and clause.is_exception_to(exclusion) }
  }

  clauses.filter_map(clause => {
    if not clause.is_exception_to(exclusion) { return none }
    has_ensued = relief.any(each => each.exception == clause.id and each.exclusion == exclusion)
    if has_ensued or applies(clause, damage, link) { clause.id } else { none }
  })
}

// Where a cause leads two ways, an exclusion is lifted only if each way has an exception to it.
fn common_relief(one: [Relief], other: [Relief]) -> List<Relief> {
  claim every each in result { one.has(each) or other.has(each) }
  claim every exclusion: Id {
    lifts(result, exclusion) == (lifts(one, exclusion) and lifts(other, exclusion))
  }

  var common = List<Relief>()
  for first in one {
    for second in other {
      if first.exclusion != second.exclusion { continue }
      common.push_unique(first)
      common.push_unique(second)
    }
  }

  common
}
