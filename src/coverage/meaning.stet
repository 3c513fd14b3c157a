// What a wording means for one piece of damage, as README.md defines it. None of this is built. The
// code claims to agree with it, so it mustn't borrow the code's way of working things out.
//
// A cause is named by its position, `at`, among the damage's links.
import ./causation { Rule, Verdict }
import ./findings { Status, applies, is_excepted }
import ./loss { Damage, Facts, Link }
import ./names { Id, Term }
import ./wording { Clause }

part proofs/meaning

pub spec fn has_own_grant(clauses: [Clause], damage: Damage, link: Link) -> Bool {
  any clause in clauses { clause.is_grant() and applies(clause, damage, link) }
}

pub spec fn is_ensuing_exception_to(clause: Clause, exclusion: Id) -> Bool {
  clause.effect.value is :exception(exception) and exception.ensuing and exception.to == exclusion
}

pub spec fn is_anti_concurrent(clause: Clause) -> Bool {
  clause.effect.value is :exclusion(exclusion) and exclusion.anti_concurrent
}

pub spec fn has_ensuing_exception(
  exclusion: Id,
  clauses: [Clause],
  damage: Damage,
  link: Link,
) -> Bool {
  any clause in clauses {
    is_ensuing_exception_to(clause, exclusion) and applies(clause, damage, link)
  }
}

// The clause is an exclusion that applies to this cause, and none of its exceptions does.
pub spec fn objects(clause: Clause, clauses: [Clause], damage: Damage, link: Link) -> Bool {
  clause.is_exclusion()
    and applies(clause, damage, link)
    and not is_excepted(clause.id, clauses, damage, link)
}

// The cause at `at` led to one of those from position `from` on.
pub spec fn leads_on(links: [Link], at: Int, from: Int) -> Bool {
  any later, link in links { later >= from and link.caused_by.has(at) }
}

// Every chain from this cause to the damage passes through a later cause that has an ensuing
// exception to the exclusion, and isn't itself excluded.
pub spec fn is_relieved(exclusion: Id, clauses: [Clause], damage: Damage, at: Int) -> Bool {
  require 0 <= at < damage.links.size
  decreases (damage.links.size - at, 0)

  if damage.links[at].is_direct or not leads_on(damage.links, at, at + 1) { return false }
  every later in at + 1..damage.links.size {
    if damage.links[later].caused_by.has(at) { relieves(exclusion, clauses, damage, later) }
  }
}

// The same, counting this cause among the later ones.
pub spec fn relieves(exclusion: Id, clauses: [Clause], damage: Damage, at: Int) -> Bool {
  require 0 <= at < damage.links.size
  decreases (damage.links.size - at, 2)

  is_relieved(exclusion, clauses, damage, at)
    or (has_ensuing_exception(exclusion, clauses, damage, damage.links[at])
      and not is_excluded(clauses, damage, at))
}

pub spec fn is_excluded(clauses: [Clause], damage: Damage, at: Int) -> Bool {
  require 0 <= at < damage.links.size
  decreases (damage.links.size - at, 1)

  any clause in clauses {
    objects(clause, clauses, damage, damage.links[at])
      and not is_relieved(clause.id, clauses, damage, at)
  }
}

// One of the exclusions that stand against the cause is anti-concurrent.
pub spec fn is_fatal(clauses: [Clause], damage: Damage, at: Int) -> Bool {
  require 0 <= at < damage.links.size

  any clause in clauses {
    is_anti_concurrent(clause)
      and objects(clause, clauses, damage, damage.links[at])
      and not is_relieved(clause.id, clauses, damage, at)
  }
}

pub spec fn status_at(clauses: [Clause], damage: Damage, at: Int) -> Status {
  require 0 <= at < damage.links.size

  link = damage.links[at]
  if is_excluded(clauses, damage, at) { return :excluded }
  if any clause in clauses { objects(clause, clauses, damage, link) } { return :set_aside }
  if has_own_grant(clauses, damage, link) { :covered } else { :unaddressed }
}

// Chains start at the dominant cause if there's one, and otherwise at the first causes.
pub spec fn starts_chains(links: [Link], link: Link) -> Bool {
  if any each in links { each.is_dominant } { link.is_dominant } else { link.caused_by.is_empty() }
}

pub spec fn is_on_a_chain(links: [Link], at: Int) -> Bool {
  require 0 <= at < links.size
  decreases at

  starts_chains(links, links[at]) or any earlier in 0..at {
    links[at].caused_by.has(earlier) and is_on_a_chain(links, earlier)
  }
}

pub spec fn has_objection(exclusion: Id, clauses: [Clause], damage: Damage, link: Link) -> Bool {
  any clause in clauses {
    clause.id == exclusion and objects(clause, clauses, damage, link)
  }
}

// Every chain to this cause has come to one that the exclusion objects to, and has met no ensuing
// exception to it since. That includes the chains that were won or lost on the way.
pub spec fn is_carried(exclusion: Id, clauses: [Clause], damage: Damage, at: Int) -> Bool {
  require 0 <= at < damage.links.size
  decreases at

  link = damage.links[at]
  if has_objection(exclusion, clauses, damage, link) { return true }
  if starts_chains(damage.links, link) or has_ensuing_exception(exclusion, clauses, damage, link) {
    return false
  }

  every earlier in 0..at {
    if link.caused_by.has(earlier) and is_on_a_chain(damage.links, earlier) {
      is_carried(exclusion, clauses, damage, earlier)
    }
  }
}

// The status of a cause that a chain reaches. A covered one is set aside too, if the chains carry
// an exclusion to it.
pub spec fn status_on_chain(clauses: [Clause], damage: Damage, at: Int) -> Status {
  require 0 <= at < damage.links.size

  status = status_at(clauses, damage, at)
  if status == :covered and any exclusion: Id { is_carried(exclusion, clauses, damage, at) } {
    return :set_aside
  }

  status
}

// Some chain gets as far as this cause without meeting one that's covered or excluded.
pub spec fn is_reached(clauses: [Clause], damage: Damage, at: Int) -> Bool {
  require 0 <= at < damage.links.size
  decreases at

  starts_chains(damage.links, damage.links[at]) or any earlier in 0..at {
    damage.links[at].caused_by.has(earlier)
      and is_reached(clauses, damage, earlier)
      and status_on_chain(clauses, damage, earlier) is :set_aside | :unaddressed
  }
}

pub spec fn wins_a_chain(clauses: [Clause], damage: Damage) -> Bool {
  any at in 0..damage.links.size {
    is_reached(clauses, damage, at) and status_on_chain(clauses, damage, at) == :covered
  }
}

// Some chain meets an excluded cause first, or gets to the damage with no covered one.
pub spec fn loses_a_chain(clauses: [Clause], damage: Damage) -> Bool {
  any at, link in damage.links {
    is_reached(clauses, damage, at)
      and (is_excluded(clauses, damage, at)
        or (link.is_direct and status_at(clauses, damage, at) == :unaddressed))
  }
}

pub spec fn has_cause(status: Status, clauses: [Clause], damage: Damage) -> Bool {
  any at in 0..damage.links.size { status_at(clauses, damage, at) == status }
}

// The verdict when all of these clauses count, whatever facts they need.
pub spec fn verdict_on(clauses: [Clause], damage: Damage, rule: Rule) -> Verdict {
  if any at in 0..damage.links.size { is_fatal(clauses, damage, at) } { return :excluded }
  match rule {
    :concurrent => if has_cause(:covered, clauses, damage) { :covered } else { :excluded }
    :anti_concurrent => {
      if has_cause(:excluded, clauses, damage) { return :excluded }
      if has_cause(:covered, clauses, damage) { :covered } else { :excluded }
    }
    :proximate | :apportioned => {
      if not wins_a_chain(clauses, damage) { return :excluded }
      if loses_a_chain(clauses, damage) { :disputed } else { :covered }
    }
  }
}

pub spec fn records(facts: Facts, fact: Term, value: Bool) -> Bool {
  facts.get(fact) is some(some(recorded)) and recorded == value
}

pub spec fn is_established(clause: Clause, facts: Facts) -> Bool {
  every fact, needed in clause.when { records(facts, fact, needed) }
}

pub spec fn is_ruled_out(clause: Clause, facts: Facts) -> Bool {
  any fact, needed in clause.when { records(facts, fact, not needed) }
}

// The clauses that count if every doubt goes the household's way.
pub spec fn at_best(clauses: [Clause], facts: Facts) -> [Clause] {
  clauses.filter(clause => {
    if clause.is_exclusion() {
      is_established(clause, facts)
    } else {
      not is_ruled_out(clause, facts)
    }
  })
}

// The clauses that count if every doubt goes the insurer's way.
pub spec fn at_worst(clauses: [Clause], facts: Facts) -> [Clause] {
  clauses.filter(clause => {
    if clause.is_exclusion() {
      not is_ruled_out(clause, facts)
    } else {
      is_established(clause, facts)
    }
  })
}

pub spec fn verdict_given(clauses: [Clause], facts: Facts, damage: Damage, rule: Rule) -> Verdict {
  if verdict_on(at_best(clauses, facts), damage, rule) == :excluded { return :excluded }
  if verdict_on(at_worst(clauses, facts), damage, rule) == :covered { :covered } else { :disputed }
}

// The clause is in the list, or only bears on payment, or applies to no cause of the damage.
pub spec fn is_kept(clause: Clause, clauses: [Clause], damage: Damage) -> Bool {
  (any other in clauses { identical(other, clause) })
    or clause.effect.value is :deductible(_) | :limit(_)
    or every link in damage.links { not applies(clause, damage, link) }
}

// The kind wording has all the harsh one's grants and exceptions, and no exclusion that it lacks.
pub spec fn is_kinder(kind: [Clause], harsh: [Clause], damage: Damage) -> Bool {
  (every clause in harsh { clause.is_exclusion() or is_kept(clause, kind, damage) })
    and every clause in kind { not clause.is_exclusion() or is_kept(clause, harsh, damage) }
}

// No grant or exception ever hurts a claim, and no exclusion ever helps one.
pub proof fn kinder_never_hurts(kind: [Clause], harsh: [Clause], damage: Damage, rule: Rule) {
  require is_kinder(kind, harsh, damage)
  claim if verdict_on(harsh, damage, rule) == :covered {
    verdict_on(kind, damage, rule) == :covered
  }

  claim if verdict_on(kind, damage, rule) == :excluded {
    verdict_on(harsh, damage, rule) == :excluded
  }

  relief_only_grows(kind, harsh, damage, 0)
  less_is_carried(kind, harsh, damage, damage.links.size)
  what_is_carried_is_relieved(harsh, damage, damage.links.size)
  chains_are_better_off(kind, harsh, damage, damage.links.size)
}

// Whatever the first facts record, the fuller ones do too.
pub spec fn are_borne_out(facts: Facts, fuller: Facts) -> Bool {
  every fact, value in facts {
    if value is some(recorded) { records(fuller, fact, recorded) }
  }
}

// Nothing is covered or excluded if a fact that's left out could change that.
pub proof fn more_facts_only_settle_disputes(
  clauses: [Clause],
  facts: Facts,
  fuller: Facts,
  damage: Damage,
  rule: Rule,
) {
  require are_borne_out(facts, fuller)

  spec verdict = verdict_given(clauses, facts, damage, rule)

  claim if verdict != :disputed { verdict_given(clauses, fuller, damage, rule) == verdict }

  prove every clause in clauses {
    (if is_established(clause, facts) { is_established(clause, fuller) })
      and (if is_ruled_out(clause, facts) { is_ruled_out(clause, fuller) })
      and not (is_established(clause, fuller) and is_ruled_out(clause, fuller))
  }

  kinder_never_hurts(at_best(clauses, facts), at_best(clauses, fuller), damage, rule)
  kinder_never_hurts(at_best(clauses, fuller), at_worst(clauses, fuller), damage, rule)
  kinder_never_hurts(at_worst(clauses, fuller), at_worst(clauses, facts), damage, rule)
}

// Both lists have the same clauses, in any order.
pub spec fn are_same_clauses(one: [Clause], other: [Clause]) -> Bool {
  (every clause in one {
    any each in other { identical(each, clause) }
  })
    and every clause in other {
      any each in one { identical(each, clause) }
    }
}

pub proof fn order_is_ignored(
  one: [Clause],
  other: [Clause],
  facts: Facts,
  damage: Damage,
  rule: Rule,
) {
  require are_same_clauses(one, other)
  claim verdict_given(one, facts, damage, rule) == verdict_given(other, facts, damage, rule)

  deductibles_and_limits_are_ignored(one, other, facts, damage, rule)
}

// Both lists have the same clauses, apart from deductibles and limits.
pub spec fn give_same_cover(one: [Clause], other: [Clause]) -> Bool {
  has_the_cover_of(one, other) and has_the_cover_of(other, one)
}

spec fn has_the_cover_of(one: [Clause], other: [Clause]) -> Bool {
  every clause in other {
    clause.effect.value is :deductible(_) | :limit(_) or any each in one { identical(each, clause) }
  }
}

pub proof fn deductibles_and_limits_are_ignored(
  one: [Clause],
  other: [Clause],
  facts: Facts,
  damage: Damage,
  rule: Rule,
) {
  require give_same_cover(one, other)
  claim verdict_given(one, facts, damage, rule) == verdict_given(other, facts, damage, rule)

  kinder_never_hurts(at_best(one, facts), at_best(other, facts), damage, rule)
  kinder_never_hurts(at_best(other, facts), at_best(one, facts), damage, rule)
  kinder_never_hurts(at_worst(one, facts), at_worst(other, facts), damage, rule)
  kinder_never_hurts(at_worst(other, facts), at_worst(one, facts), damage, rule)
}
