// Reaches a verdict under a rule for multiple causes. findings.stet examines each cause,
// weighing.stet chooses those that have a say, and explanation.stet says why it came out so.
import ./explanation { Ground, grounds_for, standing_exclusions }
import ./findings { Finding, applies, examine, is_insured }
import ./loss { Damage, Link }
import ./meaning {
  is_anti_concurrent, is_ensuing_exception_to, is_excluded, is_fatal, is_reached, is_relieved,
  starts_chains, verdict_on, has_ensuing_exception, is_kinder, objects,
}
import ./names { Id, Term }
import ./weighing { Role, follow_chains, preferring }
import ./wording { Clause }

part proofs/causation

pub type Rule =
  | proximate        // each chain goes by its earliest cause that's covered or excluded
  | concurrent       // any covered cause covers the damage
  | anti_concurrent  // any excluded cause excludes it
  | apportioned      // an item is split by its shares, and each goes by its proximate cause

pub type Verdict = covered | excluded | disputed

pub table Reason            | verdict: Verdict {
  covered_cause             | :covered
  excluded_cause            | :excluded
  anti_concurrent_exclusion | :excluded
  no_grant                  | :excluded
  competing_causes          | :disputed
  unknown_facts             | :disputed
}

pub data Ruling {
  reason: Reason,
  grounds: List<Ground>,
  outweighed: List<Id> = [],  // exclusions that stand against some cause of damage that's covered
  unknown_facts: List<Term> = [],  // what the clauses need to know about damage that's disputed
}

// A report prints this clause's id, as a ground of the verdict or as outweighed.
pub spec fn Ruling.cites(self, id: Id) -> Bool {
  @outweighed.has(id) or any ground in @grounds { ground.clauses.has(id) }
}

pub spec fn Ruling.cites_only(self, clauses: [Clause]) -> Bool {
  every id: Id {
    if @cites(id) {
      any clause in clauses { clause.id == id }
    }
  }
}

pub spec fn Ruling.names_a_covered_cause(self) -> Bool {
  any ground in @grounds { ground.status == :covered }
}

// A cause is only said to be excluded by exclusions that apply to it and have no exception that
// does, and by at least one. No clause is blamed for the lack of a grant.
pub spec fn Ruling.blames_only_exclusions(self, clauses: [Clause], damage: Damage) -> Bool {
  every ground in @grounds {
    (if ground.status == :unaddressed { ground.clauses.is_empty() })
      and if ground.status == :excluded {
        not ground.clauses.is_empty() and any link in damage.links {
          link.cause == ground.cause and every id in ground.clauses {
            any clause in clauses { clause.id == id and objects(clause, clauses, damage, link) }
          }
        }
      }
  }
}

// Some grant applies to a cause of the damage.
pub spec fn has_grant(clauses: [Clause], damage: Damage) -> Bool {
  any clause in clauses {
    clause.is_grant() and any link in damage.links { applies(clause, damage, link) }
  }
}

// The clause is an exception to the exclusion, and applies to this cause or might have ensued.
pub spec fn might_lift(clause: Clause, exclusion: Id, damage: Damage, link: Link) -> Bool {
  (clause.is_exception_to(exclusion) and applies(clause, damage, link))
    or (is_ensuing_exception_to(clause, exclusion)
      and not link.is_direct
      and any other in damage.links { applies(clause, damage, other) })
}

// The clause is an exclusion that applies to this cause, and none of its exceptions might lift it.
pub spec fn bars(clause: Clause, clauses: [Clause], damage: Damage, link: Link) -> Bool {
  clause.is_exclusion()
    and applies(clause, damage, link)
    and every other in clauses { not might_lift(other, clause.id, damage, link) }
}

pub spec fn is_barred(clauses: [Clause], damage: Damage, link: Link) -> Bool {
  any clause in clauses { bars(clause, clauses, damage, link) }
}

// One such exclusion is anti-concurrent, or they leave the rule no other cause to prefer.
pub spec fn must_not_cover(clauses: [Clause], damage: Damage, rule: Rule) -> Bool {
  is_overridden = any link in damage.links {
    any clause in clauses {
      is_anti_concurrent(clause) and bars(clause, clauses, damage, link)
    }
  }

  is_overridden or match rule {
    :anti_concurrent => any link in damage.links { is_barred(clauses, damage, link) }
    :concurrent => every link in damage.links { is_barred(clauses, damage, link) }
    :proximate | :apportioned => every link in damage.links {
      if starts_chains(damage.links, link) { is_barred(clauses, damage, link) }
    }
  }
}

pub fn rule_on(clauses: [Clause], damage: Damage, rule: Rule) -> Ruling {
  claim result.reason.verdict == verdict_on(clauses, damage, rule)
  claim result.cites_only(clauses)
  claim result.blames_only_exclusions(clauses, damage)

  // Whatever exceptions there are, they don't create coverage or cancel a different exclusion.
  claim if result.reason.verdict == :covered { has_grant(clauses, damage) }
  claim if must_not_cover(clauses, damage, rule) { result.reason.verdict == :excluded }

  // An ensuing exception never makes an earlier, excluded cause the reason for cover.
  claim if result.reason.verdict == :covered { result.names_a_covered_cause() }
  claim every ground in result.grounds {
    if ground.status == :covered {
      any link in damage.links {
        link.cause == ground.cause and is_insured(clauses, damage, link)
      }
    }
  }

  proof exclusions_hold(clauses, damage, rule)
  findings = examine(clauses, damage)
  roles = match rule {
    :proximate | :apportioned => follow_chains(clauses, damage, findings)
    :concurrent => preferring(:covered, findings)
    :anti_concurrent => preferring(:excluded, findings)
  }

  prove every at, finding in findings { is_citable(finding, clauses, damage, at) } by {
    examined_is_citable(finding, clauses, damage, at)
  }

  reason = reason_for(rule, damage.links, findings, roles)
  Ruling {
    reason,
    grounds: grounds_for(reason, damage.links, findings, roles),
    outweighed: if reason.verdict == :covered { standing_exclusions(findings) } else { [] },
  }
}

// The cause is excluded, or ends a chain with no grant.
spec fn counts_against(link: Link, finding: Finding) -> Bool {
  finding.status() == :excluded or (link.is_direct and finding.status() == :unaddressed)
}

fn reason_for(rule: Rule, links: [Link], findings: [Finding], roles: [Role]) -> Reason {
  proved require links.size == findings.size and roles.size == findings.size

  spec is_overridden = any finding in findings { finding.overrides_every_rule() }
  spec has_for = any at, finding in findings {
    roles[at] is :weighed and finding.status() == :covered
  }

  spec has_against = any at, finding in findings {
    roles[at] is :weighed and counts_against(links[at], finding)
  }

  claim (result.verdict == :excluded) == (is_overridden or not has_for)
  claim if result.verdict != :excluded {
    (result.verdict == :disputed) == (follows_chains(rule) and has_against)
  }

  if findings.any(finding => finding.overrides_every_rule()) { return :anti_concurrent_exclusion }

  var has_covered = false, has_excluded = false, has_ungranted_chain = false
  for at, finding in findings {
    invariant has_covered == any done in 0..at {
      roles[done] is :weighed and findings[done].status() == :covered
    }

    invariant (has_excluded or has_ungranted_chain) == any done in 0..at {
      roles[done] is :weighed and counts_against(links[done], findings[done])
    }

    if roles[at] is not :weighed { continue }
    match finding.status() {
      :covered => has_covered = true
      :excluded => has_excluded = true
      :unaddressed => if links[at].is_direct { has_ungranted_chain = true }
      :set_aside => {}  // Its chains go on, to the causes that ensued.
    }
  }

  if not has_covered {
    return if has_excluded { :excluded_cause } else { :no_grant }
  }

  if follows_chains(rule) and (has_excluded or has_ungranted_chain) { return :competing_causes }
  :covered_cause
}

// The rules that follow chains have no way to choose between two that disagree.
pub table follows_chains(rule: Rule) -> Bool {
  :proximate or :apportioned      => true
  :concurrent or :anti_concurrent => false
}
