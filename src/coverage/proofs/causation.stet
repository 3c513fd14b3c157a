// Terms and lemmas for the claims in causation.stet.
part of causation

// All that a ruling needs of a finding.
spec fn is_citable(finding: Finding, clauses: [Clause], damage: Damage, at: Int) -> Bool {
  require 0 <= at < damage.links.size

  link = damage.links[at]
  finding.overrides_every_rule() == is_fatal(clauses, damage, at)
    and finding.has_only_real_exclusions(clauses, damage, link)
    and (if finding.status() == :covered { is_insured(clauses, damage, link) })
    and every id: Id {
      if finding.mentions(id) {
        any clause in clauses { clause.id == id }
      }
    }
}

proof fn examined_is_citable(finding: Finding, clauses: [Clause], damage: Damage, at: Int) {
  require 0 <= at < damage.links.size
  require finding.is_sound(clauses, damage, damage.links[at]), finding.is_right(clauses, damage, at)
  claim is_citable(finding, clauses, damage, at)
}

proof fn exclusions_hold(clauses: [Clause], damage: Damage, rule: Rule) {
  claim if must_not_cover(clauses, damage, rule) { verdict_on(clauses, damage, rule) == :excluded }

  prove every at, link in damage.links {
    (if is_barred(clauses, damage, link) { is_excluded(clauses, damage, at) })
      and every clause in clauses {
        if is_anti_concurrent(clause) and bars(clause, clauses, damage, link) {
          is_fatal(clauses, damage, at)
        }
      }
  } by {
    barred_is_not_relieved(clauses, damage, at)
  }

  if every at, link in damage.links {
    if starts_chains(damage.links, link) { is_excluded(clauses, damage, at) }
  } {
    chains_end_where_they_start(clauses, damage, damage.links.size)
  }
}

proof fn barred_is_not_relieved(clauses: [Clause], damage: Damage, at: Int) {
  require 0 <= at < damage.links.size
  claim every clause in clauses {
    if bars(clause, clauses, damage, damage.links[at]) {
      not is_relieved(clause.id, clauses, damage, at)
    }
  } by {
    if not damage.links[at].is_direct { relief_needs_an_exception(clause.id, clauses, damage, 0) }
  }
}

proof fn relief_needs_an_exception(exclusion: Id, clauses: [Clause], damage: Damage, from: Int) {
  require 0 <= from <= damage.links.size
  require every link in damage.links { not has_ensuing_exception(exclusion, clauses, damage, link) }
  decreases damage.links.size - from
  claim every at in from..damage.links.size { not is_relieved(exclusion, clauses, damage, at) }

  if from < damage.links.size {
    relief_needs_an_exception(exclusion, clauses, damage, from + 1)
  }
}

proof fn chains_end_where_they_start(clauses: [Clause], damage: Damage, count: Int) {
  require 0 <= count <= damage.links.size
  require every at, link in damage.links {
    if starts_chains(damage.links, link) { is_excluded(clauses, damage, at) }
  }

  claim every at in 0..count {
    if is_reached(clauses, damage, at) { is_excluded(clauses, damage, at) }
  }

  if count > 0 { chains_end_where_they_start(clauses, damage, count - 1) }
}

// An exclusion that's rightly blamed under one wording is rightly blamed under a harsher one.
pub proof fn blame_carries_over(ruling: Ruling, kind: [Clause], harsh: [Clause], damage: Damage) {
  require ruling.blames_only_exclusions(kind, damage), is_kinder(kind, harsh, damage)
  claim ruling.blames_only_exclusions(harsh, damage)
}
