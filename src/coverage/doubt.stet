// Rules on damage when clauses turn on facts, which a past claim may never have recorded.
//
// A clause that needs such a fact is in doubt. The damage is ruled on twice, giving the benefit of
// every doubt first to the household and then to the insurer. Whatever the facts are, the true
// verdict lies between those two.
import ./causation { Rule, Ruling, bars, blame_carries_over, might_lift, must_not_cover, rule_on }
import ./explanation { grounds_for_dispute }
import ./findings { applies }
import ./loss { Damage, Facts, Link }
import ./meaning {
  at_best, at_worst, is_anti_concurrent, is_established, is_ruled_out, kinder_never_hurts,
  starts_chains, verdict_given, verdict_on,
}
import ./names { Term }
import ./wording { Clause }

type Party = household | insurer
type Fit = met | in_doubt | unmet

// Some grant applies to a cause of the damage, on the recorded facts.
pub spec fn is_granted(clauses: [Clause], facts: Facts, damage: Damage) -> Bool {
  any clause in clauses {
    clause.is_grant() and fit(clause, facts) == :met and is_relevant(clause, damage)
  }
}

// The cause is covered in its own right, however the facts that aren't recorded turn out.
pub spec fn is_surely_insured(clauses: [Clause], facts: Facts, damage: Damage, link: Link) -> Bool {
  (any clause in clauses {
    clause.is_grant() and surely_applies(clause, facts, damage, link)
  })
    and every clause in clauses {
      if clause.is_exclusion() and fit(clause, facts) != :unmet and applies(clause, damage, link) {
        any other in clauses {
          other.is_exception_to(clause.id) and surely_applies(other, facts, damage, link)
        }
      }
    }
}

spec fn surely_applies(clause: Clause, facts: Facts, damage: Damage, link: Link) -> Bool {
  fit(clause, facts) == :met and applies(clause, damage, link)
}

// Each cause that the ruling calls covered is surely insured.
pub spec fn credits_only_insured(
  ruling: Ruling,
  clauses: [Clause],
  facts: Facts,
  damage: Damage,
) -> Bool {
  every ground in ruling.grounds {
    if ground.status == :covered {
      any link in damage.links {
        link.cause == ground.cause and is_surely_insured(clauses, facts, damage, link)
      }
    }
  }
}

// The recorded facts establish this exclusion on the cause, and rule out each of its exceptions
// that might lift it.
pub spec fn surely_bars(
  clause: Clause,
  clauses: [Clause],
  facts: Facts,
  damage: Damage,
  link: Link,
) -> Bool {
  clause.is_exclusion() and surely_applies(clause, facts, damage, link) and every other in clauses {
    if might_lift(other, clause.id, damage, link) { fit(other, facts) == :unmet }
  }
}

pub spec fn is_surely_barred(clauses: [Clause], facts: Facts, damage: Damage, link: Link) -> Bool {
  any clause in clauses { surely_bars(clause, clauses, facts, damage, link) }
}

// One such exclusion is anti-concurrent, or they leave the rule no other cause to prefer.
pub spec fn is_surely_excluded(
  clauses: [Clause],
  facts: Facts,
  damage: Damage,
  rule: Rule,
) -> Bool {
  is_overridden = any link in damage.links {
    any clause in clauses {
      is_anti_concurrent(clause) and surely_bars(clause, clauses, facts, damage, link)
    }
  }

  is_overridden or match rule {
    :anti_concurrent => any link in damage.links { is_surely_barred(clauses, facts, damage, link) }
    :concurrent => every link in damage.links { is_surely_barred(clauses, facts, damage, link) }
    :proximate | :apportioned => every link in damage.links {
      if starts_chains(damage.links, link) { is_surely_barred(clauses, facts, damage, link) }
    }
  }
}

pub fn rule_on_facts(clauses: [Clause], facts: Facts, damage: Damage, rule: Rule) -> Ruling {
  claim result.reason.verdict == verdict_given(clauses, facts, damage, rule)
  claim result.cites_only(clauses)
  claim result.blames_only_exclusions(at_worst(clauses, facts), damage)

  // Whatever exceptions there are, they don't create coverage or cancel a different exclusion.
  claim if result.reason.verdict == :covered { is_granted(clauses, facts, damage) }
  claim if is_surely_excluded(clauses, facts, damage, rule) { result.reason.verdict == :excluded }

  // An ensuing exception never makes an earlier, excluded cause the reason for cover.
  claim if result.reason.verdict == :covered {
    result.names_a_covered_cause() and credits_only_insured(result, clauses, facts, damage)
  }

  best = rule_for(:household, clauses, facts, damage, rule)
  has_doubt = clauses.any(clause => is_in_doubt(clause, facts, damage))
  proof if not has_doubt {
    kinder_never_hurts(at_worst(clauses, facts), at_best(clauses, facts), damage, rule)
    kinder_never_hurts(at_best(clauses, facts), at_worst(clauses, facts), damage, rule)
  }

  if not has_doubt or best.reason.verdict == :excluded { return best }

  // A verdict cites the reading that's least kind to it, whose clauses are beyond doubt.
  worst = rule_for(:insurer, clauses, facts, damage, rule)
  if worst.reason.verdict == :covered { return Ruling { ..worst, outweighed: best.outweighed } }

  Ruling {
    reason: if best.reason == worst.reason { :competing_causes } else { :unknown_facts },
    grounds: grounds_for_dispute(best, worst),
    unknown_facts: facts_in_doubt(clauses, facts, damage),
  }
}

// Gives this party the benefit of every doubt.
fn rule_for(party: Party, clauses: [Clause], facts: Facts, damage: Damage, rule: Rule) -> Ruling {
  // No doubt goes the household's way.
  spec is_strict = party == :insurer
    or every clause in clauses { not is_in_doubt(clause, facts, damage) }
  spec counted = if party == :household {
    at_best(clauses, facts)
  } else {
    at_worst(clauses, facts)
  }

  claim result.reason.verdict == verdict_on(counted, damage, rule)
  claim result.cites_only(clauses)
  claim result.blames_only_exclusions(at_worst(clauses, facts), damage)
  claim if result.reason.verdict == :covered {
    any clause in clauses {
      clause.is_grant() and counts_for(party, clause, facts) and is_relevant(clause, damage)
    }
  }

  claim if is_surely_excluded(clauses, facts, damage, rule) { result.reason.verdict == :excluded }

  claim if result.reason.verdict == :covered { result.names_a_covered_cause() }
  claim if is_strict { credits_only_insured(result, clauses, facts, damage) }

  reading =
    clauses.filter(clause => counts_for(party, clause, facts) and is_relevant(clause, damage))

  prove every link in damage.links {
    every clause in clauses {
      if surely_bars(clause, clauses, facts, damage, link) {
        any kept in reading {
          identical(kept, clause) and bars(kept, reading, damage, link)
        }
      }
    }
  }

  prove if is_surely_excluded(clauses, facts, damage, rule) {
    must_not_cover(reading, damage, rule)
  }

  // Leaving out the clauses that apply to no cause changes nothing.
  proof {
    kinder_never_hurts(reading, counted, damage, rule)
    kinder_never_hurts(counted, reading, damage, rule)
  }

  ruling = rule_on(reading, damage, rule)
  proof blame_carries_over(ruling, reading, at_worst(clauses, facts), damage)
  ruling
}

fn counts_for(party: Party, clause: Clause, facts: Facts) -> Bool {
  match fit(clause, facts) {
    :met => true
    :in_doubt => clause.is_exclusion() == (party == :insurer)
    :unmet => false
  }
}

// A deductible or a limit never is, so a doubt about one can't reach a verdict or its explanation.
fn is_relevant(clause: Clause, damage: Damage) -> Bool {
  clause.decides_cover() and meets_a_cause(clause, damage)
}

fn meets_a_cause(clause: Clause, damage: Damage) -> Bool {
  damage.links.any(link => applies(clause, damage, link))
}

// The clause applies to a cause of the damage, or would but for facts that aren't recorded.
pub fn might_apply(clause: Clause, facts: Facts, damage: Damage) -> Bool {
  fit(clause, facts) != :unmet and meets_a_cause(clause, damage)
}

fn is_in_doubt(clause: Clause, facts: Facts, damage: Damage) -> Bool {
  fit(clause, facts) == :in_doubt and is_relevant(clause, damage)
}

fn fit(clause: Clause, facts: Facts) -> Fit {
  claim (result == :met) == is_established(clause, facts)
  claim (result == :unmet) == is_ruled_out(clause, facts)

  if clause.when.any((fact, needed) => recorded(fact, facts) == (not needed)) { return :unmet }
  if clause.when.all((fact, needed) => recorded(fact, facts) == needed) { :met } else { :in_doubt }
}

fn recorded(fact: Term, facts: Facts) -> Bool? { try facts.get(fact) }

pub fn unrecorded_facts(clause: Clause, facts: Facts) -> List<Term> {
  clause.when.keys().filter(fact => recorded(fact, facts) is none)
}

fn facts_in_doubt(clauses: [Clause], facts: Facts, damage: Damage) -> List<Term> {
  in_play = clauses.filter(clause => fit(clause, facts) != :unmet and is_relevant(clause, damage))
  var unknown = Set<Term>()
  for clause in in_play {
    if has_nothing_to_lift(clause, in_play) { continue }
    unknown.extend(unrecorded_facts(clause, facts))
  }

  unknown.keys()
}

fn has_nothing_to_lift(clause: Clause, clauses: [Clause]) -> Bool {
  clause.effect.value is :exception(exception)
    and not clauses.any(other => other.id == exception.to)
}
