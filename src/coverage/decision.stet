// Decides a whole claim under one policy.
import ./amounts { Money }
import ./causation { Rule, Ruling, Verdict }
import ./doubt { credits_only_insured, is_granted, is_surely_excluded, rule_on_facts }
import ./loss { Damage, Facts, Loss }
import ./meaning {
  are_borne_out, are_same_clauses, at_best, at_worst, kinder_never_hurts,
  deductibles_and_limits_are_ignored, give_same_cover, more_facts_only_settle_disputes,
  order_is_ignored, verdict_given,
}
import ./names { Id }
import ./policy { Endorsement, Policy }
import ./portions { Portion, divide }
import ./totals { Totals }
import ./wording { Clause, Wording }

pub data Decision { claim_id: Id, parts: List<Part>, totals: Totals }

// A damaged item, or the share of it that's put down to one cause.
pub data Part { item: Id, share: Id?, amount: Money, ruling: Ruling }

pub fn Part.verdict(self) -> Verdict { @ruling.reason.verdict }

pub spec fn Part.amount_if(self, verdict: Verdict) -> Int {
  if @verdict() == verdict { @amount.units } else { 0 }
}

pub spec fn amount_with(verdict: Verdict, parts: [Part]) -> Int {
  parts.sum(part => part.amount_if(verdict))
}

// There's a part for each portion, in the same order.
pub spec fn are_parts_for(parts: [Part], portions: [Portion], loss: Loss) -> Bool {
  parts.size == portions.size and every at, portion in portions {
    loss.items.get(portion.item) is some(item)
      and parts[at].item == item.id
      and parts[at].share == portion.share
      and parts[at].amount == portion.amount
  }
}

pub spec fn keeps_the_rules(
  ruling: Ruling,
  clauses: [Clause],
  facts: Facts,
  damage: Damage,
  rule: Rule,
) -> Bool {
  verdict = ruling.reason.verdict

  // Exceptions don't create coverage, or cancel a different exclusion.
  needs_a_grant = if verdict == :covered { is_granted(clauses, facts, damage) }
  exclusions_hold = if is_surely_excluded(clauses, facts, damage, rule) { verdict == :excluded }

  // An ensuing exception never makes an earlier, excluded cause the reason for cover.
  credits_an_insured_cause = if verdict == :covered {
    ruling.names_a_covered_cause() and credits_only_insured(ruling, clauses, facts, damage)
  }

  // A dispute may blame an exclusion that's in doubt, but never one that the facts rule out.
  blames_fairly = ruling.blames_only_exclusions(at_worst(clauses, facts), damage)

  // Nothing is covered or excluded if a fact that the claim leaves out could change that.
  is_beyond_doubt = verdict == :disputed or every fuller: Facts {
    if are_borne_out(facts, fuller) { verdict_given(clauses, fuller, damage, rule) == verdict }
  }

  verdict == verdict_given(clauses, facts, damage, rule)
    and needs_a_grant
    and exclusions_hold
    and credits_an_insured_cause
    and blames_fairly
    and is_beyond_doubt
}

pub fn decide(policy: Policy, rule: Rule, loss: Loss) -> Decision {
  claim if succeeds {
    result.claim_id == loss.id and are_parts_for(result.parts, divide(loss, rule), loss)
  }

  claim if succeeds {
    every at, portion in divide(loss, rule) {
      keeps_the_rules(
        result.parts[at].ruling,
        policy.clauses,
        loss.facts,
        portion.damage(loss),
        rule,
      )
    }
  }

  // Every cent that's claimed is counted once, under the verdict of its part.
  claim if succeeds {
    result.totals.claimed.units == loss.items.sum(item => item.amount.units)
  }

  claim if succeeds {
    every verdict: Verdict {
      result.totals.amount(verdict).units == amount_with(verdict, result.parts)
    }
  }

  claim fails == (loss.items.sum(item => item.amount.units) > Int.max_value())
  claim if succeeds {
    every part in result.parts { part.ruling.cites_only(policy.clauses) }
  }

  parts = divide(loss, rule).map(portion => decide_portion(policy, rule, loss, portion))
  var totals = Totals.new()
  add_parts(edit totals, parts)
  Decision { claim_id: loss.id, parts, totals }
}

pub fn add_parts(edit totals: Totals, parts: [Part]) {
  spec claimed = old totals.claimed.units + parts.sum(part => part.amount.units)

  claim if claimed > Int.max_value() { fails } else { succeeds and totals.claimed.units == claimed }
  claim if succeeds {
    every verdict: Verdict {
      totals.amount(verdict).units
        == (old totals).amount(verdict).units + amount_with(verdict, parts)
    }
  }

  for part in parts { totals.add(part.verdict(), part.amount) }
}

fn decide_portion(policy: Policy, rule: Rule, loss: Loss, portion: Portion) -> Part {
  claim keeps_the_rules(result.ruling, policy.clauses, loss.facts, portion.damage(loss), rule)

  damage = portion.damage(loss)
  ruling = rule_on_facts(policy.clauses, loss.facts, damage, rule)
  prove every fuller: Facts {
    if are_borne_out(loss.facts, fuller) and ruling.reason.verdict != :disputed {
      verdict_given(policy.clauses, fuller, damage, rule) == ruling.reason.verdict
    }
  } by {
    more_facts_only_settle_disputes(policy.clauses, loss.facts, fuller, damage, rule)
  }

  Part { item: loss.items[portion.item].id, share: portion.share, amount: portion.amount, ruling }
}

pub proof fn removed_clauses_never_decide(
  wording: Wording,
  endorsements: [Endorsement],
  rule: Rule,
  loss: Loss,
) {
  claim if Policy.assemble(wording, endorsements) returns policy
      and decide(policy, rule, loss) returns decision {
    every part in decision.parts {
      every id: Id {
        if part.ruling.cites(id) {
          every endorsement in endorsements { not endorsement.removes(id) }
        }
      }
    }
  }
}

pub proof fn clause_order_changes_no_verdict(one: Policy, other: Policy, rule: Rule, loss: Loss) {
  require are_same_clauses(one.clauses, other.clauses)
  claim if decide(one, rule, loss) returns first and decide(other, rule, loss) returns second {
    first.parts.size == second.parts.size and every at, part in first.parts {
      part.verdict() == second.parts[at].verdict() and part.amount == second.parts[at].amount
    }
  }

  prove every damage: Damage {
    verdict_given(one.clauses, loss.facts, damage, rule)
      == verdict_given(other.clauses, loss.facts, damage, rule)
  } by {
    order_is_ignored(one.clauses, other.clauses, loss.facts, damage, rule)
  }
}

pub proof fn deductibles_and_limits_change_no_verdict(
  one: Policy,
  other: Policy,
  rule: Rule,
  loss: Loss,
) {
  require give_same_cover(one.clauses, other.clauses)
  claim if decide(one, rule, loss) returns first and decide(other, rule, loss) returns second {
    first.parts.size == second.parts.size and every at, part in first.parts {
      part.verdict() == second.parts[at].verdict() and part.amount == second.parts[at].amount
    }
  }

  prove every damage: Damage {
    verdict_given(one.clauses, loss.facts, damage, rule)
      == verdict_given(other.clauses, loss.facts, damage, rule)
  } by {
    deductibles_and_limits_are_ignored(one.clauses, other.clauses, loss.facts, damage, rule)
  }
}

// The second list has all the first one's clauses, and any others are exceptions.
pub spec fn adds_only_exceptions(one: [Clause], other: [Clause]) -> Bool {
  (every clause in one {
    any each in other { identical(each, clause) }
  })
    and every clause in other {
      clause.effect.value is :exception(_) or any each in one { identical(each, clause) }
    }
}

pub proof fn exceptions_never_make_a_verdict_worse(
  one: Policy,
  other: Policy,
  rule: Rule,
  loss: Loss,
) {
  require adds_only_exceptions(one.clauses, other.clauses)
  claim if decide(one, rule, loss) returns first and decide(other, rule, loss) returns second {
    first.parts.size == second.parts.size
      and every at, part in first.parts { is_no_worse(second.parts[at].verdict(), part.verdict()) }
  }

  prove every damage: Damage {
    is_no_worse(
      verdict_given(other.clauses, loss.facts, damage, rule),
      verdict_given(one.clauses, loss.facts, damage, rule),
    )
  } by {
    kinder_never_hurts(
      at_best(other.clauses, loss.facts),
      at_best(one.clauses, loss.facts),
      damage,
      rule,
    )
    kinder_never_hurts(
      at_worst(other.clauses, loss.facts),
      at_worst(one.clauses, loss.facts),
      damage,
      rule,
    )
    kinder_never_hurts(
      at_best(one.clauses, loss.facts),
      at_worst(one.clauses, loss.facts),
      damage,
      rule,
    )
  }
}

pub spec fn is_no_worse(now: Verdict, was: Verdict) -> Bool {
  now == was or now == :covered or was == :excluded
}
