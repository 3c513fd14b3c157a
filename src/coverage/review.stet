// Decides many claims under one policy.
import ./causation { Rule, Verdict }
import ./decision { Decision, add_parts, decide }
import ./loss { Loss }
import ./policy { Policy }
import ./totals { Totals }

pub type Review {
  pub readonly rule: Rule,
  pub readonly policy: Policy,
  pub readonly decisions: List<Decision> = [],
  pub readonly totals: Totals = Totals.new(),
}
  claim @totals.claimed.units == @decisions.sum(decision => decision.totals.claimed.units)
  claim every verdict: Verdict {
    @totals.amount(verdict).units
      == @decisions.sum(decision => decision.totals.amount(verdict).units)
  }

pub fn Review.new(take policy: Policy, rule: Rule) -> Review { Review { rule, policy } }

pub fn Review.add(edit self, loss: Loss) {
  spec claimed = old @totals.claimed.units + loss.items.sum(item => item.amount.units)

  claim if claimed > Int.max_value() {
    fails
  } else {
    succeeds and @totals.claimed.units == claimed
  }

  claim if fails { identical(self, old self) }
  claim identical((@rule, @policy), old (@rule, @policy))
  claim if succeeds {
    @decisions == old @decisions + [decide(@policy, @rule, loss)]
  }

  decision = decide(@policy, @rule, loss)
  var totals = @totals
  add_parts(edit totals, decision.parts)
  @totals = totals
  @decisions.push(decision)
}
