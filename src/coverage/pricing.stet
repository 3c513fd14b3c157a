// Shows what a new wording changes in what past claims would be paid.
import ./causation { Rule }
import ./comparison { ClauseDifference, differences_between }
import ./loss { Loss }
import ./payment { Payment, pay }
import ./payout { Payout }
import ./policy { Policy }

// One claim, on which the two policies pay different amounts, or leave different ones at stake.
pub data PaymentChange { before: Payment, after: Payment }

pub type Pricing {
  pub readonly rule: Rule,
  pub readonly old_policy: Policy,
  pub readonly new_policy: Policy,
  pub readonly old_totals: Payout = Payout.new(),
  pub readonly new_totals: Payout = Payout.new(),
  pub readonly changes: List<PaymentChange> = [],
}

pub fn Pricing.new(take old_policy: Policy, take new_policy: Policy, rule: Rule) -> Pricing {
  Pricing { rule, old_policy, new_policy }
}

// Works out a claim's payment under both policies.
pub fn Pricing.add(edit self, loss: Loss) {
  before = pay(@old_policy, @rule, loss)
  after = pay(@new_policy, @rule, loss)
  old_totals = @old_totals.plus(before.totals)
  new_totals = @new_totals.plus(after.totals)

  @old_totals = old_totals
  @new_totals = new_totals
  if before.totals.paid != after.totals.paid or before.totals.at_stake != after.totals.at_stake {
    @changes.push(PaymentChange { before, after })
  }
}

pub fn Pricing.clause_differences(self) -> List<ClauseDifference> {
  differences_between(@old_policy, @new_policy)
}
