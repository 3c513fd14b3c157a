// Shows what a new wording changes in what past claims would be paid.
import ./causation { Rule }
import ./comparison { ClauseDifference, differences_between }
import ./loss { Loss }
import ./payment { Payment, pay }
import ./payout { Figure, Payout }
import ./policy { Policy }

// One claim, on which the two policies pay different amounts, or leave different ones at stake.
pub data PaymentChange { before: Payment, after: Payment }

pub type Pricing {
  pub readonly rule: Rule,
  pub readonly old_policy: Policy,
  pub readonly new_policy: Policy,
  pub readonly old_totals: Payout = Payout.new(),
  pub readonly new_totals: Payout = Payout.new(),
  pub readonly changes: List<PaymentChange> = [],
}
  claim @old_totals.claimed == @new_totals.claimed

  // The changes account for every cent by which what's paid, or what's at stake, differs.
  claim @new_totals.paid.units - @old_totals.paid.units
    == @changes.sum(change => change.after.totals.paid.units - change.before.totals.paid.units)
  claim @new_totals.at_stake.units - @old_totals.at_stake.units == @changes.sum(
    change => change.after.totals.at_stake.units - change.before.totals.at_stake.units
  )

pub fn Pricing.new(take old_policy: Policy, take new_policy: Policy, rule: Rule) -> Pricing {
  Pricing { rule, old_policy, new_policy }
}

// Works out a claim's payment under both policies.
pub fn Pricing.add(edit self, loss: Loss) {
  spec claimed = old @old_totals.claimed.units + loss.items.sum(item => item.amount.units)

  claim if claimed > Int.max_value() {
    fails
  } else {
    succeeds and @old_totals.claimed.units == claimed
  }

  claim if fails { identical(self, old self) }
  claim identical((@rule, @old_policy, @new_policy), old (@rule, @old_policy, @new_policy))
  claim if succeeds {
    was = pay(@old_policy, @rule, loss)
    now = pay(@new_policy, @rule, loss)
    is_same = was.totals.paid == now.totals.paid and was.totals.at_stake == now.totals.at_stake
    (if is_same {
      @changes == old @changes
    } else {
      @changes == old @changes + [PaymentChange { before: was, after: now }]
    })
      and every figure: Figure {
        @old_totals.amount(figure).units
            == (old @old_totals).amount(figure).units + was.totals.amount(figure).units
          and @new_totals.amount(figure).units
            == (old @new_totals).amount(figure).units + now.totals.amount(figure).units
      }
  }

  before = pay(@old_policy, @rule, loss)
  after = pay(@new_policy, @rule, loss)
  old_totals = @old_totals.plus(before.totals)
  new_totals = @new_totals.plus(after.totals)

  @old_totals = old_totals
  @new_totals = new_totals
  if before.totals.paid != after.totals.paid or before.totals.at_stake != after.totals.at_stake {
    @changes.push(PaymentChange { before, after })
  }
}

pub fn Pricing.clause_differences(self) -> List<ClauseDifference> {
  differences_between(@old_policy, @new_policy)
}
