// Works out the payments on many claims under one policy.
import ./causation { Rule }
import ./loss { Loss }
import ./payment { Payment, pay }
import ./payout { Figure, Payout }
import ./policy { Policy }

pub type Ledger {
  pub readonly rule: Rule,
  pub readonly policy: Policy,
  pub readonly payments: List<Payment> = [],
  pub readonly totals: Payout = Payout.new(),
}
  claim every figure: Figure {
    @totals.amount(figure).units == @payments.sum(payment => payment.totals.amount(figure).units)
  }

pub fn Ledger.new(take policy: Policy, rule: Rule) -> Ledger { Ledger { rule, policy } }

pub fn Ledger.add(edit self, loss: Loss) {
  spec claimed = old @totals.claimed.units + loss.items.sum(item => item.amount.units)

  claim if claimed > Int.max_value() {
    fails
  } else {
    succeeds and @totals.claimed.units == claimed
  }

  claim if fails { identical(self, old self) }
  claim identical((@rule, @policy), old (@rule, @policy))
  claim if succeeds { @payments == old @payments + [pay(@policy, @rule, loss)] }

  payment = pay(@policy, @rule, loss)
  @totals = @totals.plus(payment.totals)
  @payments.push(payment)
}
