// Works out the payments on many claims under one policy.
import ./causation { Rule }
import ./loss { Loss }
import ./payment { Payment, pay }
import ./payout { Payout }
import ./policy { Policy }

pub type Ledger {
  pub readonly rule: Rule,
  pub readonly policy: Policy,
  pub readonly payments: List<Payment> = [],
  pub readonly totals: Payout = Payout.new(),
}

pub fn Ledger.new(take policy: Policy, rule: Rule) -> Ledger { Ledger { rule, policy } }

pub fn Ledger.add(edit self, loss: Loss) {
  payment = pay(@policy, @rule, loss)
  @totals = @totals.plus(payment.totals)
  @payments.push(payment)
}
