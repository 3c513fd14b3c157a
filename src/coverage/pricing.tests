import random
import ./ledger { Ledger }
import ./worlds { endorsed_policy_of, random_clauses, random_deductibles_and_limits, random_losses }

fn random_policy(edit rng: random.Rng) -> Policy {
  clauses = random_clauses(edit rng) + random_deductibles_and_limits(edit rng)
  endorsed_policy_of(edit rng, clauses)
}

test "a pricing is the difference between two ledgers" (seed: u64, rule: Rule) {
  var rng = random.new(seed)
  var was = Ledger(random_policy(edit rng), rule), now = Ledger(random_policy(edit rng), rule)
  var pricing = Pricing(was.policy, now.policy, rule)
  for loss in random_losses(edit rng, 10) {
    was.add(loss)
    now.add(loss)
    pricing.add(loss)
  }

  expect pricing.old_totals == was.totals and pricing.new_totals == now.totals
  for at, before in was.payments {
    after = now.payments[at]
    is_same =
      (before.totals.paid, before.totals.at_stake) == (after.totals.paid, after.totals.at_stake)
    expect pricing.changes.filter(change => change.before.claim_id == before.claim_id)
      == if is_same { [] } else { [PaymentChange { before, after }] }
  }
}
