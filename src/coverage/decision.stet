// Decides a whole claim under one policy.
import ./amounts { Money }
import ./causation { Rule, Ruling, Verdict }
import ./doubt { rule_on_facts }
import ./loss { Item, Loss }
import ./names { Id }
import ./policy { Endorsement, Policy }
import ./totals { Totals }
import ./wording { Wording }

pub data Decision { claim_id: Id, parts: List<Part>, totals: Totals }

// A damaged item, or the share of it that's put down to one cause.
pub data Part { item: Id, share: Id?, amount: Money, ruling: Ruling }

pub fn Part.verdict(self) -> Verdict { @ruling.reason.verdict }

pub spec fn amount_with(verdict: Verdict, parts: [Part]) -> Int {
  parts.sum(part => if part.verdict() == verdict { part.amount.units } else { 0 })
}

pub fn decide(policy: Policy, rule: Rule, loss: Loss) -> Decision {
  // Every cent that's claimed is counted once, under the verdict of its part.
  claim if succeeds {
    result.totals.claimed.units == loss.items.sum(item => item.amount.units)
  }

  claim if succeeds {
    every verdict: Verdict {
      result.totals.amount(verdict).units == amount_with(verdict, result.parts)
    }
  }

  claim fails == (loss.items.sum(item => item.amount.units) > Int.max_value())
  claim if succeeds {
    every part in result.parts { part.ruling.cites_only(policy.clauses) }
  }

  var parts = List<Part>(), totals = Totals.new()
  for item in loss.items { parts.append(decide_item(policy, rule, loss, item)) }
  add_parts(edit totals, parts)
  Decision { claim_id: loss.id, parts, totals }
}

pub fn add_parts(edit totals: Totals, parts: [Part]) {
  spec claimed = old totals.claimed.units + parts.sum(part => part.amount.units)

  claim if claimed > Int.max_value() { fails } else { succeeds and totals.claimed.units == claimed }
  claim if succeeds {
    every verdict: Verdict {
      totals.amount(verdict).units
        == (old totals).amount(verdict).units + amount_with(verdict, parts)
    }
  }

  for part in parts { totals.add(part.verdict(), part.amount) }
}

fn decide_item(policy: Policy, rule: Rule, loss: Loss, item: Item) -> List<Part> {
  claim result.sum(part => part.amount.units) == item.amount.units
  claim every part in result { part.ruling.cites_only(policy.clauses) }

  if rule != :apportioned or item.shares.is_empty() {
    ruling = rule_on_facts(policy.clauses, loss.facts, loss.damage(item, item.caused_by), rule)
    return [Part { item: item.id, share: none, amount: item.amount, ruling }]
  }

  // These are sorted so that the order in which they're written can't move an odd cent.
  shares = item.shares.entry_list().sorted_by(share => share.key)
  amounts = item.amount.split_by_weights(shares.map(share => share.value))
    else panic("a loss's shares have been checked")
  var parts = List<Part>()
  for at, share in shares {
    ruling = rule_on_facts(policy.clauses, loss.facts, loss.damage(item, [share.key]), rule)
    parts.push(Part { item: item.id, share: share.key, amount: amounts[at], ruling })
  }

  parts
}

pub proof fn removed_clauses_never_decide(
  wording: Wording,
  endorsements: [Endorsement],
  rule: Rule,
  loss: Loss,
) {
  claim if Policy.assemble(wording, endorsements) returns policy
      and decide(policy, rule, loss) returns decision {
    every part in decision.parts {
      every id: Id {
        if part.ruling.cites(id) {
          every endorsement in endorsements { not endorsement.removes(id) }
        }
      }
    }
  }
}
