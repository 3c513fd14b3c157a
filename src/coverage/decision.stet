// Decides a whole claim under one policy.
import ./amounts { Money }
import ./causation { Rule, Ruling, Verdict }
import ./doubt { rule_on_facts }
import ./loss { Loss }
import ./names { Id }
import ./policy { Endorsement, Policy }
import ./portions { Portion, divide }
import ./totals { Totals }
import ./wording { Wording }

pub data Decision { claim_id: Id, parts: List<Part>, totals: Totals }

// A damaged item, or the share of it that's put down to one cause.
pub data Part { item: Id, share: Id?, amount: Money, ruling: Ruling }

pub fn Part.verdict(self) -> Verdict { @ruling.reason.verdict }

pub spec fn amount_with(verdict: Verdict, parts: [Part]) -> Int {
  parts.sum(part => if part.verdict() == verdict { part.amount.units } else { 0 })
}

// There's a part for each portion, in the same order.
pub spec fn are_parts_for(parts: [Part], portions: [Portion], loss: Loss) -> Bool {
  parts.size == portions.size and every at, portion in portions {
    loss.items.get(portion.item) is some(item)
      and parts[at].item == item.id
      and parts[at].share == portion.share
      and parts[at].amount == portion.amount
  }
}

pub fn decide(policy: Policy, rule: Rule, loss: Loss) -> Decision {
  claim if succeeds {
    result.claim_id == loss.id and are_parts_for(result.parts, divide(loss, rule), loss)
  }

  // Every cent that's claimed is counted once, under the verdict of its part.
  claim if succeeds {
    result.totals.claimed.units == loss.items.sum(item => item.amount.units)
  }

  claim if succeeds {
    every verdict: Verdict {
      result.totals.amount(verdict).units == amount_with(verdict, result.parts)
    }
  }

  claim fails == (loss.items.sum(item => item.amount.units) > Int.max_value())
  claim if succeeds {
    every part in result.parts { part.ruling.cites_only(policy.clauses) }
  }

  parts = divide(loss, rule).map(portion => decide_portion(policy, rule, loss, portion))
  var totals = Totals.new()
  add_parts(edit totals, parts)
  Decision { claim_id: loss.id, parts, totals }
}

pub fn add_parts(edit totals: Totals, parts: [Part]) {
  spec claimed = old totals.claimed.units + parts.sum(part => part.amount.units)

  claim if claimed > Int.max_value() { fails } else { succeeds and totals.claimed.units == claimed }
  claim if succeeds {
    every verdict: Verdict {
      totals.amount(verdict).units
        == (old totals).amount(verdict).units + amount_with(verdict, parts)
    }
  }

  for part in parts { totals.add(part.verdict(), part.amount) }
}

fn decide_portion(policy: Policy, rule: Rule, loss: Loss, portion: Portion) -> Part {
  Part {
    item: loss.items[portion.item].id,
    share: portion.share,
    amount: portion.amount,
    ruling: rule_on_facts(policy.clauses, loss.facts, portion.damage(loss), rule),
  }
}

pub proof fn removed_clauses_never_decide(
  wording: Wording,
  endorsements: [Endorsement],
  rule: Rule,
  loss: Loss,
) {
  claim if Policy.assemble(wording, endorsements) returns policy
      and decide(policy, rule, loss) returns decision {
    every part in decision.parts {
      every id: Id {
        if part.ruling.cites(id) {
          every endorsement in endorsements { not endorsement.removes(id) }
        }
      }
    }
  }
}
