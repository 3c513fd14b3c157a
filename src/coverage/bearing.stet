// Which deductibles and limits bear on a part, as README.md defines it. None of this is built. The
// code in payables.stet claims to agree with it, so it mustn't borrow that code.
import ./decision { Part }
import ./findings { applies }
import ./loss { Damage, Facts }
import ./meaning { is_ruled_out }
import ./names { Id, Term }
import ./settlement { Bound, Payable }
import ./wording { Clause }

// The clause applies to a cause of the damage, or would but for facts that the claim leaves out.
pub spec fn bears_on(clause: Clause, facts: Facts, damage: Damage) -> Bool {
  not is_ruled_out(clause, facts) and any link in damage.links { applies(clause, damage, link) }
}

// The bound that the clause gives, if it's a deductible.
pub spec fn deductible_from(clause: Clause, facts: Facts) -> Bound? {
  :deductible(deductible) = clause.effect.value else return none
  Bound {
    clause: clause.id,
    amount: deductible.amount,
    waived_above: deductible.waived_above,
    unknown_facts: clause.when.keys().filter(fact => facts.get(fact) is not some(some(_))),
  }
}

// The bound that the clause gives for this item, if it's a limit.
pub spec fn limit_from(clause: Clause, item: Id, facts: Facts) -> Bound? {
  :limit(limit) = clause.effect.value else return none
  Bound {
    clause: clause.id,
    amount: limit.amount,
    item: if limit.per_item { item } else { none },
    unknown_facts: clause.when.keys().filter(fact => facts.get(fact) is not some(some(_))),
  }
}

// Each deductible and limit that bears on the part is there, and no other.
pub spec fn has_its_bounds(part: Payable, clauses: [Clause], facts: Facts, damage: Damage) -> Bool {
  (every clause in clauses {
    if bears_on(clause, facts, damage) {
      (if deductible_from(clause, facts) is some(bound) { part.deductibles.has(bound) })
        and if limit_from(clause, part.item, facts) is some(bound) { part.limits.has(bound) }
    }
  })
    and (every bound in part.deductibles {
      any clause in clauses {
        bears_on(clause, facts, damage) and deductible_from(clause, facts) == bound
      }
    })
    and every bound in part.limits {
      any clause in clauses {
        bears_on(clause, facts, damage) and limit_from(clause, part.item, facts) == bound
      }
    }
}

pub spec fn limit_on(clause: Clause, item: Id, facts: Facts, damage: Damage) -> Bound? {
  if bears_on(clause, facts, damage) { limit_from(clause, item, facts) } else { none }
}

// The part's limits are in the order of their clauses. No payment turns on that, but the proof
// about waivers does. It knows that the limits allow as much under two policies only because
// `allow` gets identical parts from both, and Sets are only identical if they're in the same order.
pub spec fn has_limits_in_order(
  part: Payable,
  clauses: [Clause],
  facts: Facts,
  damage: Damage,
) -> Bool {
  if clauses.all_distinct(clause => clause.id) {
    identical(
      part.limits.keys(),
      clauses.filter_map(clause => limit_on(clause, part.item, facts, damage)),
    )
  }
}

pub spec fn is_payable_for(
  found: Payable,
  part: Part,
  clauses: [Clause],
  facts: Facts,
  damage: Damage,
) -> Bool {
  found.item == part.item
    and found.share == part.share
    and found.amount == part.amount
    and has_its_bounds(found, clauses, facts, damage)
    and has_limits_in_order(found, clauses, facts, damage)
}
