// A slow model of payments, which hands out a limit a cent at a time. Its verdicts come from
// verdict_model.tests, so it calls none of the library's code either. payment_laws.tests uses it.
import ./causation { Rule, Verdict }
import ./loss { Claim, Item }
import ./names { Id, Term }
import ./verdict_model { Model, models_of_parts }
import ./wording { Clause }

// For deductibles and limits, a dominant cause that's direct may be all that damaged the item.
fn Model.as_paid(self, rule: Rule) -> Model {
  dominant = @item.dominant else return self
  if rule is :concurrent | :anti_concurrent or not @item.caused_by.has(dominant) { return self }
  Model { ..self, item: Item { ..@item, caused_by: [dominant] } }
}

pub fn is_under(clause: Clause, part: Model) -> Bool {
  part.causes().any(id => part.might_apply(clause, id))
}

pub fn unknown_to(clause: Clause, filed: Claim) -> List<Term> {
  clause.when.keys().filter(fact => filed.facts.get(fact) is not some(some(_)))
}

// A limit, or one item's copy of it, and the positions of the parts that it caps.
pub data Cap { id: Id, cents: Int, parts: List<Int> }

pub fn Cap.room(self, cents: [Int]) -> Int { @cents - @parts.sum(at => cents[at]) }

pub fn positions_under(clause: Clause, parts: [Model]) -> List<Int> {
  List.filled_by(parts.size, at => at).filter(at => is_under(clause, parts[at]))
}

pub fn caps_on(parts: [Model], clauses: [Clause]) -> List<Cap> {
  clauses.flat_map(clause => {
    :limit(terms) = clause.effect.value else return List<Cap>()
    whole = Cap { id: clause.id, cents: terms.amount.units, parts: positions_under(clause, parts) }
    if not terms.per_item { return [whole] }
    Set.of(parts.map(part => part.item.id))
      .map(id => Cap { ..whole, parts: whole.parts.filter(at => parts[at].item.id == id) })
  })
}

pub data Sheet {
  covered: Int,
  deductible: Int,
  paid: Int,
  deducted_by: Id?,
  waived: List<Id>,
  limited_by: List<Id>,
}

// What the limits allow each part. It's handed out a cent at a time.
fn cents_allowed(parts: [Model], clauses: [Clause]) -> List<Int> {
  cents = parts.map(part => part.item.amount.units)
  caps = caps_on(parts, clauses)
  exceeded = caps.filter(cap => cap.room(cents) < 0)
  queue = List
    .filled_by(parts.size, at => at)
    .sorted_by(at => "{parts[at].share else ""}")
    .sorted_by(at => parts[at].item.id)
    .sorted_by(at => exceeded.count(cap => cap.parts.has(at)))
  var allowed = List.filled(parts.size, 0)
  for at in queue {
    while allowed[at] < cents[at]
        and caps.all(cap => not cap.parts.has(at) or cap.room(allowed) > 0) {
      allowed[at] += 1
    }
  }

  allowed
}

// Follows the steps in README.md.
pub fn sheet_for(parts: [Model], clauses: [Clause]) -> Sheet {
  cents = parts.map(part => part.item.amount.units)
  allowed = cents_allowed(parts, clauses)
  var paid = allowed.sum(), deductible = 0, deducted_by: Id? = none, waived = List<Id>()
  for clause in clauses.sorted_by(clause => clause.id) {
    :deductible(terms) = clause.effect.value else continue
    loss = positions_under(clause, parts).sum(at => cents[at])
    if terms.waived_above is some(threshold) and loss > threshold.units {
      waived.push(clause.id)
      continue
    }

    taken = min(terms.amount.units, loss)
    others = parts.filter(part => not is_under(clause, part))
    left = min(allowed.sum(), loss - taken + cents_allowed(others, clauses).sum())
    if left < paid or (left == paid and taken > deductible) {
      paid = left
      deductible = taken
      deducted_by = if taken > 0 { clause.id } else { none }
    }
  }

  spent = caps_on(parts, clauses).filter(cap => {
    cap.room(cents) < 0 and cap.room(allowed) == 0 and paid + deductible < cents.sum()
  })

  limited_by = Set.of(spent.map(cap => cap.id)).keys().sorted()
  Sheet { covered: cents.sum(), deductible, paid, deducted_by, waived, limited_by }
}

// The parts that have one of these verdicts, as deductibles and limits see them.
pub fn models_with(
  verdicts: [Verdict],
  clauses: [Clause],
  filed: Claim,
  rule: Rule,
) -> List<Model> {
  models_of_parts(clauses, filed, rule)
    .filter(model => verdicts.has(model.verdict_despite_doubt(rule)))
    .map(model => model.as_paid(rule))
}
