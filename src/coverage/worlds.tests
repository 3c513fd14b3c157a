// Random wordings and claims, over so few terms that their clauses and causes often meet.
import random
import ./amounts { Amount }
import ./loss { Cause, Claim, Facts, Item }
import ./names { Id, Term, Terms }
import ./policy { Policy }
import ./samples { exception, exclusion, grant }
import ./wording { Clause, Wording }

const perils: List<Term> = ["wind", "flood", "fire"]
const property: List<Term> = ["dwelling", "contents"]
pub const fact_names: List<Term> = ["vacant", "heated"]

pub fn policy_of(clauses: [Clause]) -> Policy {
  Policy.assemble(Wording { name: "form", clauses }, [])
}

pub fn random_clauses(edit rng: random.Rng) -> List<Clause> {
  var clauses = List.filled_by(rng.below(4), n => grant("G{n}"))
  for n in 0..rng.below(4) {
    clauses.push(exclusion("X{n}", anti_concurrent: rng.below(4) == 0))
    for m in 0..rng.below(3) {
      clauses.push(exception("E{n}{m}", "X{n}", ensuing: rng.below(2) == 0))
    }
  }

  for edit clause in clauses {
    clause.perils = Terms.of(some_of(edit rng, perils))
    if rng.below(4) == 0 { clause.after = Terms.of(some_of(edit rng, perils)) }
    if rng.below(4) == 0 { clause.property = Terms.of(some_of(edit rng, property)) }
    for fact in fact_names {
      if rng.below(5) == 0 { clause.when[fact] = rng.below(2) == 0 }
    }
  }

  clauses
}

// Every fact is recorded.
pub fn random_claim(edit rng: random.Rng, id: Id = "C1") -> Claim {
  var causes = List<Cause>(), cause_ids = List<Id>()
  for n in 0..=rng.below(5) {
    peril = perils[rng.below(perils.size)]
    causes.push(Cause { id: "c{n}", peril, caused_by: some_of(edit rng, cause_ids) })
    cause_ids.push("c{n}")
  }

  items = List.filled_by(1 + rng.below(3), n => random_item(edit rng, "i{n}", cause_ids))
  var facts: Facts = Map()
  for fact in fact_names { facts[fact] = rng.below(2) == 0 }
  Claim { id, causes, items, facts }
}

fn random_item(edit rng: random.Rng, id: Id, cause_ids: [Id]) -> Item {
  var caused_by = some_of(edit rng, cause_ids)
  if caused_by.is_empty() or rng.below(2) == 0 { caused_by = cause_ids.last_items(1) }
  var item = Item {
    id,
    property: [property[rng.below(property.size)]],
    amount: Amount.units(rng.below(1000)),
    caused_by,
  }

  if rng.below(4) == 0 { item.dominant = caused_by[rng.below(caused_by.size)] }
  if rng.below(2) == 0 {
    for cause in caused_by { item.shares[cause] = 1 + rng.below(3) }
  }

  item
}

fn some_of<T: Copy + Owned>(edit rng: random.Rng, choices: [T]) -> List<T> {
  choices.filter(_ => rng.below(5) < 2)
}
