// Short ways to write clauses and claims in tests. Lists are written as words, as in "wind hail".
import format
import ./amounts { Money }
import ./causation { Ruling }
import ./loss { Cause, Claim, Damage, Item, Loss }
import ./names { Id, Term, Terms }
import ./wording { Clause, Deductible, Effect, Exception, Exclusion, Limit }

pub fn terms(words: Str) -> List<Term> { words.words().map(word => Term(word)) }

pub fn grant(id: Id, perils: Str = "") -> Clause { clause(id, :grant, perils) }

pub fn exclusion(id: Id, perils: Str = "", anti_concurrent: Bool = false) -> Clause {
  clause(id, :exclusion(Exclusion { anti_concurrent }), perils)
}

pub fn exception(id: Id, to: Id, perils: Str = "", ensuing: Bool = false) -> Clause {
  clause(id, :exception(Exception { to, ensuing }), perils)
}

pub fn deductible(id: Id, amount: Money, perils: Str = "", waived_above: Money? = none) -> Clause {
  clause(id, :deductible(Deductible { amount, waived_above }), perils)
}

pub fn limit(id: Id, amount: Money, perils: Str = "", per_item: Bool = false) -> Clause {
  clause(id, :limit(Limit { amount, per_item }), perils)
}

// The clause, but only for a claim on which this fact is true.
pub fn needing(fact: Term, clause: Clause) -> Clause {
  Clause { ..clause, when: Map.of_pairs([(fact, true)]) }
}

fn clause(id: Id, effect: Effect, perils: Str) -> Clause {
  Clause { id, effect: format.Flat(effect), perils: Terms.of(terms(perils)) }
}

pub fn ids(words: Str) -> List<Id> { words.words().map(word => Id(word)) }

// Reads chains such as "wind>rain flood". Each word is both a cause's id and its peril.
pub fn causes(chains: Str) -> List<Cause> {
  var by_id = Map<Text, Cause>()
  for chain in chains.words() {
    perils = chain.split('>').list()
    for at, peril in perils {
      edit cause = by_id.get_or_insert(peril, Cause { id: peril, peril })
      if at > 0 { cause.caused_by.push(perils[at - 1]) }
    }
  }

  by_id.values()
}

pub fn floor(caused_by: Str, amount: Money = 100) -> Item {
  Item { id: "floor", property: ["dwelling"], amount, caused_by: ids(caused_by) }
}

pub fn loss_of(chains: Str, items: [Item]) -> Loss {
  Loss.of(Claim { id: "C1", causes: causes(chains), items })
}

pub fn damage_of(chains: Str, item: Item) -> Damage {
  loss_of(chains, [item]).damage(item, item.caused_by)
}

// Such as "competing_causes: wind G, flood X".
pub fn summary(ruling: Ruling) -> Text {
  grounds = ruling.grounds.map(ground => ([ground.cause] + ground.clauses).join(" "))
  "{ruling.reason.name}: {grounds.join(", ")}"
}
