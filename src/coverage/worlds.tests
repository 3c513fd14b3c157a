// Random wordings and claims, over so few terms that their clauses and causes often meet.
import random
import ./amounts { Amount }
import ./causation { Rule }
import ./decision { Part, decide }
import ./loss { Cause, Claim, Facts, Item, Loss }
import ./names { Id, Term, Terms }
import ./policy { Amendment, Endorsement, Policy }
import ./samples { deductible, exception, exclusion, grant, ids, limit }
import ./wording { Clause, Wording }

const perils: List<Term> = ["wind", "flood", "fire"]
const property: List<Term> = ["dwelling", "contents"]
pub const fact_names: List<Term> = ["vacant", "heated"]
const worlds_per_seed = 20

pub fn policy_of(clauses: [Clause]) -> Policy {
  Policy.assemble(Wording { name: "form", clauses }, [])
}

pub fn parts_of(clauses: [Clause], filed: Claim, rule: Rule) -> List<Part> {
  decide(policy_of(clauses), rule, Loss.of(filed)).parts
}

pub fn in_random_worlds<E>(seed: u64, check: fn(List<Clause>, Claim, edit random.Rng) fails E) {
  var rng = random.new(seed)
  for _ in 0..worlds_per_seed {
    clauses = random_clauses(edit rng)
    filed = random_claim(edit rng)
    check(clauses, filed, edit rng)
  }
}

// Goes on to worlds in which causes are often set aside.
pub fn in_ensuing_worlds<E>(seed: u64, check: fn(List<Clause>, Claim, edit random.Rng) fails E) {
  in_random_worlds(seed, check)
  var rng = random.new(seed)
  for _ in 0..worlds_per_seed {
    (clauses, filed) = random_ensuing_world(edit rng)
    check(clauses, filed, edit rng)
  }
}

// Half of the wordings have an open grant, so that more parts compete for the limits.
pub fn in_priced_worlds<E>(seed: u64, check: fn(List<Clause>, Claim, edit random.Rng) fails E) {
  in_random_worlds(seed, (clauses, filed, edit rng) => {
    var priced = clauses + random_deductibles_and_limits(edit rng)
    if rng.below(2) == 0 { priced.push(grant("open")) }
    vague = with_facts_forgotten(edit rng, filed)
    check(priced, vague, edit rng)
  })

  // Here every part is covered, and they're often under different deductibles and limits.
  var rng = random.new(seed)
  for _ in 0..worlds_per_seed {
    priced = [grant("open")] + random_deductibles_and_limits(edit rng)
    scattered = with_facts_forgotten(edit rng, random_scattered_claim(edit rng))
    check(priced, scattered, edit rng)
  }
}

// A policy that comes to these clauses by way of endorsements, which add some, replace the drafts
// of others, and remove clauses that would otherwise decide claims.
pub fn endorsed_policy_of(edit rng: random.Rng, clauses: [Clause]) -> Policy {
  var first_clauses = List<Clause>(), additions = List<Amendment>(), revisions = List<Amendment>()
  for clause in clauses {
    match rng.below(4) {
      0 => additions.push(:add(clause))
      1 => {
        first_clauses.push(random_draft(edit rng, clause.id))
        revisions.push(:replace(clause))
      }
      else => first_clauses.push(clause)
    }
  }

  var amendments = additions + revisions
  rng.shuffle(edit amendments)
  for id in some_of(edit rng, ids("R0 R1 R2")) {
    first_clauses.push(random_draft(edit rng, id))
    at = rng.below(amendments.size + 1)
    amendments.insert(at, :remove(id))

    // An exception that came after the removal would be refused.
    if rng.below(2) == 0 {
      amendments.insert(rng.below(at + 1), :add(exception("{id}E", id)))
    }
  }

  split = rng.below(amendments.size + 1)
  Policy.assemble(Wording { name: "form", clauses: first_clauses }, [
    Endorsement { name: "e1", amendments: amendments[..split] },
    Endorsement { name: "e2", amendments: amendments[split..] },
  ])
}

fn random_draft(edit rng: random.Rng, id: Id) -> Clause {
  with_random_conditions(edit rng, if rng.below(2) == 0 { grant(id) } else { exclusion(id) })
}

pub fn random_clauses(edit rng: random.Rng) -> List<Clause> {
  var clauses = List.filled_by(rng.below(4), n => grant("G{n}"))
  for n in 0..rng.below(4) {
    clauses.push(exclusion("X{n}", anti_concurrent: rng.below(4) == 0))
    for m in 0..rng.below(3) {
      clauses.push(exception("E{n}{m}", "X{n}", ensuing: rng.below(2) == 0))
    }
  }

  clauses.map(clause => with_random_conditions(edit rng, clause))
}

// The amounts are round, so that they often tie.
pub fn random_deductibles_and_limits(edit rng: random.Rng) -> List<Clause> {
  var clauses = List.filled_by(
    rng.below(4),
    n => deductible(
      "D{n}",
      Amount.units(rng.below(4) * 100),
      waived_above: if rng.below(2) == 0 { none } else { Amount.units(rng.below(15) * 100) },
    ),
  )
  for n in 0..rng.below(6) {
    clauses.push(limit("L{n}", Amount.units(rng.below(10) * 100), per_item: rng.below(3) == 0))
  }

  rng.shuffle(edit clauses)
  clauses.map(clause => with_random_conditions(edit rng, clause))
}

fn with_random_conditions(edit rng: random.Rng, take clause: Clause) -> Clause {
  clause.perils = Terms.of(some_of(edit rng, perils))
  if rng.below(4) == 0 { clause.after = Terms.of(some_of(edit rng, perils)) }
  if rng.below(4) == 0 { clause.property = Terms.of(some_of(edit rng, property)) }
  for fact in fact_names {
    if rng.below(5) == 0 { clause.when[fact] = rng.below(2) == 0 }
  }

  clause
}

// Every fact is recorded.
pub fn random_claim(edit rng: random.Rng, id: Id = "C1") -> Claim {
  var causes = List<Cause>(), cause_ids = List<Id>()
  for n in 0..=rng.below(5) {
    peril = one_of(edit rng, perils)
    caused_by = some_of(edit rng, cause_ids)
    causes.push(Cause { id: "c{n}", peril, caused_by: with_a_rare_repeat(edit rng, caused_by) })
    cause_ids.push("c{n}")
  }

  items = List.filled_by(1 + rng.below(3), n => random_item(edit rng, "i{n}", causes))
  var facts: Facts = Map()
  for fact in fact_names { facts[fact] = rng.below(2) == 0 }
  Claim { id, causes, items, facts }
}

// No cause leads to another, and each item has one or two, so the items have little in common.
pub fn random_scattered_claim(edit rng: random.Rng) -> Claim {
  causes = perils.map(peril => Cause { id: peril, peril })
  var items =
    List.filled_by(2 + rng.below(4), n => random_item(edit rng, "i{n}", [one_of(edit rng, causes)]))
  for edit item in items {
    if item.shares.is_empty() and rng.below(2) == 0 {
      item.caused_by.push(one_of(edit rng, perils))
    }
  }

  Claim { ..random_claim(edit rng), causes, items }
}

// Long chains that often fork and join, which begin with excluded causes and end with ones that
// have ensuing exceptions. Every fact is recorded.
pub fn random_ensuing_world(edit rng: random.Rng) -> (List<Clause>, Claim) {
  early: List<Term> = ["quake", "quake", "flood"]
  late: List<Term> = ["fire", "fire", "blast"]
  all_perils: List<Term> = ["quake", "flood", "collapse", "wind", "rain", "fire", "blast"]
  var clauses = [
    Clause { ..grant("G0"), perils: Terms.of(some_of(edit rng, all_perils)) },
    grant("G1", one_of(edit rng, ["collapse", "collapse wind", "quake", "fire blast"].map(Text))),
    exclusion("X0", one_of(edit rng, ["quake", "quake flood"].map(Text)), rng.below(4) == 0),
    exception("E00", "X0", "fire blast", ensuing: true),
    exclusion("X1", one_of(edit rng, ["flood", "quake flood", "rain"].map(Text))),
    exception("E10", "X1", one_of(edit rng, ["fire", "fire blast"].map(Text)), ensuing: true),
  ]
    + some_of(edit rng, [
      exclusion("X2", "rain"),
      exception("E01", "X0", "wind", ensuing: true),
      Clause { ..exception("E02", "X0"), after: Terms.of([one_of(edit rng, all_perils)]) },
      exception("E11", "X1", "flood"),
    ])
  for edit clause in clauses {
    if rng.below(8) == 0 {
      clause.when[one_of(edit rng, fact_names)] = rng.below(2) == 0
    }
  }

  count = 3 + rng.below(4)
  var causes = List<Cause>()
  for n in 0..count {
    is_first = n == 0 or (n < count - 1 and rng.below(5) == 0)
    choices = if is_first {
      early
    } else if n == count - 1 {
      late
    } else {
      all_perils + ["collapse", "collapse"]
    }

    var caused_by = List<Id>()
    if not is_first {
      caused_by = causes.map(cause => cause.id).filter(id => id == "c{n - 1}" or rng.below(4) == 0)
    }

    causes.push(Cause { id: "c{n}", peril: one_of(edit rng, choices), caused_by })
  }

  items = List.filled_by(3, n => random_item(edit rng, "i{n}", causes))
  (clauses, Claim { ..random_claim(edit rng), causes, items })
}

// An unknown fact may be null, or left out.
pub fn with_facts_forgotten(edit rng: random.Rng, take filed: Claim) -> Claim {
  for fact in fact_names {
    match rng.below(3) {
      0 => filed.facts[fact] = none
      1 => _ = filed.facts.swap_remove(fact)
      else => {}
    }
  }

  filed
}

// Some of their facts are unknown.
pub fn random_losses(edit rng: random.Rng, count: Size) -> List<Loss> {
  List.filled_by(
    count,
    n => Loss.of(with_facts_forgotten(edit rng, random_claim(edit rng, "C{n}"))),
  )
}

fn random_item(edit rng: random.Rng, id: Id, causes: [Cause]) -> Item {
  cause_ids = causes.map(cause => cause.id)
  var caused_by = some_of(edit rng, cause_ids)
  if caused_by.is_empty() or rng.below(2) == 0 { caused_by = cause_ids.last_items(1) }
  var item = Item {
    id,
    property: if rng.below(4) == 0 { property } else { [one_of(edit rng, property)] },
    amount: Amount.units(rng.below(1000)),
    caused_by: with_a_rare_repeat(edit rng, caused_by),
  }

  if rng.below(3) == 0 { item.dominant = cause_behind(edit rng, caused_by, causes) }
  if rng.below(2) == 0 {
    for cause in caused_by { item.shares[cause] = rng.below(4) }

    // Shares that are all 0 would be refused.
    if item.shares.values().sum() == 0 { item.shares[one_of(edit rng, caused_by)] = 1 }
  }

  item
}

// One of these causes, or one that led to them.
fn cause_behind(edit rng: random.Rng, ids: [Id], causes: [Cause]) -> Id {
  id = one_of(edit rng, ids)
  cause = causes.first_where(each => each.id == id) else panic("no such cause")
  if cause.caused_by.is_empty() or rng.below(3) == 0 { return id }
  cause_behind(edit rng, cause.caused_by, causes)
}

fn with_a_rare_repeat(edit rng: random.Rng, ids: [Id]) -> List<Id> {
  ids + ids.filter(_ => rng.below(20) == 0)
}

fn one_of<T: Copy + Owned>(edit rng: random.Rng, choices: [T]) -> T {
  choices[rng.below(choices.size)]
}

fn some_of<T: Copy + Owned>(edit rng: random.Rng, choices: [T]) -> List<T> {
  choices.filter(_ => rng.below(5) < 2)
}

test "the claims have every shape of item" {
  var rng = random.new(1)
  items = List.filled_by(100, _ => random_claim(edit rng)).flat_map(filed => filed.items)
  expect items.any(item => item.property.size == 2)
  expect items.any(item => item.shares.values().has(0))
  expect items.any(item => item.dominant is some(id) and item.caused_by.has(id))
  expect items.any(item => item.dominant is some(id) and not item.caused_by.has(id))
  expect items.any(item => Set.of(item.caused_by).size < item.caused_by.size)
}
