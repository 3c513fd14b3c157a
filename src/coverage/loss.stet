// A household's claim: linked causes, and the items that they damaged.
import graph
import json { Json }
import ./amounts { Money }
import ./names { Id, Term, Terms }
import ./tracing { is_behind, is_right_link, is_traced, stands_for }

part proofs/loss

pub data Claim { id: Id, causes: List<Cause>, items: List<Item>, facts: Facts = Map() }

// Circumstances, such as whether the home was vacant. One that's none or left out is unknown.
pub type Facts = Map<Term, Bool?>

pub data Cause { id: Id, peril: Term, caused_by: List<Id> = [] }

pub data Item {
  id: Id,
  property: Terms,  // every kind that it belongs to, such as contents and jewelry
  amount: Money,
  caused_by: List<Id>,  // the causes that damaged it directly
  dominant: Id? = none,  // the cause that an adjuster or a court found to be the main one
  shares: Map<Id, Weight> = Map(),  // how much of the damage each direct cause did, if that's known
}

pub type Weight = Int where it >= 0

pub Claim is Json

pub type ClaimError =
  | repeated_cause(Id)
  | repeated_item(Id)
  | unknown_cause(Id)
  | circular_cause(Id)
  | no_cause(item: Id)
  | unrelated_dominant(item: Id)
  | unfit_shares(item: Id)

pub ClaimError is Shown {
  fn text(self) -> Text {
    match self {
      :repeated_cause(id) => "two causes have the id {id}"
      :repeated_item(id) => "two items have the id {id}"
      :unknown_cause(id) => "no cause has the id {id}"
      :circular_cause(id) => "cause {id} leads back to itself"
      :no_cause(item) => "item {item} has no cause"
      :unrelated_dominant(item) => "item {item} has a dominant cause that didn't lead to it"
      :unfit_shares(item) => "item {item} has shares that are all 0, or don't match its caused_by"
    }
  }
}

// A claim whose links have been checked.
pub type Loss {
  pub readonly id: Id,
  pub readonly causes: List<Cause>,  // each comes after those that led to it
  pub readonly items: List<Item>,
  pub readonly facts: Facts,
  positions: Map<Id, Int>,  // where each cause is in `causes`
}
  claim are_positions(@positions, @causes)

spec fn are_positions(positions: Map<Id, Int>, causes: [Cause]) -> Bool {
  (every at, cause in causes { positions.get(cause.id) == at })
    and every id, at in positions { 0 <= at < causes.size and causes[at].id == id }
}

// What a policy is tested against: some property, and just the causes that led to its damage.
pub data Damage {
  property: Terms,
  links: List<Link>,  // each comes after those that led to it
}

// One cause, in its place in the chains that end at the damage.
pub data Link {
  cause: Id,
  peril: Term,
  earlier_perils: List<Term>,
  caused_by: List<Int>,  // positions in the damage's links
  is_direct: Bool,
  is_dominant: Bool,
}

pub spec fn are_same_causes(one: [Cause], other: [Cause]) -> Bool {
  one.size == other.size
    and (every cause in one { other.has(cause) })
    and every cause in other { one.has(cause) }
}

pub fn Loss.of(filed: Claim) -> Loss {
  claim if succeeds { result.items == filed.items }
  claim if succeeds {
    result.id == filed.id and identical(result.facts, filed.facts)
  }

  claim if succeeds { are_same_causes(result.causes, filed.causes) }

  causes = in_causal_order(filed.causes)
  loss = Loss {
    id: filed.id,
    causes,
    items: filed.items,
    facts: filed.facts,
    positions: positions_of(causes),
  }

  var item_ids = Set<Id>()
  for item in loss.items {
    if item_ids.has(item.id) { fail ClaimError.repeated_item(item.id) }
    item_ids.add(item.id)
    loss.check_item(item)
  }

  loss
}

// Traces the damage that some of an item's direct causes did to it, back to where it began.
pub fn Loss.damage(self, item: Item, direct_causes: [Id]) -> Damage {
  claim is_traced(@causes, result, item, direct_causes)

  direct = Set.of(direct_causes)
  history = @history(direct_causes)
  var links = List<Link>()
  for at, position in history {
    invariant links.size == at
    invariant every done in 0..at { stands_for(@causes[history[done]], links, done) }

    cause = @causes[position]
    caused_by = cause.caused_by.map(id => history.partition_point(other => other < @position(id)))
    links.push(Link {
      cause: cause.id,
      peril: cause.peril,
      earlier_perils: perils_up_to(links, caused_by),
      caused_by,
      is_direct: direct.has(cause.id),
      is_dominant: item.dominant == cause.id,
    })

    prove stands_for(cause, links, at)
    prove every done in 0..at { is_right_link(@causes, links, done, item, direct_causes) }
  }

  Damage { property: item.property, links }
}

// The perils of these links and of all that led to them, each once.
fn perils_up_to(links: [Link], ends: [Int]) -> List<Term> {
  claim every at in ends { 0 <= at < links.size }
  claim every peril: Term { result.has(peril) == is_behind(peril, links, ends) }

  var perils = Set<Term>()
  for done, at in ends {
    invariant every peril: Term { perils.has(peril) == is_behind(peril, links, ends[..done]) }

    perils.extend(links[at].earlier_perils)
    perils.add(links[at].peril)
  }

  perils.keys()
}

// The positions of these causes and of all that led to them, in rising order.
fn Loss.history(self, ids: [Id]) -> List<Int> {
  claim every at, position in result {
    0 <= position < @causes.size and every earlier in 0..at { result[earlier] < position }
  }

  claim every id in ids {
    any found in result { @causes[found].id == id }
  }

  claim every position in result {
    every id in @causes[position].caused_by {
      any found in result { @causes[found].id == id }
    }
  }

  claim every position in result {
    ids.has(@causes[position].id)
      or any later in result { @causes[later].caused_by.has(@causes[position].id) }
  }

  var found = Set<Int>(), waiting = ids.map(id => @position(id))
  while waiting.pop() is some(position) {
    invariant every at in waiting { 0 <= at < @causes.size and @is_wanted(at, ids, found) }
    invariant every at in found { 0 <= at < @causes.size and @is_wanted(at, ids, found) }
    invariant every id in ids { @is_found_or_waiting(id, found, waiting) }
    invariant every at in found {
      every id in @causes[at].caused_by { @is_found_or_waiting(id, found, waiting) }
    }

    if found.has(position) { continue }
    found.add(position)
    spec already_waiting = waiting
    for at, id in @causes[position].caused_by {
      invariant already_waiting.is_prefix_of(waiting)
      invariant every done in @causes[position].caused_by[..at] {
        @is_found_or_waiting(done, found, waiting)
      }

      waiting.push(@position(id))
    }
  }

  found.keys().sorted()
}

fn Loss.position(self, id: Id) -> Int {
  @positions.get(id) else panic("the cause isn't from this loss")
}

fn Loss.check_item(self, item: Item) {
  if item.caused_by.is_empty() { fail ClaimError.no_cause(item.id) }
  _ = look_up(item.caused_by, @positions)
  if item.dominant is some(id) and not @history(item.caused_by).any(at => @causes[at].id == id) {
    fail ClaimError.unrelated_dominant(item.id)
  }

  if not item.shares.is_empty() and not item.shares_fit() { fail ClaimError.unfit_shares(item.id) }
}

fn Item.shares_fit(self) -> Bool {
  Set.of(@shares.keys()) == Set.of(@caused_by) and @shares.any((_, weight) => weight > 0)
}

fn in_causal_order(causes: [Cause]) -> List<Cause> {
  claim if succeeds { are_same_causes(result, causes) }

  positions = positions_of(causes)
  links = graph.Graph.of_lists(causes.map(cause => look_up(cause.caused_by, positions)))
  order = links.reverse_toposort() catch cycle {
    fail ClaimError.circular_cause(causes[cycle.nodes[0]].id)
  }

  order.map(at => causes[at])
}

fn positions_of(causes: [Cause]) -> Map<Id, Int> {
  claim if succeeds { are_positions(result, causes) }

  var positions = Map<Id, Int>()
  for at, cause in causes {
    if positions.has(cause.id) { fail ClaimError.repeated_cause(cause.id) }
    positions[cause.id] = at
  }

  positions
}

fn look_up(ids: [Id], positions: Map<Id, Int>) -> List<Int> {
  ids.map(id => positions.get(id) else fail ClaimError.unknown_cause(id))
}
