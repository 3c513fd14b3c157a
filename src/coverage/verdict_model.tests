// A slow model of verdicts, which lists every chain of causes. It uses the library's types, but
// calls none of its code. verdict_laws.tests and explanation_laws.tests compare the library with
// it.
import ./amounts { Amount }
import ./causation { Rule, Verdict }
import ./explanation { Ground }
import ./findings { Status }
import ./loss { Cause, Claim, Item }
import ./names { Id }
import ./wording { Clause }

// A share is modeled as a smaller item, with just one direct cause.
pub data Model { clauses: List<Clause>, filed: Claim, item: Item, share: Id? = none }

fn Model.cause(self, id: Id) -> Cause {
  @filed.causes.first_where(cause => cause.id == id) else panic("no such cause")
}

// Every chain from a first cause to this one.
fn Model.chains_to(self, id: Id) -> List<List<Id>> {
  earlier = @cause(id).caused_by
  if earlier.is_empty() { return [[id]] }
  earlier.flat_map(other => @chains_to(other)).map(chain => chain + [id])
}

fn Model.chains(self) -> List<List<Id>> { @item.caused_by.flat_map(id => @chains_to(id)) }

pub fn Model.causes(self) -> List<Id> { Set.of(@chains().flat_map(chain => chain)).keys() }

// What's left of each chain that passes through this cause, from that cause on.
fn Model.chains_from(self, id: Id) -> List<List<Id>> {
  @chains().filter_map(chain => copy chain[(try chain.find(id))..])
}

pub fn Model.applies(self, clause: Clause, id: Id) -> Bool {
  earlier = @chains_to(id).flat_map(chain => chain.filter(other => other != id))
  if clause.perils is some(perils) and not perils.has(@cause(id).peril) { return false }
  if clause.after is some(perils) and not earlier.any(other => perils.has(@cause(other).peril)) {
    return false
  }

  if clause.property is some(kinds) and not @item.property.any(kind => kinds.has(kind)) {
    return false
  }

  clause.when.all((fact, needed) => @filed.facts.get(fact) == some(some(needed)))
}

pub fn Model.stands(self, exclusion: Clause, id: Id) -> Bool {
  if exclusion.effect.value is not :exclusion(_) or not @applies(exclusion, id) { return false }
  var ensuing = List<Clause>()
  for clause in @clauses {
    if clause.effect.value is :exception(exception) and exception.to == exclusion.id {
      if @applies(clause, id) { return false }
      if exception.ensuing { ensuing.push(clause) }
    }
  }

  @chains_from(id).any(chain => chain[1..].all(later => {
    not ensuing.any(clause => @applies(clause, later)) or @is_excluded(later)
  }))
}

fn Model.is_excluded(self, id: Id) -> Bool { @clauses.any(clause => @stands(clause, id)) }

// The clause is an exclusion that applies to the cause, with no exception of that cause's own.
fn Model.objects(self, exclusion: Clause, id: Id) -> Bool {
  exclusion.effect.value is :exclusion(_)
    and @applies(exclusion, id)
    and not @clauses.any(clause => {
      clause.effect.value is :exception(exception)
        and exception.to == exclusion.id
        and @applies(clause, id)
    })
}

// The exclusion would stand against the cause, but for an exception that applies to a later one.
pub fn Model.sets_aside(self, exclusion: Clause, id: Id) -> Bool {
  @objects(exclusion, id) and not @is_excluded(id)
}

pub fn Model.is_covered(self, id: Id) -> Bool {
  not @is_excluded(id)
    and not @clauses.any(clause => @sets_aside(clause, id))
    and @clauses.any(clause => clause.effect.value is :grant and @applies(clause, id))
}

// Every chain to this cause, from the dominant one if there's one.
fn Model.ways_to(self, id: Id) -> List<List<Id>> {
  dominant = @item.dominant else return @chains_to(id)
  @chains_to(id).filter_map(chain => copy chain[(try chain.find(dominant))..])
}

// Every chain to the cause has passed one that the exclusion objects to, and has met no ensuing
// exception to it since.
fn Model.trails(self, exclusion: Clause, id: Id) -> Bool {
  ensuing = @clauses.filter(clause => {
    clause.effect.value is :exception(terms) and terms.ensuing and terms.to == exclusion.id
  })

  @ways_to(id).all(chain => {
    passed = chain.find_last_where(each => @objects(exclusion, each)) else return false
    not chain[passed..].any(later => ensuing.any(clause => @applies(clause, later)))
  })
}

fn Model.wins_chains(self, id: Id) -> Bool {
  @is_covered(id) and not @clauses.any(clause => @trails(clause, id))
}

// It would be covered, but a chain reaches it and sets it aside with an earlier cause.
pub fn Model.is_follower(self, id: Id, rule: Rule) -> Bool {
  rule is :proximate | :apportioned
    and @is_covered(id)
    and not @wins_chains(id)
    and @ways_to(id).any(chain => not chain.any(each => @wins_chains(each) or @is_excluded(each)))
}

pub fn Model.is_set_aside_by(self, exclusion: Clause, id: Id, rule: Rule) -> Bool {
  @sets_aside(exclusion, id) or (@trails(exclusion, id) and @is_follower(id, rule))
}

pub fn Model.status(self, id: Id, rule: Rule) -> Status {
  if @is_excluded(id) { return :excluded }
  if @clauses.any(clause => @is_set_aside_by(clause, id, rule)) { return :set_aside }
  if @is_covered(id) { :covered } else { :unaddressed }
}

fn Model.covers_chain(self, chain: [Id], wins: fn(Id) -> Bool) -> Bool {
  for id in chain {
    if wins(id) { return true }
    if @is_excluded(id) { return false }
  }

  false
}

pub fn Model.verdict(self, rule: Rule) -> Verdict { @verdict_where(rule, id => @wins_chains(id)) }

// The verdict, if `wins` says which causes win a chain that reaches them.
pub fn Model.verdict_where(self, rule: Rule, wins: fn(Id) -> Bool) -> Verdict {
  causes = @causes()
  for clause in @clauses {
    overrides = clause.effect.value is :exclusion(exclusion) and exclusion.anti_concurrent
    if overrides and causes.any(id => @stands(clause, id)) { return :excluded }
  }

  if rule == :anti_concurrent and causes.any(id => @is_excluded(id)) { return :excluded }
  if rule is :concurrent | :anti_concurrent {
    return if causes.any(id => @is_covered(id)) { :covered } else { :excluded }
  }

  chains = if @item.dominant is some(id) { @chains_from(id) } else { @chains() }
  covered = chains.count(chain => @covers_chain(chain, wins))
  if covered == 0 { :excluded } else if covered == chains.size { :covered } else { :disputed }
}

// Gives the household the benefit of every doubt.
pub fn Model.at_best(self) -> Model {
  @assuming(clause => clause.effect.value is not :exclusion(_))
}

// Gives the insurer the benefit of every doubt.
fn Model.at_worst(self) -> Model { @assuming(clause => clause.effect.value is :exclusion(_)) }

// The unknown facts are as these clauses need them. Any other clause that needs one doesn't apply.
fn Model.assuming(self, is_favored: fn(Clause) -> Bool) -> Model {
  var clauses = copy @clauses
  for edit clause in clauses {
    if not is_favored(clause) { continue }
    clause.when.retain((fact, _) => @filed.facts.get(fact) is some(some(_)))
  }

  Model { ..self, clauses }
}

// The verdict when some facts may be unknown. It's a dispute unless both sides' readings agree.
pub fn Model.verdict_despite_doubt(self, rule: Rule) -> Verdict {
  best = @at_best().verdict(rule)
  if best == @at_worst().verdict(rule) { best } else { :disputed }
}

// The clause applies on the recorded facts, or would if the unknown ones were as it needs.
pub fn Model.might_apply(self, take clause: Clause, id: Id) -> Bool {
  clause.when.retain((fact, _) => @filed.facts.get(fact) is some(some(_)))
  @applies(clause, id)
}

// What an item with no grant says of the causes that are set aside, in the order of their ids.
pub fn Model.lost_grants(self, rule: Rule) -> List<Ground> {
  weighed = if rule is :proximate | :apportioned and @item.dominant is some(id) {
    Set.of(@chains_from(id).flat_map(chain => chain)).keys()
  } else {
    @causes()
  }

  weighed.sorted().filter_map(id => {
    is_granted = @clauses.any(clause => clause.effect.value is :grant and @applies(clause, id))
    clauses = @clauses.filter(clause => @is_set_aside_by(clause, id, rule)).map(clause => clause.id)
    if not is_granted or clauses.is_empty() { return none }
    Ground { cause: id, status: :set_aside, clauses }
  })
}

// The clause is one that a ground could rightly cite for this cause.
pub fn Model.bears_on(self, clause: Clause, id: Id, rule: Rule) -> Bool {
  match clause.effect.value {
    :grant => @applies(clause, id) and @is_covered(id)
    :exclusion(_) => @stands(clause, id)
    :exception(exception) => {
      reach = if exception.ensuing { @chains_from(id).flat_map(chain => chain) } else { [id] }
      reach.any(later => @applies(clause, later)) and @clauses.any(to => {
        to.id == exception.to
          and ((@applies(to, id) and not @stands(to, id)) or @is_set_aside_by(to, id, rule))
      })
    }
    :deductible(_) | :limit(_) => false
  }
}

// Rounds every share down, and hands the odd cents to those that lost most, in order of their ids.
fn amount_of_share(item: Item, cause: Id) -> Amount {
  whole = item.shares.values().sum()
  exact = Map.of(item.shares.entry_list(), share => (share.key, item.amount.units * share.value))
  odd_cents = item.amount.units - exact.values().sum(scaled => scaled / whole)
  queue = exact.keys().sorted().sorted_by(id => -((exact.get(id) else 0) % whole))
  rounded_down = (exact.get(cause) else 0) / whole
  Amount.units(if queue[..odd_cents].has(cause) { rounded_down + 1 } else { rounded_down })
}

pub fn models_of_parts(clauses: [Clause], filed: Claim, rule: Rule) -> List<Model> {
  filed.items.flat_map(item => {
    if rule != :apportioned or item.shares.is_empty() { return [Model { clauses, filed, item }] }
    item.shares.keys().sorted().map(cause => {
      smaller = Item { ..item, caused_by: [cause], amount: amount_of_share(item, cause) }
      var model = Model { clauses, filed, item: smaller, share: cause }
      if item.dominant is some(id) and not model.causes().has(id) { model.item.dominant = none }
      model
    })
  })
}
