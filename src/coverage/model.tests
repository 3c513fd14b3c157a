// Checks decisions and payments against a slow model, which lists every chain of causes and calls
// none of the library's code, and against laws that should hold between one decision and another.
import format
import random
import ./amounts { Amount }
import ./causation { Rule, Ruling, Verdict }
import ./decision { Part, decide }
import ./explanation { Ground }
import ./findings { Status }
import ./loss { Cause, Claim, Item, Loss }
import ./names { Id, Term, Terms }
import ./payment { Payment, pay }
import ./payout { Figure }
import ./samples { deductible, exception, exclusion, grant, limit }
import ./wording { Clause, Deductible }
import ./worlds {
  endorsed_policy_of, fact_names, policy_of, random_claim, random_clauses,
  random_deductibles_and_limits, random_ensuing_world, random_scattered_claim, with_facts_forgotten,
}

const worlds_per_seed = 20

// A share is modeled as a smaller item, with just one direct cause.
data Model { clauses: List<Clause>, filed: Claim, item: Item, share: Id? = none }

fn Model.cause(self, id: Id) -> Cause {
  @filed.causes.first_where(cause => cause.id == id) else panic("no such cause")
}

// Every chain from a first cause to this one.
fn Model.chains_to(self, id: Id) -> List<List<Id>> {
  earlier = @cause(id).caused_by
  if earlier.is_empty() { return [[id]] }
  earlier.flat_map(other => @chains_to(other)).map(chain => chain + [id])
}

fn Model.chains(self) -> List<List<Id>> { @item.caused_by.flat_map(id => @chains_to(id)) }

fn Model.causes(self) -> List<Id> { Set.of(@chains().flat_map(chain => chain)).keys() }

// What's left of each chain that passes through this cause, from that cause on.
fn Model.chains_from(self, id: Id) -> List<List<Id>> {
  @chains().filter_map(chain => copy chain[(try chain.find(id))..])
}

fn Model.applies(self, clause: Clause, id: Id) -> Bool {
  earlier = @chains_to(id).flat_map(chain => chain.filter(other => other != id))
  if clause.perils is some(perils) and not perils.has(@cause(id).peril) { return false }
  if clause.after is some(perils) and not earlier.any(other => perils.has(@cause(other).peril)) {
    return false
  }

  if clause.property is some(kinds) and not @item.property.any(kind => kinds.has(kind)) {
    return false
  }

  clause.when.all((fact, needed) => @filed.facts.get(fact) == some(some(needed)))
}

fn Model.stands(self, exclusion: Clause, id: Id) -> Bool {
  if exclusion.effect.value is not :exclusion(_) or not @applies(exclusion, id) { return false }
  var ensuing = List<Clause>()
  for clause in @clauses {
    if clause.effect.value is :exception(exception) and exception.to == exclusion.id {
      if @applies(clause, id) { return false }
      if exception.ensuing { ensuing.push(clause) }
    }
  }

  @chains_from(id).any(chain => chain[1..].all(later => {
    not ensuing.any(clause => @applies(clause, later)) or @is_excluded(later)
  }))
}

fn Model.is_excluded(self, id: Id) -> Bool { @clauses.any(clause => @stands(clause, id)) }

// The clause is an exclusion that applies to the cause, with no exception of that cause's own.
fn Model.objects(self, exclusion: Clause, id: Id) -> Bool {
  exclusion.effect.value is :exclusion(_)
    and @applies(exclusion, id)
    and not @clauses.any(clause => {
      clause.effect.value is :exception(exception)
        and exception.to == exclusion.id
        and @applies(clause, id)
    })
}

// The exclusion would stand against the cause, but for an exception that applies to a later one.
fn Model.sets_aside(self, exclusion: Clause, id: Id) -> Bool {
  @objects(exclusion, id) and not @is_excluded(id)
}

fn Model.is_covered(self, id: Id) -> Bool {
  not @is_excluded(id)
    and not @clauses.any(clause => @sets_aside(clause, id))
    and @clauses.any(clause => clause.effect.value is :grant and @applies(clause, id))
}

// Every chain to this cause, from the dominant one if there's one.
fn Model.ways_to(self, id: Id) -> List<List<Id>> {
  dominant = @item.dominant else return @chains_to(id)
  @chains_to(id).filter_map(chain => copy chain[(try chain.find(dominant))..])
}

// Every chain to the cause has passed one that the exclusion objects to, and has met no ensuing
// exception to it since.
fn Model.trails(self, exclusion: Clause, id: Id) -> Bool {
  ensuing = @clauses.filter(clause => {
    clause.effect.value is :exception(terms) and terms.ensuing and terms.to == exclusion.id
  })

  @ways_to(id).all(chain => {
    passed = chain.find_last_where(each => @objects(exclusion, each)) else return false
    not chain[passed..].any(later => ensuing.any(clause => @applies(clause, later)))
  })
}

fn Model.wins_chains(self, id: Id) -> Bool {
  @is_covered(id) and not @clauses.any(clause => @trails(clause, id))
}

// It would be covered, but a chain reaches it and sets it aside with an earlier cause.
fn Model.is_follower(self, id: Id, rule: Rule) -> Bool {
  rule is :proximate | :apportioned
    and @is_covered(id)
    and not @wins_chains(id)
    and @ways_to(id).any(chain => not chain.any(each => @wins_chains(each) or @is_excluded(each)))
}

fn Model.is_set_aside_by(self, exclusion: Clause, id: Id, rule: Rule) -> Bool {
  @sets_aside(exclusion, id) or (@trails(exclusion, id) and @is_follower(id, rule))
}

fn Model.status(self, id: Id, rule: Rule) -> Status {
  if @is_excluded(id) { return :excluded }
  if @clauses.any(clause => @is_set_aside_by(clause, id, rule)) { return :set_aside }
  if @is_covered(id) { :covered } else { :unaddressed }
}

fn Model.covers_chain(self, chain: [Id], wins: fn(Id) -> Bool) -> Bool {
  for id in chain {
    if wins(id) { return true }
    if @is_excluded(id) { return false }
  }

  false
}

fn Model.verdict(self, rule: Rule) -> Verdict { @verdict_where(rule, id => @wins_chains(id)) }

// The verdict, if `wins` says which causes win a chain that reaches them.
fn Model.verdict_where(self, rule: Rule, wins: fn(Id) -> Bool) -> Verdict {
  causes = @causes()
  for clause in @clauses {
    overrides = clause.effect.value is :exclusion(exclusion) and exclusion.anti_concurrent
    if overrides and causes.any(id => @stands(clause, id)) { return :excluded }
  }

  if rule == :anti_concurrent and causes.any(id => @is_excluded(id)) { return :excluded }
  if rule is :concurrent | :anti_concurrent {
    return if causes.any(id => @is_covered(id)) { :covered } else { :excluded }
  }

  chains = if @item.dominant is some(id) { @chains_from(id) } else { @chains() }
  covered = chains.count(chain => @covers_chain(chain, wins))
  if covered == 0 { :excluded } else if covered == chains.size { :covered } else { :disputed }
}

// Gives the household the benefit of every doubt.
fn Model.at_best(self) -> Model {
  @assuming(clause => clause.effect.value is not :exclusion(_))
}

// Gives the insurer the benefit of every doubt.
fn Model.at_worst(self) -> Model { @assuming(clause => clause.effect.value is :exclusion(_)) }

// The unknown facts are as these clauses need them. Any other clause that needs one doesn't apply.
fn Model.assuming(self, is_favored: fn(Clause) -> Bool) -> Model {
  var clauses = copy @clauses
  for edit clause in clauses {
    if not is_favored(clause) { continue }
    clause.when.retain((fact, _) => @filed.facts.get(fact) is some(some(_)))
  }

  Model { ..self, clauses }
}

// The verdict when some facts may be unknown. It's a dispute unless both sides' readings agree.
fn Model.verdict_despite_doubt(self, rule: Rule) -> Verdict {
  best = @at_best().verdict(rule)
  if best == @at_worst().verdict(rule) { best } else { :disputed }
}

// Rounds every share down, and hands the odd cents to those that lost most, in order of their ids.
fn amount_of_share(item: Item, cause: Id) -> Amount {
  whole = item.shares.values().sum()
  exact = Map.of(item.shares.entry_list(), share => (share.key, item.amount.units * share.value))
  odd_cents = item.amount.units - exact.values().sum(scaled => scaled / whole)
  queue = exact.keys().sorted().sorted_by(id => -((exact.get(id) else 0) % whole))
  rounded_down = (exact.get(cause) else 0) / whole
  Amount.units(if queue[..odd_cents].has(cause) { rounded_down + 1 } else { rounded_down })
}

fn models_of_parts(clauses: [Clause], filed: Claim, rule: Rule) -> List<Model> {
  filed.items.flat_map(item => {
    if rule != :apportioned or item.shares.is_empty() { return [Model { clauses, filed, item }] }
    item.shares.keys().sorted().map(cause => {
      smaller = Item { ..item, caused_by: [cause], amount: amount_of_share(item, cause) }
      var model = Model { clauses, filed, item: smaller, share: cause }
      if item.dominant is some(id) and not model.causes().has(id) { model.item.dominant = none }
      model
    })
  })
}

fn parts_of(clauses: [Clause], filed: Claim, rule: Rule) -> List<Part> {
  decide(policy_of(clauses), rule, Loss.of(filed)).parts
}

fn in_random_worlds<E>(seed: u64, check: fn(List<Clause>, Claim, edit random.Rng) fails E) {
  var rng = random.new(seed)
  for _ in 0..worlds_per_seed {
    clauses = random_clauses(edit rng)
    filed = random_claim(edit rng)
    check(clauses, filed, edit rng)
  }
}

// Goes on to worlds in which causes are often set aside.
fn in_ensuing_worlds<E>(seed: u64, check: fn(List<Clause>, Claim, edit random.Rng) fails E) {
  in_random_worlds(seed, check)
  var rng = random.new(seed)
  for _ in 0..worlds_per_seed {
    (clauses, filed) = random_ensuing_world(edit rng)
    check(clauses, filed, edit rng)
  }
}

table rank(verdict: Verdict) -> Int {
  :excluded => 0
  :disputed => 1
  :covered  => 2
}

test "verdicts and amounts match the model, however the policy was endorsed" (
  seed: u64,
  rule: Rule,
) {
  in_ensuing_worlds(seed, (clauses, filed, edit rng) => {
    parts = decide(endorsed_policy_of(edit rng, clauses), rule, Loss.of(filed)).parts
    expected = models_of_parts(clauses, filed, rule)
      .map(model => (model.item.id, model.share, model.item.amount, model.verdict(rule)))
    expect parts.map(part => (part.item, part.share, part.amount, part.verdict())) == expected
  })
}

test "a verdict cites no clause that's in doubt, and only a dispute asks for facts" (
  seed: u64,
  rule: Rule,
) {
  in_random_worlds(seed, (clauses, filed, edit rng) => {
    vague = with_facts_forgotten(edit rng, filed)
    unknown = fact_names.filter(fact => vague.facts.get(fact) is not some(some(_)))
    models = models_of_parts(clauses, filed, rule)
    for at, Part { ruling, .. } in parts_of(clauses, vague, rule) {
      expect ruling.unknown_facts.all(fact => unknown.has(fact))
      if ruling.reason == :unknown_facts { expect not ruling.unknown_facts.is_empty() }
      if ruling.reason.verdict == :disputed { continue }

      expect ruling.unknown_facts.is_empty()
      cited = ruling.grounds.flat_map(ground => ground.clauses) + ruling.outweighed
      for clause in clauses {
        if cited.has(clause.id) { expect not unknown.any(fact => clause.when.has(fact)) }
        if ruling.outweighed.has(clause.id) {
          expect models[at].causes().any(id => models[at].stands(clause, id))
        }
      }
    }
  })
}

test "no unknown fact could change a verdict that isn't put down to one" (seed: u64, rule: Rule) {
  in_ensuing_worlds(seed, (clauses, filed, edit rng) => {
    vague = with_facts_forgotten(edit rng, filed)
    informed = parts_of(clauses, filed, rule)
    for at, part in parts_of(clauses, vague, rule) {
      if part.ruling.reason != :unknown_facts { expect part.verdict() == informed[at].verdict() }

      // Finding out just the facts that it names is enough to settle it.
      var settled = copy vague
      for fact in part.ruling.unknown_facts {
        settled.facts[fact] = filed.facts.get(fact) else none
      }

      expect parts_of(clauses, settled, rule)[at].verdict() == informed[at].verdict()
    }
  })
}

test "the order of clauses, causes and shares changes no verdict or amount" (
  seed: u64,
  rule: Rule,
) {
  in_ensuing_worlds(seed, (clauses, filed, edit rng) => {
    var other_clauses = copy clauses, other = copy filed
    rng.shuffle(edit other_clauses)
    rng.shuffle(edit other.causes)
    for edit cause in other.causes { rng.shuffle(edit cause.caused_by) }
    for edit item in other.items {
      rng.shuffle(edit item.caused_by)
      item.shares = Map.of(item.shares.entry_list().reversed(), entry => (entry.key, entry.value))
    }

    expect parts_of(other_clauses, other, rule).map(part => (part.amount, part.ruling.reason))
      == parts_of(clauses, filed, rule).map(part => (part.amount, part.ruling.reason))
  })
}

test "exceptions never hurt, and give no more than deleting their exclusion" (
  seed: u64,
  rule: Rule,
) {
  in_random_worlds(seed, (clauses, filed, _) => {
    strict = clauses.filter(clause => not clause.is_exception_to("X0"))
    least = parts_of(strict, filed, rule)
    most = parts_of(strict.filter(clause => clause.id != "X0"), filed, rule)
    for at, part in parts_of(clauses, filed, rule) {
      expect rank(least[at].verdict()) <= rank(part.verdict()) <= rank(most[at].verdict())
    }
  })
}

test "adding any one exception never makes a verdict worse, whatever facts are unknown" (
  seed: u64,
  rule: Rule,
) {
  in_ensuing_worlds(seed, (clauses, filed, edit rng) => {
    vague = with_facts_forgotten(edit rng, filed)
    parts = parts_of(clauses, vague, rule)
    for added in clauses.filter(clause => clause.effect.value is :exception(_)) {
      for at, before in parts_of(clauses.filter(clause => clause.id != added.id), vague, rule) {
        expect rank(before.verdict()) <= rank(parts[at].verdict())
      }
    }
  })
}

test "an excluded cause that sets off all the others never helps a claim" (seed: u64, rule: Rule) {
  in_random_worlds(seed, (clauses, filed, edit rng) => {
    // The exception is for the peril of some later cause, and never for the quake itself.
    ensuing_peril = filed.causes[rng.below(filed.causes.size)].peril
    with_quake = clauses + [
      grant("QG", "quake"),
      exclusion("Q", "quake", anti_concurrent: rng.below(2) == 0),
      exception("QE", "Q", ensuing_peril, ensuing: true),
    ]

    var shaken = copy filed
    for edit cause in shaken.causes {
      if cause.caused_by.is_empty() { cause.caused_by = ["quake"] }
    }

    shaken.causes.push(Cause { id: "quake", peril: "quake" })
    for edit item in shaken.items {
      if item.dominant is none and rng.below(2) == 0 { item.dominant = "quake" }
    }

    unshaken = parts_of(with_quake, filed, rule)
    for at, part in parts_of(with_quake, shaken, rule) {
      expect rank(part.verdict()) <= rank(unshaken[at].verdict())
    }
  })
}

test "what an excluded cause does before anything ensues never helps a claim" (seed: u64) {
  rule: Rule = each(:proximate, :apportioned)
  in_random_worlds(seed, (clauses, filed, edit rng) => {
    with_quake = clauses + [
      grant("QG", "quake debris"),
      exclusion("Q", "quake", anti_concurrent: rng.below(2) == 0),
      exception("QE", "Q", filed.causes[rng.below(filed.causes.size)].peril, ensuing: true),
    ]

    // The quake leads to debris, which may fork and join, and that sets off all the other causes.
    var added = [Cause { id: "quake", peril: "quake" }] + List<Cause>()
    for n in 0..=rng.below(3) {
      caused_by = List.filled_by(2, _ => added[rng.below(added.size)].id)
      added.push(Cause { id: "debris{n}", peril: "debris", caused_by })
    }

    var shaken = copy filed
    for edit cause in shaken.causes {
      if cause.caused_by.is_empty() { cause.caused_by = [added[rng.below(added.size)].id] }
    }

    shaken.causes.append(added)
    unshaken = parts_of(with_quake, filed, rule)
    for at, part in parts_of(with_quake, shaken, rule) {
      expect rank(part.verdict()) <= rank(unshaken[at].verdict())
    }
  })
}

// The causes that a clause still applies to, if the winning side only keeps what it cited. A grant
// or an exclusion has to be cited for the very cause, but an ensuing exception is cited for an
// earlier one.
fn causes_kept_by(clause: Clause, model: Model, ruling: Ruling) -> List<Id> {
  causes = model.causes().filter(id => model.applies(clause, id))
  if clause.is_exclusion() != (ruling.reason.verdict == :excluded) { return causes }
  cited_for = ruling.grounds.filter(ground => ground.clauses.has(clause.id))
  if clause.effect.value is :exception(_) and not cited_for.is_empty() { return causes }

  // An exclusion needn't be cited for a cause that it sets aside, but keeps its grants out.
  causes.filter(id => model.sets_aside(clause, id) or cited_for.any(ground => ground.cause == id))
}

// Gives each cause a peril of its own, so that each clause can name just the causes that it keeps.
fn verdict_on_citations(model: Model, ruling: Ruling, rule: Rule) -> Verdict {
  var held = copy model
  for edit cause in held.filed.causes { cause.peril = cause.id }
  held.clauses = model.clauses.filter_map(clause => {
    perils = try Terms.of(causes_kept_by(clause, model, ruling).map(id => Term(id)))
    Clause { id: clause.id, effect: clause.effect, perils }
  })

  // Which causes are set aside with an earlier one may turn on chains that were decided sooner.
  held.verdict_where(rule, id => held.is_covered(id) and not model.is_follower(id, rule))
}

test "the clauses that are cited are enough to win against all the others" (seed: u64, rule: Rule) {
  in_ensuing_worlds(seed, (clauses, filed, _) => {
    models = models_of_parts(clauses, filed, rule)
    for at, part in parts_of(clauses, filed, rule) {
      if part.verdict() == :disputed { continue }
      cited = part.ruling.grounds.flat_map(ground => ground.clauses)
      for clause in clauses {
        if cited.has(clause.id) {
          expect clause.is_exclusion() == (part.verdict() == :excluded)
        }
      }

      expect verdict_on_citations(models[at], part.ruling, rule) == part.verdict()
    }
  })
}

test "an item with no grant names each exclusion whose removal would help it" (
  seed: u64,
  rule: Rule,
) {
  in_ensuing_worlds(seed, (clauses, filed, edit rng) => {
    vague = with_facts_forgotten(edit rng, filed)
    parts = parts_of(clauses, vague, rule)
    for removed in clauses.filter(clause => clause.is_exclusion()) {
      rest =
        clauses.filter(clause => clause.id != removed.id and not clause.is_exception_to(removed.id))
      for at, helped in parts_of(rest, vague, rule) {
        if parts[at].ruling.reason != :no_grant or helped.verdict() == :excluded { continue }
        expect parts[at].ruling.grounds.any(ground => ground.clauses.has(removed.id))
      }
    }
  })
}

// What an item with no grant says of the causes that are set aside, in the order of their ids.
fn Model.lost_grants(self, rule: Rule) -> List<Ground> {
  weighed = if rule is :proximate | :apportioned and @item.dominant is some(id) {
    Set.of(@chains_from(id).flat_map(chain => chain)).keys()
  } else {
    @causes()
  }

  weighed.sorted().filter_map(id => {
    is_granted = @clauses.any(clause => clause.effect.value is :grant and @applies(clause, id))
    clauses = @clauses.filter(clause => @is_set_aside_by(clause, id, rule)).map(clause => clause.id)
    if not is_granted or clauses.is_empty() { return none }
    Ground { cause: id, status: :set_aside, clauses }
  })
}

test "only an item with no grant names the exclusions that set its causes aside" (
  seed: u64,
  rule: Rule,
) {
  in_ensuing_worlds(seed, (clauses, filed, edit rng) => {
    vague = with_facts_forgotten(edit rng, filed)
    models = models_of_parts(clauses, vague, rule)
    exclusions = clauses.filter(clause => clause.is_exclusion()).map(clause => clause.id)
    for at, Part { ruling, .. } in parts_of(clauses, vague, rule) {
      set_aside = ruling.grounds.filter(ground => ground.status == :set_aside)
      if ruling.reason == :no_grant {
        expect set_aside.sorted_by(ground => ground.cause) == models[at].at_best().lost_grants(rule)
      } else {
        expect set_aside.all(ground => not ground.clauses.any(id => exclusions.has(id)))
      }
    }
  })
}

fn Model.bears_on(self, clause: Clause, id: Id, rule: Rule) -> Bool {
  match clause.effect.value {
    :grant => @applies(clause, id) and @is_covered(id)
    :exclusion(_) => @stands(clause, id)
    :exception(exception) => {
      reach = if exception.ensuing { @chains_from(id).flat_map(chain => chain) } else { [id] }
      reach.any(later => @applies(clause, later)) and @clauses.any(to => {
        to.id == exception.to
          and ((@applies(to, id) and not @stands(to, id)) or @is_set_aside_by(to, id, rule))
      })
    }
    :deductible(_) | :limit(_) => false
  }
}

test "all that a ruling says of a cause or a clause is true" (seed: u64, rule: Rule) {
  in_ensuing_worlds(seed, (clauses, filed, _) => {
    models = models_of_parts(clauses, filed, rule)
    for at, part in parts_of(clauses, filed, rule) {
      model = models[at]
      expect not part.ruling.grounds.is_empty()
      for Ground { cause, status, clauses: cited } in part.ruling.grounds {
        expect model.causes().has(cause)
        if status == :set_aside and part.ruling.reason == :no_grant {
          expect cited.all(
            id => clauses.any(each => each.id == id and model.is_set_aside_by(each, cause, rule))
          )
        } else {
          expect cited.all(
            id => clauses.any(each => each.id == id and model.bears_on(each, cause, rule))
          )
        }

        if status == :has_exception {
          expect model.status(cause, rule) is :excluded | :unaddressed and not cited.is_empty()
          expect clauses.all(each => each.effect.value is :exception(_) or not cited.has(each.id))
        } else {
          expect status.name == model.status(cause, rule).name
        }
      }

      standing = clauses.filter(clause => model.causes().any(id => model.stands(clause, id)))
      is_overridden = standing.any(clause => {
        clause.effect.value is :exclusion(exclusion) and exclusion.anti_concurrent
      })

      expect (part.ruling.reason == :anti_concurrent_exclusion) == is_overridden
      if part.verdict() == :excluded {
        blames_a_cause = part.ruling.grounds.any(ground => ground.status == :excluded)
        expect (part.ruling.reason == :no_grant) != blames_a_cause
      }

      expect part.ruling.outweighed.sorted()
        == if part.verdict() == :covered { standing.map(clause => clause.id).sorted() } else { [] }
    }
  })
}

// The clause applies on the recorded facts, or would if the unknown ones were as it needs.
fn Model.might_apply(self, take clause: Clause, id: Id) -> Bool {
  clause.when.retain((fact, _) => @filed.facts.get(fact) is some(some(_)))
  @applies(clause, id)
}

test "only exclusions are blamed, and no entry is repeated, whatever facts are unknown" (
  seed: u64,
  rule: Rule,
) {
  in_random_worlds(seed, (clauses, filed, edit rng) => {
    vague = with_facts_forgotten(edit rng, filed)
    models = models_of_parts(clauses, vague, rule)
    for at, Part { ruling, .. } in parts_of(clauses, vague, rule) {
      expect Set.of(ruling.grounds).size == ruling.grounds.size
      for Ground { cause, status, clauses: cited } in ruling.grounds {
        if status == :unaddressed { expect cited.is_empty() }
        if status != :excluded { continue }
        exclusions =
          clauses.filter(clause => clause.is_exclusion() and models[at].might_apply(clause, cause))
        expect not cited.is_empty() and cited.all(id => exclusions.any(each => each.id == id))
      }
    }
  })
}

test "deductibles and limits change no verdict or explanation, whatever facts are unknown" (
  seed: u64,
  rule: Rule,
) {
  in_random_worlds(seed, (clauses, filed, edit rng) => {
    var with_both = copy clauses
    for clause in random_deductibles_and_limits(edit rng) {
      with_both.insert(rng.below(with_both.size + 1), clause)
    }

    vague = with_facts_forgotten(edit rng, filed)
    expect parts_of(with_both, vague, rule) == parts_of(clauses, vague, rule)
  })
}

// For deductibles and limits, a dominant cause that's direct may be all that damaged the item.
fn Model.as_paid(self, rule: Rule) -> Model {
  dominant = @item.dominant else return self
  if rule is :concurrent | :anti_concurrent or not @item.caused_by.has(dominant) { return self }
  Model { ..self, item: Item { ..@item, caused_by: [dominant] } }
}

fn Model.is_under(self, clause: Clause) -> Bool { @causes().any(id => @might_apply(clause, id)) }

fn unknown_to(clause: Clause, filed: Claim) -> List<Term> {
  clause.when.keys().filter(fact => filed.facts.get(fact) is not some(some(_)))
}

// A limit, or one item's copy of it, and the positions of the parts that it caps.
data Cap { id: Id, cents: Int, parts: List<Int> }

fn Cap.room(self, cents: [Int]) -> Int { @cents - @parts.sum(at => cents[at]) }

fn positions_under(clause: Clause, parts: [Model]) -> List<Int> {
  List.filled_by(parts.size, at => at).filter(at => parts[at].is_under(clause))
}

fn caps_on(parts: [Model], clauses: [Clause]) -> List<Cap> {
  clauses.flat_map(clause => {
    :limit(terms) = clause.effect.value else return List<Cap>()
    whole = Cap { id: clause.id, cents: terms.amount.units, parts: positions_under(clause, parts) }
    if not terms.per_item { return [whole] }
    Set.of(parts.map(part => part.item.id))
      .map(id => Cap { ..whole, parts: whole.parts.filter(at => parts[at].item.id == id) })
  })
}

data Sheet {
  covered: Int,
  deductible: Int,
  paid: Int,
  deducted_by: Id?,
  waived: List<Id>,
  limited_by: List<Id>,
}

// What the limits allow each part. It's handed out a cent at a time.
fn cents_allowed(parts: [Model], clauses: [Clause]) -> List<Int> {
  cents = parts.map(part => part.item.amount.units)
  caps = caps_on(parts, clauses)
  exceeded = caps.filter(cap => cap.room(cents) < 0)
  queue = List
    .filled_by(parts.size, at => at)
    .sorted_by(at => "{parts[at].share else ""}")
    .sorted_by(at => parts[at].item.id)
    .sorted_by(at => exceeded.count(cap => cap.parts.has(at)))
  var allowed = List.filled(parts.size, 0)
  for at in queue {
    while allowed[at] < cents[at]
        and caps.all(cap => not cap.parts.has(at) or cap.room(allowed) > 0) {
      allowed[at] += 1
    }
  }

  allowed
}

// Follows the steps in README.md.
fn sheet_for(parts: [Model], clauses: [Clause]) -> Sheet {
  cents = parts.map(part => part.item.amount.units)
  allowed = cents_allowed(parts, clauses)
  var paid = allowed.sum(), deductible = 0, deducted_by: Id? = none, waived = List<Id>()
  for clause in clauses.sorted_by(clause => clause.id) {
    :deductible(terms) = clause.effect.value else continue
    loss = positions_under(clause, parts).sum(at => cents[at])
    if terms.waived_above is some(threshold) and loss > threshold.units {
      waived.push(clause.id)
      continue
    }

    taken = min(terms.amount.units, loss)
    others = parts.filter(part => not part.is_under(clause))
    left = min(allowed.sum(), loss - taken + cents_allowed(others, clauses).sum())
    if left < paid or (left == paid and taken > deductible) {
      paid = left
      deductible = taken
      deducted_by = if taken > 0 { clause.id } else { none }
    }
  }

  spent = caps_on(parts, clauses).filter(cap => {
    cap.room(cents) < 0 and cap.room(allowed) == 0 and paid + deductible < cents.sum()
  })

  limited_by = Set.of(spent.map(cap => cap.id)).keys().sorted()
  Sheet { covered: cents.sum(), deductible, paid, deducted_by, waived, limited_by }
}

// The parts that have one of these verdicts, as deductibles and limits see them.
fn models_with(verdicts: [Verdict], clauses: [Clause], filed: Claim, rule: Rule) -> List<Model> {
  models_of_parts(clauses, filed, rule)
    .filter(model => verdicts.has(model.verdict_despite_doubt(rule)))
    .map(model => model.as_paid(rule))
}

fn payment_of(clauses: [Clause], filed: Claim, rule: Rule) -> Payment {
  pay(policy_of(clauses), rule, Loss.of(filed))
}

// Half of the wordings have an open grant, so that more parts compete for the limits.
fn in_priced_worlds<E>(seed: u64, check: fn(List<Clause>, Claim, edit random.Rng) fails E) {
  in_random_worlds(seed, (clauses, filed, edit rng) => {
    var priced = clauses + random_deductibles_and_limits(edit rng)
    if rng.below(2) == 0 { priced.push(grant("open")) }
    vague = with_facts_forgotten(edit rng, filed)
    check(priced, vague, edit rng)
  })

  // Here every part is covered, and they're often under different deductibles and limits.
  var rng = random.new(seed)
  for _ in 0..worlds_per_seed {
    priced = [grant("open")] + random_deductibles_and_limits(edit rng)
    scattered = with_facts_forgotten(edit rng, random_scattered_claim(edit rng))
    check(priced, scattered, edit rng)
  }
}

test "payments match the model, however the policy was endorsed" (seed: u64, rule: Rule) {
  in_priced_worlds(seed, (clauses, filed, edit rng) => {
    payment = pay(endorsed_policy_of(edit rng, clauses), rule, Loss.of(filed))
    covered = models_with([:covered], clauses, filed, rule)
    sheet = sheet_for(covered, clauses)
    at_best = sheet_for(
      models_with([:covered, :disputed], clauses, filed, rule),
      clauses.filter(clause => unknown_to(clause, filed).is_empty()),
    )
    expect Figure.all.map(figure => payment.totals.amount(figure).units) == [
      sheet.covered,
      sheet.deductible,
      sheet.covered - sheet.deductible - sheet.paid,
      sheet.paid,
      max(at_best.paid - sheet.paid, 0),
    ]
    expect payment.deducted_by == sheet.deducted_by and payment.limited_by == sheet.limited_by
    expect payment.waived == sheet.waived

    in_play = clauses.filter(clause => {
      clause.effect.value is :deductible(_) | :limit(_)
        and covered.any(part => part.is_under(clause))
    })

    unknown = in_play.flat_map(clause => unknown_to(clause, filed))
      + parts_of(clauses, filed, rule).flat_map(part => part.ruling.unknown_facts)
    expect payment.unknown_facts == Set.of(unknown).keys().sorted()
  })
}

test "no more is paid than a limit, and the covered parts that are outside it" (
  seed: u64,
  rule: Rule,
) {
  in_priced_worlds(seed, (clauses, filed, _) => {
    covered = models_with([:covered], clauses, filed, rule)
    cents = covered.map(part => part.item.amount.units)
    paid = payment_of(clauses, filed, rule).totals.paid.units
    for cap in caps_on(covered, clauses) { expect paid <= cents.sum() + cap.room(cents) }
  })
}

test "a deductible comes off in full, however much is lost over the limits on other parts" (
  seed: u64,
  rule: Rule,
) {
  in_priced_worlds(seed, (clauses, filed, _) => {
    covered = models_with([:covered], clauses, filed, rule)
    cents = covered.map(part => part.item.amount.units)
    exceeded = caps_on(covered, clauses).filter(cap => cap.room(cents) < 0)
    payment = payment_of(clauses, filed, rule)
    undeducted =
      payment_of(clauses.filter(clause => clause.effect.value is not :deductible(_)), filed, rule)
    for clause in clauses {
      :deductible(terms) = clause.effect.value else continue
      own = positions_under(clause, covered)
      is_capped = exceeded.any(cap => cap.parts.any(at => own.has(at)))
      if is_capped or payment.waived.has(clause.id) { continue }
      due = min(terms.amount.units, own.sum(at => cents[at]))
      expect payment.totals.paid.units <= undeducted.totals.paid.units - due
    }
  })
}

test "no deductible or limit on a lesser cause touches what a dominant one damaged directly" (
  seed: u64,
) {
  rule: Rule = each(:proximate, :apportioned)
  in_priced_worlds(seed, (clauses, filed, edit rng) => {
    // The mold may follow any of the causes, but leads to none.
    var moldy = copy filed
    caused_by = filed.causes.map(cause => cause.id).filter(_ => rng.below(2) == 0)
    moldy.causes.push(Cause { id: "mold", peril: "mold", caused_by })
    for edit item in moldy.items {
      item.dominant = item.caused_by[rng.below(item.caused_by.size)]
      item.caused_by.push("mold")
      item.shares = Map()
    }

    on_mold = [
      deductible("MD", Amount.units(rng.below(1000)), "mold"),
      limit("ML", Amount.units(rng.below(1000)), "mold", per_item: rng.below(2) == 0),
    ]
    expect payment_of(clauses + on_mold, moldy, rule) == payment_of(clauses, moldy, rule)
  })
}

test "the order of clauses, causes, items and shares changes no payment" (seed: u64, rule: Rule) {
  in_priced_worlds(seed, (clauses, filed, edit rng) => {
    var other_clauses = copy clauses, other = copy filed
    rng.shuffle(edit other_clauses)
    rng.shuffle(edit other.causes)
    rng.shuffle(edit other.items)
    for edit item in other.items {
      item.shares = Map.of(item.shares.entry_list().reversed(), entry => (entry.key, entry.value))
    }

    expect payment_of(other_clauses, other, rule) == payment_of(clauses, filed, rule)
  })
}

fn without_waiver(clause: Clause) -> Clause {
  :deductible(terms) = clause.effect.value else return clause
  Clause { ..clause, effect: format.Flat(:deductible(Deductible { amount: terms.amount })) }
}

test "waivers never lower a payment, and pay what they save unless a limit stops them" (
  seed: u64,
  rule: Rule,
) {
  in_priced_worlds(seed, (clauses, filed, edit rng) => {
    fewer = clauses.map(clause => if rng.below(3) == 0 { clause } else { without_waiver(clause) })
    before = payment_of(fewer, filed, rule).totals
    after = payment_of(clauses, filed, rule)
    expect after.totals.paid >= before.paid
    gain = after.totals.paid - before.paid
    saving = before.deductible - after.totals.deductible
    if after.limited_by.is_empty() { expect gain >= saving }
    if before.over_limit == 0 { expect gain <= saving }
  })
}

test "a claim on which nothing is waived is paid as it would be without the waivers" (
  seed: u64,
  rule: Rule,
) {
  in_priced_worlds(seed, (clauses, filed, _) => {
    payment = payment_of(clauses, filed, rule)
    if not payment.waived.is_empty() { return }
    plain = payment_of(clauses.map(without_waiver), filed, rule)
    expect Payment { ..plain, totals: payment.totals } == payment

    // Disputed parts may still put a waiver at stake.
    for figure in Figure.all.filter(each => each != :at_stake) {
      expect payment.totals.amount(figure) == plain.totals.amount(figure)
    }
  })
}
