import random
import ./samples { exception, exclusion, grant }

// Each list of amendments is an endorsement, and they're named e1, e2 and so on.
fn amended(endorsements: [List<Amendment>]) -> Policy {
  wording = Wording {
    name: "form",
    clauses: [grant("G"), exclusion("X", "flood backup"), exception("E", "X", "backup")],
  }

  Policy.assemble(wording, List.filled_by(endorsements.size, at => Endorsement {
    name: "e{at + 1}",
    amendments: endorsements[at],
  }))
}

fn Policy.ids(self) -> Text { @clauses.map(clause => Text(clause.id)).join(" ") }

expect amended([]).ids() == "G X E"

test "endorsements apply in order, and each clause knows which one wrote it" {
  policy = amended([
    [:add(exclusion("M", "mold")), :replace(exclusion("X", "flood"))],
    [:replace(exclusion("X", "surge"))],
  ])
  expect policy.documents == ["form", "e1", "e2"] and policy.ids() == "G X E M"
  expect policy.clauses[1] == exclusion("X", "surge")
  expect policy.clauses.map(clause => policy.source(clause.id)) == ["form", "e2", "form", "e1"]
}

test "an exception lapses with its exclusion, whichever document wrote it" {
  policy = amended([[:add(exception("F", "X"))], [:add(exception("H", "X")), :remove("X")]])
  expect policy.ids() == "G"
  expect policy.removals.map(removal => "{removal.clause} {removal.endorsement}")
    == ["X e2", "E e2", "F e2", "H e2"]
}

// E goes with X. The refusal comes first even where the amendment's own id is at fault too.
test "an exception to a clause that's gone is refused, whenever it went" {
  to: Id = each("X", "E")
  id: Id = each("F", "G", "E")
  late: Amendment = each(:add(exception(id, to)), :replace(exception(id, to)))
  problem = Problem.exception_to_removed(to)
  expect amended([[:remove("X"), late]]) fails PolicyError { document: "e1", clause: id, problem }
  expect amended([[:remove("X")], [late]]) fails PolicyError { document: "e2", clause: id, problem }
}

test "such an exception is refused even if the next amendment would mend it" {
  mend: Amendment = each(:remove("F"), :replace(grant("F")))
  expect amended([[:remove("X"), :add(exception("F", "X")), mend]]) fails PolicyError {
    problem: :exception_to_removed("X"),
    ..,
  }
}

test "exceptions that lead round to each other are refused" {
  circle: List<Amendment> = [:add(exception("A", "B")), :add(exception("B", "A"))]
  expect amended([circle, [:add(exception("C", "A"))]]) fails PolicyError {
    clause: "A",
    problem: :no_exclusion,
    ..,
  }
}

test "an exception may be added before its exclusion, or removed after it" {
  expect amended([[:add(exception("F", "M")), :add(exclusion("M"))]]).ids() == "G X E F M"
  expect amended([[:remove("X"), :remove("E")]]).ids() == "G"
}

test "only the endorsement that removes an exclusion can still amend its exceptions" {
  moved = exception("E", "M")
  expect amended([[:remove("X"), :add(exclusion("M")), :replace(moved)]]).ids() == "G E M"

  late: Amendment = each(:replace(moved), :replace(grant("E")), :remove("E"))
  expect amended([[:remove("X")], [:add(exclusion("M")), late]]) fails PolicyError {
    document: "e2",
    clause: "E",
    problem: :not_in_force,
  }
}

test "a removed clause can't be brought back" {
  expect amended([[:remove("G")], [:add(grant("G"))]]) fails PolicyError {
    document: "e2",
    clause: "G",
    problem: :id_taken,
  }

  expect amended([[:remove("G")], [:replace(grant("G"))]]) fails PolicyError {
    document: "e2",
    clause: "G",
    problem: :not_in_force,
  }
}

test "an amendment that doesn't fit the wording is refused" {
  expect amended([[:add(grant("X"))]]) fails PolicyError { problem: :id_taken, .. }
  expect amended([[:remove("Z")]]) fails PolicyError { problem: :not_in_force, .. }
  expect amended([[:add(exception("F", each("Z", "G", "E", "F")))]]) fails PolicyError {
    document: "e1",
    clause: "F",
    problem: :no_exclusion,
  }

  expect amended([[:replace(grant("X"))]]) fails PolicyError {
    document: "form",
    clause: "E",
    problem: :no_exclusion,
  }
}

// A slow model, which looks up each id's last amendment and keeps no policy as it goes.
data History { steps: List<Step> }
data Step { document: Id, amendment: Amendment }

fn Step.id(self) -> Id {
  match @amendment {
    :add(clause) | :replace(clause) => clause.id
    :remove(id) => id
  }
}

fn History.ids(self) -> List<Id> { Set.of(@steps.map(step => step.id())).keys() }

// The clause's last form, and the document that gave it that, unless it was removed by name.
fn History.last_form(self, id: Id) -> (Id, Clause)? {
  last = try @steps.last_where(step => step.id() == id)
  match last.amendment {
    :add(clause) | :replace(clause) => (last.document, clause)
    :remove(_) => none
  }
}

// It was removed by name, or is an exception to a clause that was removed.
fn History.was_removed(self, id: Id, seen: [Id] = []) -> Bool {
  (_, clause) = @last_form(id) else return @ids().has(id)
  clause.effect.value is :exception(exception)
    and not seen.has(id)
    and @was_removed(exception.to, seen + [id])
}

fn History.before(self, document: Id) -> History {
  first = @steps.find_where(step => step.document == document) else panic("no such document")
  History { steps: @steps[..first] }
}

fn History.is_valid(self) -> Bool {
  for at, step in @steps {
    if step.amendment is :add(clause) | :replace(clause)
        and clause.effect.value is :exception(exception)
        and History { steps: @steps[..at] }.was_removed(exception.to) {
      return false
    }
  }

  for id in @ids() {
    steps = @steps.filter(step => step.id() == id)
    for at, step in steps {
      if (step.amendment is :add(_)) != (at == 0) { return false }
      if step.amendment is :remove(_) and at != steps.size - 1 { return false }
      if @before(step.document).was_removed(id) { return false }
    }

    if @last_form(id) is some((_, clause)) and clause.effect.value is :exception(exception) {
      is_to_exclusion = @last_form(exception.to) is some((_, to)) and to.is_exclusion()
      if not is_to_exclusion and not @was_removed(exception.to) { return false }
    }
  }

  true
}

fn History.in_force(self) -> List<(Id, Clause)> {
  @ids().filter(id => not @was_removed(id)).filter_map(id => @last_form(id))
}

const clause_ids: List<Id> = ["G", "X", "E", "A", "B", "C"]

fn random_amendment(edit rng: random.Rng, peril: Str) -> Amendment {
  id = clause_ids[rng.below(clause_ids.size)]
  clause = match rng.below(4) {
    0 => grant(id, peril)
    1 => exception(id, clause_ids[rng.below(clause_ids.size)], peril)
    else => exclusion(id, peril)
  }

  // Most amendments fit the wording, so that long runs of them are accepted.
  is_original = id is "G" | "X" | "E"
  if is_original == (rng.below(8) == 0) { return :add(clause) }
  if rng.below(2) == 0 { :replace(clause) } else { :remove(id) }
}

fn random_endorsements(edit rng: random.Rng) -> List<List<Amendment>> {
  List.filled_by(rng.below(4), n => {
    List.filled_by(rng.below(3), m => random_amendment(edit rng, "peril{n}{m}"))
  })
}

test "what a policy lists as removed stays so, whatever endorsements follow" (seed: u64) {
  var rng = random.new(seed)
  for _ in 0..50 {
    endorsements = random_endorsements(edit rng)
    policy = amended(endorsements) catch _ { continue }
    for count in 0..endorsements.size {
      earlier = amended(endorsements[..count]) catch _ { continue }
      for removal in earlier.removals {
        expect not policy.clauses.any(clause => clause.id == removal.clause)
        expect policy.removals.has(removal)
      }
    }
  }
}

test "an exception that's written last is in force or refused, and never dropped" (seed: u64) {
  var rng = random.new(seed)
  for _ in 0..50 {
    earlier = random_endorsements(edit rng)
    amendments = List.filled_by(rng.below(4), _ => random_amendment(edit rng, "peril"))
    for to in clause_ids {
      for last in [Amendment.add(exception("N", to)), :replace(exception("E", to))] {
        policy = amended(earlier + [amendments + [last]]) catch _ { continue }
        expect policy.clauses.any(clause => last == :add(clause) or last == :replace(clause))
      }
    }
  }
}

test "any amendments are refused, or leave the clauses, as the model says" (seed: u64) {
  var rng = random.new(seed)
  for _ in 0..50 {
    endorsements = random_endorsements(edit rng)
    var steps =
      amended([]).clauses.map(clause => Step { document: "form", amendment: :add(clause) })
    for at, amendments in endorsements {
      for amendment in amendments { steps.push(Step { document: "e{at + 1}", amendment }) }
    }

    history = History { steps }
    if not history.is_valid() {
      expect amended(endorsements) fails PolicyError { .. }
      continue
    }

    policy = amended(endorsements)
    expect policy.clauses.map(clause => (policy.source(clause.id), clause)) == history.in_force()
    expect policy.removals.map(removal => removal.clause).sorted()
      == history.ids().filter(id => not policy.clauses.any(clause => clause.id == id)).sorted()
  }
}
