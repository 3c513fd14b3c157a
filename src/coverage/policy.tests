import ./samples { exception, exclusion, grant }

// Each list of amendments is an endorsement, and they're named e1, e2 and so on.
fn amended(endorsements: [List<Amendment>]) -> Policy {
  wording = Wording {
    name: "form",
    clauses: [grant("G"), exclusion("X", "flood backup"), exception("E", "X", "backup")],
  }

  Policy.assemble(wording, List.filled_by(endorsements.size, at => Endorsement {
    name: "e{at + 1}",
    amendments: endorsements[at],
  }))
}

fn Policy.ids(self) -> Text { @clauses.map(clause => Text(clause.id)).join(" ") }

expect amended([]).ids() == "G X E"

test "endorsements apply in order, and each clause knows which one wrote it" {
  policy = amended([
    [:add(exclusion("M", "mold")), :replace(exclusion("X", "flood"))],
    [:replace(exclusion("X", "surge"))],
  ])
  expect policy.documents == ["form", "e1", "e2"] and policy.ids() == "G X E M"
  expect policy.clauses[1] == exclusion("X", "surge")
  expect policy.clauses.map(clause => policy.source(clause.id)) == ["form", "e2", "form", "e1"]
}

test "an exception lapses with its exclusion, even if it's added later" {
  policy = amended([[:remove("X")], [:add(exception("F", "X"))]])
  expect policy.ids() == "G"
  expect policy.removals.map(removal => "{removal.clause} {removal.endorsement}")
    == ["X e1", "E e1", "F e1"]
}

test "an exception may be added before its exclusion, or removed after it" {
  expect amended([[:add(exception("F", "M")), :add(exclusion("M"))]]).ids() == "G X E F M"
  expect amended([[:remove("X"), :remove("E")]]).ids() == "G"
}

test "a removed clause can't be brought back" {
  expect amended([[:remove("G")], [:add(grant("G"))]]) fails PolicyError {
    document: "e2",
    clause: "G",
    problem: :id_taken,
  }

  expect amended([[:remove("G")], [:replace(grant("G"))]]) fails PolicyError {
    document: "e2",
    clause: "G",
    problem: :not_in_force,
  }
}

test "an amendment that doesn't fit the wording is refused" {
  expect amended([[:add(grant("X"))]]) fails PolicyError { problem: :id_taken, .. }
  expect amended([[:remove("Z")]]) fails PolicyError { problem: :not_in_force, .. }
  expect amended([[:add(exception("F", each("Z", "G", "E", "F")))]]) fails PolicyError {
    document: "e1",
    clause: "F",
    problem: :no_exclusion,
  }

  expect amended([[:replace(grant("X"))]]) fails PolicyError {
    document: "form",
    clause: "E",
    problem: :no_exclusion,
  }
}
