import ./samples { damage_of, exception, exclusion, floor, grant }

// The status of one cause, where `direct` names those that damaged the item.
fn status_of(cause: Str, clauses: [Clause], chains: Str, direct: Str) -> Status {
  damage = damage_of(chains, floor(direct))
  at = damage.links.find_where(link => link.cause == cause) else panic("no such cause")
  examine(clauses, damage)[at].status()
}

test "an exclusion beats a grant, until an exception lifts it" {
  clauses = [grant("G"), exclusion("X", "flood backup"), exception("E", "X", "backup")]
  expect status_of("flood", clauses, "flood", "flood") == :excluded
  expect status_of("backup", clauses, "backup", "backup") == :covered
}

test "an exception doesn't lift a different exclusion" {
  clauses = [grant("G"), exclusion("X"), exclusion("Y"), exception("E", "X", "", each(true, false))]
  expect status_of("backup", clauses, "backup", "backup") == :excluded
}

test "an exception is no grant" {
  expect status_of("backup", [exclusion("X"), exception("E", "X")], "backup", "backup")
    == :unaddressed
}

test "a plain exception doesn't reach back to an earlier cause" {
  clauses = [grant("G"), exclusion("X", "flood backup"), exception("E", "X", "backup")]
  expect status_of("flood", clauses, "flood>backup", "backup") == :excluded
}

fn fire_or_blast_ensuing() -> List<Clause> {
  [
    grant("G"),
    exclusion("X", "quake"),
    exception("E", "X", "fire", ensuing: true),
    exception("F", "X", "blast", ensuing: true),
  ]
}

test "an ensuing exception lifts its exclusion if every chain to the item has one" {
  clauses = fire_or_blast_ensuing()
  expect status_of("quake", clauses, "quake>leak>fire>smoke", "smoke") == :set_aside
  expect status_of("quake", clauses, "quake>fire quake>blast", "fire blast") == :set_aside
  expect status_of("quake", clauses, "quake>fire", "quake fire") == :excluded
  expect status_of("quake", clauses, "quake>fire quake>collapse", "fire collapse") == :excluded
  expect status_of("quake", clauses, "blast>quake", "quake") == :excluded
}

test "an ensuing cause that another clause excludes lifts nothing" {
  clauses = fire_or_blast_ensuing() + [exclusion("Y", "fire")]
  expect status_of("quake", clauses, "quake>fire", "fire") == :excluded
}

test "ensuing exceptions to two exclusions don't stand in for each other" {
  clauses =
    fire_or_blast_ensuing() + [exclusion("Y", "quake"), exception("H", "Y", "theft", ensuing: true)]
  quake = examine(clauses, damage_of("quake>fire quake>theft", floor("fire theft")))[0]
  expect quake.objections.map(objection => objection.stands()) == [true, true]
}

test "a cause is set aside if any of its exclusions is lifted only by a later cause" {
  ungranted = fire_or_blast_ensuing().filter(clause => not clause.is_grant())
  expect status_of("quake", ungranted, "quake>fire", "fire") == :set_aside

  clauses = fire_or_blast_ensuing() + [exclusion("Y", "quake"), exception("H", "Y", "quake")]
  expect status_of("quake", clauses, "quake>fire", "fire") == :set_aside
}

test "a cause with an exception of its own is covered, even if an ensuing one reaches it too" {
  clauses = fire_or_blast_ensuing() + [exception("H", "X", "quake", ensuing: each(true, false))]
  expect status_of("quake", clauses, "quake>fire", "fire") == :covered
}

test "an ensuing cause that's itself set aside still reaches back" {
  clauses =
    fire_or_blast_ensuing() + [exclusion("Y", "fire"), exception("H", "Y", "smoke", ensuing: true)]
  expect status_of(each("quake", "fire"), clauses, "quake>fire>smoke", "smoke") == :set_aside
}
