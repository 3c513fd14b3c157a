import ./loss { Item }
import ./samples { damage_of, exception, exclusion, floor, grant, summary }

fn named_perils() -> List<Clause> { [grant("G", "wind fire backup"), exclusion("X", "flood")] }

fn ruled(clauses: [Clause], chains: Str, direct: Str, rule: Rule) -> Text {
  summary(rule_on(clauses, damage_of(chains, floor(direct)), rule))
}

test "all the rules agree on a single cause" {
  rule = each(Rule.all)
  expect ruled(named_perils(), "wind", "wind", rule) == "covered_cause: wind G"
  expect ruled(named_perils(), "flood", "flood", rule) == "excluded_cause: flood X"
  expect ruled(named_perils(), "rain", "rain", rule) == "no_grant: rain"
  expect ruled([], "rain", "rain", rule) == "no_grant: rain"
}

test "the proximate cause is the earliest that the policy addresses" {
  expect ruled(named_perils(), "wind>rain", "rain", :proximate) == "covered_cause: wind G"
  expect ruled(named_perils(), "drought>fire>flood", "flood", :proximate) == "covered_cause: fire G"
  expect ruled(named_perils(), "flood>fire", "fire", :proximate) == "excluded_cause: flood X"
}

test "the rules differ on independent causes" {
  expect ruled(named_perils(), "wind flood", "wind flood", :proximate)
    == "competing_causes: wind G, flood X"
  expect ruled(named_perils(), "wind flood", "wind flood", :concurrent) == "covered_cause: wind G"
  expect ruled(named_perils(), "wind flood", "wind flood", :anti_concurrent)
    == "excluded_cause: flood X"
}

test "a chain with no grant competes with a covered one, but isn't an exclusion" {
  expect ruled(named_perils(), "wind snow", "wind snow", :proximate)
    == "competing_causes: wind G, snow"
  expect ruled(named_perils(), "wind snow", "wind snow", :anti_concurrent)
    == "covered_cause: wind G"
}

test "a dominant cause settles which chain counts, and where it starts" {
  damage = damage_of("flood>fire", Item { ..floor("flood fire"), dominant: "fire" })
  expect summary(rule_on(named_perils(), damage, :proximate)) == "covered_cause: fire G"
  expect summary(rule_on(named_perils(), damage, :anti_concurrent)) == "excluded_cause: flood X"
}

test "an anti-concurrent exclusion overrides every rule, unless it's lifted" {
  rule = each(Rule.all)
  clauses = [grant("G", "wind"), exclusion("X", "flood", anti_concurrent: true)]
  expect ruled(clauses, "wind>flood", "flood", rule) == "anti_concurrent_exclusion: flood X"
  expect ruled(clauses + [exception("E", "X")], "wind>flood", "flood", rule)
    == "covered_cause: wind G, flood E, flood"
}

test "a cause's exceptions come just before its exclusions, each in their own order" {
  clauses = [
    grant("G", "wind"),
    exception("F", "B"),
    exclusion("Y", "flood"),
    exclusion("A", "flood", anti_concurrent: true),
    exclusion("X", "flood"),
    exclusion("B", "flood", anti_concurrent: true),
    exception("E", "A"),
  ]
  ruling = rule_on(clauses, damage_of("flood wind", floor("flood wind")), :proximate)
  expect summary(ruling) == "competing_causes: flood E F, flood Y X, wind G"
  expect ruling.grounds.map(ground => ground.status) == [:has_exception, :excluded, :covered]
}

test "a fire that follows an earthquake still needs a grant" {
  rule = each(Rule.all)
  clauses = [
    exclusion("Q", "quake", anti_concurrent: true),
    exception("E", "Q", "fire", ensuing: true),
  ]
  expect ruled(clauses, "quake>fire", "fire", rule) == "no_grant: fire"
  expect ruled(clauses + named_perils(), "quake>fire", "fire", rule)
    == "covered_cause: quake E, fire G"
}

test "an exclusion on another cause survives an exception, and the rule weighs it" {
  clauses = named_perils() + [exclusion("B", "backup"), exception("E", "B")]
  damage = damage_of("backup>flood", floor("flood"))
  expect summary(rule_on(clauses, damage, :anti_concurrent)) == "excluded_cause: flood X"
  expect summary(rule_on(clauses, damage, :proximate)) == "covered_cause: backup G E"
  expect rule_on(clauses, damage, :proximate).outweighed == ["X"]
}

test "the clauses that decide whether an ensuing exception counts are cited" {
  rule = each(Rule.all)
  anti_concurrent = each(true, false)
  clauses = [
    grant("G", "quake smoke"),
    exclusion("Q", "quake", anti_concurrent),
    exception("E", "Q", "fire", ensuing: true),
    exclusion("Y", "fire"),
  ]
  expect ruled(clauses, "quake>fire", "fire", rule).ends_with(": quake Q, fire Y")

  cleared = clauses[..] + [exception("F", "Y")]
  expect ruled(cleared, "quake>fire", "fire", rule) == "no_grant: quake Q, fire"

  // Under the concurrent rule, the smoke would win even if an ordinary exclusion stood.
  exceptions = if anti_concurrent or rule != :concurrent { "quake E, fire F, fire, " } else { "" }
  expect ruled(cleared, "quake>fire>smoke", "smoke", rule) == "covered_cause: {exceptions}smoke G"
}

fn quake_and_rain_excluded() -> List<Clause> {
  [
    grant("G"),
    exclusion("Q", "quake"),
    exception("E", "Q", "fire", ensuing: true),
    exclusion("R", "rain"),
  ]
}

test "only the rules that follow chains set aside what an excluded cause did" {
  (rule, expected): (Rule, Str) = each(
    (:proximate, "covered_cause: quake E, collapse E, fire G"),
    (:apportioned, "covered_cause: quake E, collapse E, fire G"),
    (:concurrent, "covered_cause: collapse G, fire G"),
    (:anti_concurrent, "covered_cause: quake E, collapse G, fire G"),
  )
  expect ruled(quake_and_rain_excluded(), "quake>collapse>fire", "fire", rule) == expected
}

test "a cause isn't set aside if another chain comes to it, even one that's already won" {
  expect ruled(
    quake_and_rain_excluded(),
    "quake>collapse>rain>fire wind>collapse",
    "fire",
    :proximate,
  ) == "covered_cause: quake E, wind G, collapse G"
}

test "one exclusion has to be on every chain to a cause to set it aside" {
  clauses = quake_and_rain_excluded()
    + [exclusion("W", "flood"), exception("F", "W", "fire", ensuing: true)]
  expect ruled(clauses, "quake>collapse>fire flood>collapse", "fire", :proximate)
    == "covered_cause: quake E, flood F, collapse G"
  expect ruled(clauses, "quake>flood>collapse>fire", "fire", :proximate)
    == "covered_cause: quake E, flood F, collapse E F, fire G"
}

test "a cause that's set aside with an earlier one cites the exceptions that ensue from it" {
  clauses = quake_and_rain_excluded() + [exception("B", "Q", "blast", ensuing: true)]
  expect ruled(clauses, "quake>collapse>fire quake>blast", "fire blast", :proximate)
    == "covered_cause: quake E B, collapse E, fire G, blast G"
}

test "a plain exception doesn't stop the exclusion that a chain carries" {
  clauses = [
    grant("G"),
    exclusion("Q", "quake slide"),
    exception("S", "Q", "slide"),
    exception("E", "Q", "fire", ensuing: true),
  ]
  expect ruled(clauses, "quake>slide>fire", "fire", :proximate)
    == "covered_cause: quake E, slide S E, fire G"
}
