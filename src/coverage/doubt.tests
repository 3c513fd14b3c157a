import json
import ./samples { damage_of, exception, exclusion, floor, grant, needing, summary }

// Freezing is excluded in a vacant home, unless it was heated.
fn ruling_given(facts: Str, causes: Str = "freezing") -> Ruling {
  clauses = [
    grant("G"),
    needing("vacant", exclusion("X", "freezing")),
    needing("heated", exception("E", "X")),
    exclusion("W", "wear"),
  ]
  rule_on_facts(clauses, json.decode<Facts>(facts), damage_of(causes, floor(causes)), :proximate)
}

test "a clause applies only in its circumstances" {
  expect summary(ruling_given(`{"vacant": false, "heated": false}`)) == "covered_cause: freezing G"
  expect summary(ruling_given(`{"vacant": true, "heated": false}`)) == "excluded_cause: freezing X"
  expect summary(ruling_given(`{"vacant": true, "heated": true}`)) == "covered_cause: freezing G E"
}

test "a loss that turns on an unknown fact is disputed, with both sides' grounds" {
  ruling = ruling_given(each(`{"vacant": true}`, `{"vacant": true, "heated": null}`))
  expect summary(ruling) == "unknown_facts: freezing G E, freezing X"
  expect ruling.unknown_facts == ["heated"]
  expect ruling_given(`{}`).unknown_facts == ["vacant", "heated"]
}

test "an unknown fact that can't matter changes nothing" {
  expect summary(ruling_given(`{"vacant": false}`)) == "covered_cause: freezing G"
  expect summary(ruling_given(`{"heated": true}`)) == "covered_cause: freezing G E"
  expect summary(ruling_given(`{}`, "wear")) == "excluded_cause: wear W"

  competing = ruling_given(`{}`, "wind wear")
  expect summary(competing) == "competing_causes: wind G, wear W"
  expect competing.unknown_facts.is_empty()
}

test "a loss is disputed if an unknown fact decides whether its cause is set aside" {
  clauses = [
    grant("G", "quake"),
    needing("vacant", exclusion("Q", "quake")),
    exception("E", "Q", "fire", ensuing: true),
  ]
  ruling = rule_on_facts(clauses, Map(), damage_of("quake>fire", floor("fire")), each(Rule.all))
  expect summary(ruling) == "unknown_facts: quake G, fire"
  expect ruling.unknown_facts == ["vacant"]
}

test "a dispute doesn't ask about a clause that another fact rules out" {
  clauses = [
    grant("G"),
    needing("vacant", exclusion("X")),
    Clause { ..exclusion("Y"), when: Map.of_pairs([("rented", true), ("heated", true)]) },
  ]
  facts = json.decode<Facts>(`{"rented": false}`)
  expect rule_on_facts(clauses, facts, damage_of("wind", floor("wind")), :proximate).unknown_facts
    == ["vacant"]
}

test "an item with no grant names a cause that's set aside, if it might have had one" {
  clauses = [
    needing("rider", grant("G", "quake")),
    exclusion("Q", "quake"),
    exception("E", "Q", "fire", ensuing: true),
  ]
  (facts, expected): (Str, Str) = each(
    (`{"rider": true}`, "no_grant: quake Q, fire"),
    (`{}`, "no_grant: quake Q, fire"),
    (`{"rider": false}`, "no_grant: fire"),
  )
  damage = damage_of("quake>fire", floor("fire"))
  expect summary(rule_on_facts(clauses, json.decode<Facts>(facts), damage, each(Rule.all)))
    == expected
}
