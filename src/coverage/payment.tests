import ./amounts { Amount, Money }
import ./loss { Item }
import ./samples { deductible, exception, exclusion, floor, grant, limit, loss_of, needing }
import ./totals { TooLarge }
import ./worlds { policy_of }

fn paid_for(clauses: [Clause], loss: Loss, rule: Rule = :proximate) -> Payment {
  pay(policy_of([grant("G")] + clauses), rule, loss)
}

test "a deductible or a limit applies through a cause that's excluded or set aside" {
  quake: List<Clause> = each(
    [exclusion("X", "quake")],
    [exclusion("X", "quake"), exception("E", "X", "fire", ensuing: true)],
  )
  loss = loss_of("quake>fire", [floor("fire")])
  expect paid_for(quake + [deductible("D", 30, "quake")], loss, :concurrent).totals.paid == 70
  expect paid_for(quake + [limit("L", 30, "quake")], loss, :concurrent).totals.paid == 30
}

test "a share is only under the limits of its own causes" {
  item = Item { ..floor("wind fire"), shares: Map.of_pairs([("wind", 1), ("fire", 1)]) }
  loss = loss_of("wind fire", [item])
  expect paid_for([limit("L", 10, "wind")], loss, :apportioned).totals.paid == 60
  expect paid_for([limit("L", 10, "wind")], loss, :proximate).totals.paid == 10
}

test "only the rules that follow chains let a dominant cause escape another's limit" {
  (rule, paid): (Rule, Money) =
    each((:proximate, 100), (:apportioned, 100), (:concurrent, 10), (:anti_concurrent, 10))
  loss = loss_of("fire>mold", [Item { ..floor("fire mold"), dominant: "fire" }])
  expect paid_for([limit("L", 10, "mold")], loss, rule).totals.paid == paid
}

test "a doubt is named for a covered part, even if nothing turns on it" {
  payment =
    paid_for([needing("vacant", limit("L", 500))], loss_of("wind", [floor("wind", each(0, 100))]))
  expect payment.unknown_facts == ["vacant"] and payment.totals.at_stake == 0
}

test "a disputed part's doubtful limit isn't named, and doesn't lessen what's at stake" {
  clauses = [exclusion("X", "rot"), needing("vacant", limit("L", 5)), deductible("D", 10)]
  payment = paid_for(clauses, loss_of("wind rot", [floor("wind rot")]))
  expect payment.unknown_facts.is_empty() and payment.totals.at_stake == 90
}

// Covering "a" would use up both limits, which leaves nothing for the other two.
test "nothing is at stake if winning a dispute would pay less" {
  clauses = [
    exclusion("X", "rot"),
    limit("K", 10, "wind"),
    limit("L", 10, "fire"),
    limit("M", 10, "hail"),
    limit("N", 10, "smoke"),
  ]
  payment = paid_for(clauses, loss_of("wind fire hail smoke rot", [
    Item { ..floor("wind fire rot", 20), id: "a" },
    Item { ..floor("wind hail", 20), id: "b" },
    Item { ..floor("fire smoke", 20), id: "c" },
  ]))
  expect payment.totals.paid == 20 and payment.totals.at_stake == 0
}

test "the largest claim is paid, and a larger one is refused even if little of it is covered" {
  most = Amount.units(Int.max_value())
  clauses = [exclusion("X", "rot"), deductible("D", 0.01), limit("L", most)]
  expect paid_for(clauses, loss_of("wind", [floor("wind", most)])).totals.paid == most - 0.01
  too_large = loss_of("wind rot", [floor("rot", most), Item { ..floor("wind", 0.01), id: "roof" }])
  expect paid_for(clauses, too_large) fails TooLarge {}
}

test "a deductible is waived by a cent more than its threshold, and not by that amount" {
  threshold: Money = each(0, 5, 100, Amount.units(Int.max_value() - 1))
  clauses = [deductible("D", 10, waived_above: threshold)]
  even = paid_for(clauses, loss_of("wind", [floor("wind", threshold)]))
  expect even.waived.is_empty() and even.totals.deductible == min(threshold, 10)
  over = paid_for(clauses, loss_of("wind", [floor("wind", threshold + 0.01)]))
  expect over.waived == ["D"] and over.deducted_by is none and over.totals.paid == threshold + 0.01
}

test "every waived deductible is listed in order, and the harshest of the rest is taken" {
  clauses = [
    deductible("a", 50, waived_above: 99),
    deductible("small", 10),
    deductible("Z", 0, waived_above: 0),
    deductible("kept", 20, waived_above: 100),
    deductible("fire", 90, "fire", waived_above: 0),
  ]
  payment = paid_for(clauses, loss_of("wind", [floor("wind")]))
  expect payment.waived == ["Z", "a"] and payment.deducted_by == "kept"
  expect payment.totals.paid == 80
}

test "a waiver pays no more than the limit, and goes by the loss before that limit" {
  (amount, gained, over_limit): (Money, Money, Money) =
    each((200_000, 500, 0), (200_200, 300, 200), (200_500, 0, 500), (250_000, 0, 50_000))
  loss = loss_of("wind", [floor("wind", amount)])
  before = paid_for([limit("L", 200_000), deductible("D", 500)], loss)
  after = paid_for([limit("L", 200_000), deductible("D", 500, waived_above: amount - 1)], loss)
  expect after.waived == ["D"] and after.totals.paid == 200_000
  expect after.totals.paid - before.totals.paid == gained and after.totals.over_limit == over_limit
}

test "a deductible that's in doubt is waived, and its unknown facts are still named" {
  clauses = [needing("vacant", deductible("D", 10, waived_above: 50))]
  payment = paid_for(clauses, loss_of("wind", [floor("wind")]))
  expect payment.waived == ["D"] and payment.unknown_facts == ["vacant"]
  expect payment.totals.paid == 100 and payment.totals.at_stake == 0
}

test "a disputed part counts towards a waiver only in what's at stake" {
  clauses = [exclusion("X", "rot"), deductible("D", 10, waived_above: 100)]
  loss = loss_of("wind rot", [floor("wind"), Item { ..floor("wind rot", 1), id: "porch" }])
  payment = paid_for(clauses, loss)
  expect payment.waived.is_empty() and payment.totals.paid == 90 and payment.totals.at_stake == 11
}

test "a waiver may hand over to a deductible that takes more, and still pays more" {
  others = [deductible("E", 20, "fire"), limit("L", 15, "fire")]
  loss = loss_of("wind fire", [floor("wind", 50), Item { ..floor("fire", 33), id: "ring" }])
  before = paid_for(others + [deductible("D", 5, "wind")], loss)
  after = paid_for(others + [deductible("D", 5, "wind", waived_above: 0)], loss)
  expect before.deducted_by == "D" and before.totals.paid == 60
  expect after.deducted_by == "E" and after.totals.paid == 63
}

test "what's at stake doesn't count on loss over another part's limit to absorb a deductible" {
  clauses = [exclusion("X", "rot"), deductible("D", 20, "wind"), limit("L", 15, "fire")]
  items = [floor("wind", 50), Item { ..floor("fire rot", 90), id: "ring" }]
  payment = paid_for(clauses, loss_of("wind fire rot", items))
  expect payment.totals.paid == 30 and payment.totals.at_stake == 15
}
