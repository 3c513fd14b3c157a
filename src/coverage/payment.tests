import ./amounts { Amount }
import ./loss { Item }
import ./samples { deductible, exception, exclusion, floor, grant, limit, loss_of }
import ./totals { TooLarge }
import ./worlds { policy_of }

fn paid_for(clauses: [Clause], loss: Loss, rule: Rule = :proximate) -> Payment {
  pay(policy_of([grant("G")] + clauses), rule, loss)
}

fn if_vacant(clause: Clause) -> Clause {
  Clause { ..clause, when: Map.of_pairs([("vacant", true)]) }
}

test "a deductible or a limit applies through a cause that's excluded or set aside" {
  quake: List<Clause> = each(
    [exclusion("X", "quake")],
    [exclusion("X", "quake"), exception("E", "X", "fire", ensuing: true)],
  )
  loss = loss_of("quake>fire", [floor("fire")])
  expect paid_for(quake + [deductible("D", 30, "quake")], loss, :concurrent).totals.paid == 70
  expect paid_for(quake + [limit("L", 30, "quake")], loss, :concurrent).totals.paid == 30
}

test "a share is only under the limits of its own causes" {
  item = Item { ..floor("wind fire"), shares: Map.of_pairs([("wind", 1), ("fire", 1)]) }
  loss = loss_of("wind fire", [item])
  expect paid_for([limit("L", 10, "wind")], loss, :apportioned).totals.paid == 60
  expect paid_for([limit("L", 10, "wind")], loss, :proximate).totals.paid == 10
}

test "a doubt is named for a covered part, even if nothing turns on it" {
  payment = paid_for([if_vacant(limit("L", 500))], loss_of("wind", [floor("wind", each(0, 100))]))
  expect payment.unknown_facts == ["vacant"] and payment.totals.at_stake == 0
}

test "a doubt isn't named for a disputed part, and doesn't lessen what's at stake" {
  clauses = [exclusion("X", "rot"), if_vacant(limit("L", 5)), deductible("D", 10)]
  payment = paid_for(clauses, loss_of("wind rot", [floor("wind rot")]))
  expect payment.unknown_facts.is_empty() and payment.totals.at_stake == 90
}

// Covering "a" would use up both limits, which leaves nothing for the other two.
test "nothing is at stake if winning a dispute would pay less" {
  clauses = [
    exclusion("X", "rot"),
    limit("K", 10, "wind"),
    limit("L", 10, "fire"),
    limit("M", 10, "hail"),
    limit("N", 10, "smoke"),
  ]
  payment = paid_for(clauses, loss_of("wind fire hail smoke rot", [
    Item { ..floor("wind fire rot", 20), id: "a" },
    Item { ..floor("wind hail", 20), id: "b" },
    Item { ..floor("fire smoke", 20), id: "c" },
  ]))
  expect payment.totals.paid == 20 and payment.totals.at_stake == 0
}

test "the largest claim is paid, and a larger one is refused even if little of it is covered" {
  most = Amount.units(Int.max_value())
  clauses = [exclusion("X", "rot"), deductible("D", 0.01), limit("L", most)]
  expect paid_for(clauses, loss_of("wind", [floor("wind", most)])).totals.paid == most - 0.01
  too_large = loss_of("wind rot", [floor("rot", most), Item { ..floor("wind", 0.01), id: "roof" }])
  expect paid_for(clauses, too_large) fails TooLarge {}
}
