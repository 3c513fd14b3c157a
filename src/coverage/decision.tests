import ./amounts { Amount }
import ./loss { Item }
import ./policy { Amendment }
import ./samples { exclusion, floor, grant, loss_of, summary }
import ./totals { TooLarge }

fn storm_policy(amendments: [Amendment] = []) -> Policy {
  wording = Wording { name: "form", clauses: [grant("G"), exclusion("X", "flood")] }
  Policy.assemble(wording, [Endorsement { name: "e1", amendments }])
}

fn shared_floor(amount: Money, wind: Int, flood: Int) -> Item {
  Item { ..floor("wind flood", amount), shares: Map.of_pairs([("wind", wind), ("flood", flood)]) }
}

fn Decision.split(self) -> Text {
  "{@totals.covered} + {@totals.excluded} + {@totals.disputed} = {@totals.claimed}"
}

test "each item is decided by its own causes" {
  loss = loss_of("wind flood", [
    Item { ..floor("wind", 1), id: "roof" },
    Item { ..floor("flood", 20), id: "cellar" },
    floor("wind flood", 300),
  ])
  expect decide(storm_policy(), :proximate, loss).split() == "1.00 + 20.00 + 300.00 = 321.00"
}

test "a removed clause no longer decides" {
  loss = loss_of("flood", [floor("flood")])
  decision = decide(storm_policy([:remove("X")]), each(Rule.all), loss)
  expect summary(decision.parts[0].ruling) == "covered_cause: flood G"
}

test "only the apportioned rule splits an item, and it loses no cent" {
  loss = loss_of("wind flood", [shared_floor(100, 1, 2)])
  expect decide(storm_policy(), :apportioned, loss).split() == "33.33 + 66.67 + 0.00 = 100.00"
  expect decide(storm_policy(), :proximate, loss).split() == "0.00 + 0.00 + 100.00 = 100.00"
}

test "an odd cent between equal shares goes to the cause whose id sorts first" {
  loss = loss_of("wind flood", [shared_floor(0.01, 1, 1)])
  expect decide(storm_policy(), :apportioned, loss).split() == "0.00 + 0.01 + 0.00 = 0.01"
}

test "an anti-concurrent exclusion takes only the share that its cause led to" {
  policy = storm_policy([:replace(exclusion("X", "flood", anti_concurrent: true))])
  loss = loss_of("wind flood", [shared_floor(100, 3, 1)])
  expect decide(policy, :apportioned, loss).split() == "75.00 + 25.00 + 0.00 = 100.00"
}

test "the largest amount can be split, and a larger total is refused" {
  most = Int.max_value()
  largest = shared_floor(Amount.units(most), most, most)
  expect decide(storm_policy(), :apportioned, loss_of("wind flood", [largest])).totals.claimed.units
    == most
  too_large = loss_of("wind flood", [largest, Item { ..floor("wind", 0.01), id: "roof" }])
  expect decide(storm_policy(), :apportioned, too_large) fails TooLarge {}
}

expect decide(storm_policy(), :proximate, loss_of("", [])).split() == "0.00 + 0.00 + 0.00 = 0.00"
