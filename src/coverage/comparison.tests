import random
import ./loss { Item }
import ./samples { deductible, exclusion, floor, grant, limit, loss_of, summary, terms }
import ./worlds { endorsed_policy_of, policy_of, random_clauses, random_losses }

test "only the parts whose verdicts change are listed" {
  var comparison = Comparison(
    policy_of([grant("N", "wind")]),
    policy_of([grant("G"), exclusion("X", "flood")]),
    :proximate,
  )
  comparison.add(loss_of("wind flood snow", [
    Item { ..floor("wind", 1), id: "fence" },
    Item { ..floor("snow", 20), id: "roof" },
    floor("flood", 300),
  ]))
  expect comparison.changes.map(change => change.after.item) == ["roof"]
  expect summary(comparison.changes[0].before.ruling) == "no_grant: snow"
  expect summary(comparison.changes[0].after.ruling) == "covered_cause: snow G"
  expect comparison.old_totals.covered == 1 and comparison.new_totals.covered == 21
}

test "clauses differ by what they say, and not by the order that they say it in" {
  before = [grant("A", "wind hail"), grant("B"), grant("C", "fire"), grant("D"), exclusion("X")]
  after = [
    grant("E"),
    exclusion("X", anti_concurrent: true),
    Clause { ..grant("D"), text: "We cover it." },
    grant("C", "fire smoke"),
    grant("A", "hail wind"),
  ]
  differences = Comparison(policy_of(before), policy_of(after), :proximate).clause_differences()
  expect differences.map(difference => "{difference.clause} {difference.revision.name}")
    == ["B removed", "C changed", "D reworded", "X changed", "E added"]
}

fn revisions(before: Clause, after: Clause) -> List<Revision> {
  Comparison(policy_of([before]), policy_of([after]), :proximate)
    .clause_differences()
    .map(difference => difference.revision)
}

fn with_terms(condition: Str, words: Str) -> Clause {
  listed = Terms.of(terms(words))
  match condition {
    "perils" => Clause { ..grant("G"), perils: listed }
    "after" => Clause { ..grant("G"), after: listed }
    else => Clause { ..grant("G"), property: listed }
  }
}

test "each condition's terms change a clause, but their order and repeats don't" {
  condition = each("perils", "after", "property")
  before = with_terms(condition, "a b")
  expect revisions(before, with_terms(condition, each("", "a", "a b c"))) == [:changed]
  expect revisions(before, with_terms(condition, "b a b")).is_empty()
}

test "the facts that a clause needs change it, but their order doesn't" {
  before = Clause { ..grant("G"), when: Map.of_pairs([("vacant", true), ("heated", false)]) }
  expect revisions(before, Clause {
    ..before,
    when: Map.of_pairs([("heated", true), ("vacant", true)]),
  }) == [:changed]

  expect revisions(before, Clause {
    ..before,
    when: Map.of_pairs([("heated", false), ("vacant", true)]),
  }).is_empty()
}

test "a limit is changed by its amount, its kind, or being per item" {
  after = each(limit("L", 5.01), deductible("L", 5), limit("L", 5, per_item: true))
  expect revisions(limit("L", 5), after) == [:changed]
  expect revisions(after, after).is_empty()
}

test "a deductible is changed by its waiver alone" {
  before = deductible("D", 5, waived_above: 100)
  after = deductible("D", 5, waived_above: each(none, 0, 100.01))
  expect revisions(before, after) == [:changed] and revisions(after, before) == [:changed]
  expect revisions(after, after).is_empty()
}

test "the changes account for every cent by which the totals differ" (seed: u64, rule: Rule) {
  var rng = random.new(seed)
  old_policy = endorsed_policy_of(edit rng, random_clauses(edit rng))
  new_policy = endorsed_policy_of(edit rng, random_clauses(edit rng))
  losses = random_losses(edit rng, 10)
  var comparison = Comparison(old_policy, new_policy, rule)
  for loss in losses { comparison.add(loss) }

  for Change { before, after, .. } in comparison.changes {
    expect before.verdict() != after.verdict()
    expect Part { ..before, ruling: after.ruling } == after
  }

  for verdict in Verdict.all {
    had = losses.sum(loss => decide(old_policy, rule, loss).totals.amount(verdict))
    has = losses.sum(loss => decide(new_policy, rule, loss).totals.amount(verdict))
    expect comparison.old_totals.amount(verdict) == had
      and comparison.new_totals.amount(verdict) == has

    lost = comparison.changes.filter(change => change.before.verdict() == verdict)
    gained = comparison.changes.filter(change => change.after.verdict() == verdict)
    expect had + gained.sum(change => change.after.amount)
      == has + lost.sum(change => change.before.amount)
  }
}
