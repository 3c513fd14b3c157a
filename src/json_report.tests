// Reads reports on generated claims back, and compares them with what the library decided.
import random
import ./coverage/decision { decide }
import ./coverage/worlds { endorsed_policy_of, random_clauses, random_losses }

fn size_of(list: json.Node) -> Int { list.list(f: item => item.json()).size }

fn expect_part(entry: json.Node, part: Part) {
  expect entry.at("item").text() == part.item
  expect entry.at("share").as_text() == part.share
  expect entry.at("amount").json() == part.amount.text()
  expect entry.at("verdict").text() == part.verdict().name
  expect entry.at("reason").text() == part.ruling.reason.name
  expect entry.at("outweighed").json() == json.encode(part.ruling.outweighed)
  expect entry.at("unknown_facts").json() == json.encode(part.ruling.unknown_facts)
  expect size_of(entry.at("grounds")) == part.ruling.grounds.size
  for at, ground in part.ruling.grounds {
    written = entry.at("grounds").item(at)
    expect written.at("cause").text() == ground.cause
    expect written.at("status").text() == ground.status.name
    expect written.at("clauses").json() == json.encode(ground.clauses)
  }
}

fn expect_totals(entry: json.Node, parts: [Part]) {
  expect entry.at("claimed").json() == parts.sum(part => part.amount).text()
  for verdict in Verdict.all {
    expect entry.at(verdict.name).json()
      == parts.filter(part => part.verdict() == verdict).sum(part => part.amount).text()
  }
}

test "a review's report has every part of every claim, and their totals" (seed: u64, rule: Rule) {
  var rng = random.new(seed)
  policy = endorsed_policy_of(edit rng, random_clauses(edit rng))
  losses = random_losses(edit rng, 3)
  var review = Review(policy, rule)
  for loss in losses { review.add(loss) }

  report = json.parse(of_review(review, Portfolio()))
  expect report.at("rule").text() == rule.name and size_of(report.at("claims")) == losses.size
  expect_totals(
    report.at("summary").at("totals"),
    losses.flat_map(loss => decide(policy, rule, loss).parts),
  )
  for at, loss in losses {
    entry = report.at("claims").item(at)
    parts = decide(policy, rule, loss).parts
    expect entry.at("claim_id").text() == loss.id and size_of(entry.at("parts")) == parts.size
    expect_totals(entry.at("totals"), parts)
    for n, part in parts { expect_part(entry.at("parts").item(n), part) }
  }
}

test "a comparison's report has every change, and each side's totals" (seed: u64, rule: Rule) {
  var rng = random.new(seed)
  old_policy = endorsed_policy_of(edit rng, random_clauses(edit rng))
  new_policy = endorsed_policy_of(edit rng, random_clauses(edit rng))
  losses = random_losses(edit rng, 3)
  var comparison = Comparison(old_policy, new_policy, rule)
  for loss in losses { comparison.add(loss) }

  report = json.parse(of_comparison(comparison, Portfolio()))
  for (side, policy) in [("before", old_policy), ("after", new_policy)] {
    expect_totals(
      report.at(side).at("totals"),
      losses.flat_map(loss => decide(policy, rule, loss).parts),
    )
  }

  expect size_of(report.at("changes")) == comparison.changes.size
  for at, change in comparison.changes {
    entry = report.at("changes").item(at)
    expect entry.at("claim_id").text() == change.claim_id
    expect_part(entry.at("before"), change.before)
    expect_part(entry.at("after"), change.after)
  }
}
