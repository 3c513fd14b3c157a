import random
import ./coverage/causation { Rule }
import ./coverage/worlds { endorsed_policy_of, random_clauses, random_losses }

// The ids that a row has in square brackets.
fn citations_in(row: Str) -> List<Text> {
  row.split('[').list()[1..].flat_map(rest => rest.cut(']').0.split_text(", ").map(id => Text(id)))
}

test "each part has a row, with its amount, its verdict and all that it cites" (
  seed: u64,
  rule: Rule,
) {
  var rng = random.new(seed)
  var review = Review(endorsed_policy_of(edit rng, random_clauses(edit rng)), rule)
  for loss in random_losses(edit rng, 3) { review.add(loss) }

  report = of_review(review, Portfolio())
  rows = report.split_text("\n\n").list()[1].lines()[1..]
  parts =
    review.decisions.flat_map(decision => decision.parts.map(part => (decision.claim_id, part)))
  expect rows.size == parts.size
  for at, (claim_id, part) in parts {
    share = if part.share is some(cause) { " ({cause} share)" } else { "" }
    expect rows[at].words()
      .list()
      .join(" ")
      .starts_with("{claim_id} {part.item}{share} {part.amount} {part.verdict().name} ")

    cited = part.ruling.grounds.flat_map(ground => ground.clauses) + part.ruling.outweighed
    expect citations_in(rows[at]) == cited.map(id => Text(id))
    expect (rows[at].cut_text("unknown: ").1 else "") == part.ruling.unknown_facts.join(", ")
  }
}
