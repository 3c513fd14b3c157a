// Reports for people to read.
import unicode
import ./coverage/amounts { Amount }
import ./coverage/causation { Rule, Ruling, Verdict }
import ./coverage/comparison { Change, ClauseDifference, Comparison }
import ./coverage/decision { Part }
import ./coverage/explanation { Ground }
import ./coverage/ledger { Ledger }
import ./coverage/payment { Payment }
import ./coverage/payout { Figure }
import ./coverage/policy { Policy }
import ./coverage/portfolio { Portfolio }
import ./coverage/pricing { PaymentChange, Pricing }
import ./coverage/review { Review }
import ./coverage/wording { Clause }

type Row = List<Text>

pub fn of_policy(policy: Policy) -> Text {
  clauses: List<Row> =
    policy.clauses.map(clause => [clause.id, policy.source(clause.id), meaning(clause)])
  removals: List<Row> = policy.removals.map(removal => [removal.clause, removal.endorsement])
  sections([
    "Policy: {title(policy)}\n",
    titled_table(["Clause", "From", "Meaning"], clauses),
    titled_table(["Removed", "By"], removals),
  ])
}

pub fn of_review(review: Review, portfolio: Portfolio) -> Text {
  var parts = List<Row>()
  for decision in review.decisions {
    for part in decision.parts {
      parts.push([
        decision.claim_id,
        label(part),
        money(part.amount),
        part.verdict().name,
        why(part.ruling),
      ])
    }
  }

  var totals: List<Row> =
    Verdict.all.map(verdict => [verdict.name, money(review.totals.amount(verdict))])
  totals.push(["claimed", money(review.totals.claimed)])
  sections([
    heading(review.policy, review.rule),
    titled_table(["Claim", "Item", "Amount", "Verdict", "Why"], parts, [:left, :left, :right]),
    titled_table(["Total", "Amount"], totals, [:left, :right]),
    unnamed_terms(portfolio, review.policy, "the policy"),
  ])
}

pub fn of_comparison(comparison: Comparison, portfolio: Portfolio) -> Text {
  changes = comparison.changes.flat_map(change_rows)
  before = comparison.old_totals
  after = comparison.new_totals
  var totals = Verdict.all.map(
    verdict => total_row(verdict.name, before.amount(verdict), after.amount(verdict))
  )
  totals.push(total_row("claimed", before.claimed, after.claimed))
  sections([
    heading_for_both(comparison.old_policy, comparison.new_policy, comparison.rule),
    difference_table(comparison.clause_differences()),
    if changes.is_empty() { "No verdict changes.\n" } else { "" },
    titled_table(["Claim", "Item", "Amount", "Verdict", "Why"], changes, [:left, :left, :right]),
    titled_table(["Total", "Old", "New", "Change"], totals, [:left, :right, :right, :right]),
    unnamed_by_each(portfolio, comparison.old_policy, comparison.new_policy),
  ])
}

pub fn of_ledger(ledger: Ledger, portfolio: Portfolio) -> Text {
  payments = ledger.payments.map(payment => payment_row([payment.claim_id], payment))
  totals: List<Row> =
    Figure.all.map(figure => [figure_name(figure), money(ledger.totals.amount(figure))])
  sections([
    heading(ledger.policy, ledger.rule),
    payment_table(["Claim"], payments),
    titled_table(["Total", "Amount"], totals, [:left, :right]),
    unnamed_terms(portfolio, ledger.policy, "the policy"),
  ])
}

pub fn of_pricing(pricing: Pricing, portfolio: Portfolio) -> Text {
  changes = pricing.changes.flat_map(payment_change_rows)
  before = pricing.old_totals
  after = pricing.new_totals
  totals = Figure.all.map(
    figure => total_row(figure_name(figure), before.amount(figure), after.amount(figure))
  )
  sections([
    heading_for_both(pricing.old_policy, pricing.new_policy, pricing.rule),
    difference_table(pricing.clause_differences()),
    if changes.is_empty() { "No payment changes.\n" } else { "" },
    payment_table(["Claim", "Policy"], changes),
    titled_table(["Total", "Old", "New", "Change"], totals, [:left, :right, :right, :right]),
    unnamed_by_each(portfolio, pricing.old_policy, pricing.new_policy),
  ])
}

fn heading(policy: Policy, rule: Rule) -> Text { "Policy: {title(policy)}\nRule: {rule.name}\n" }

fn heading_for_both(old_policy: Policy, new_policy: Policy, rule: Rule) -> Text {
  "Old: {title(old_policy)}\nNew: {title(new_policy)}\nRule: {rule.name}\n"
}

fn difference_table(differences: [ClauseDifference]) -> Text {
  rows: List<Row> = differences.map(each => [each.clause, each.revision.name])
  titled_table(["Clause", "Difference"], rows)
}

fn change_rows(change: Change) -> List<Row> {
  Change { claim_id, before, after } = change
  [
    [
      claim_id,
      label(before),
      money(before.amount),
      "was {before.verdict().name}",
      why(before.ruling),
    ],
    ["", "", "", "now {after.verdict().name}", why(after.ruling)],
  ]
}

fn payment_change_rows(change: PaymentChange) -> List<Row> {
  PaymentChange { before, after } = change
  [payment_row([before.claim_id, "old"], before), payment_row(["", "new"], after)]
}

fn payment_table(labels: Row, take rows: List<Row>) -> Text {
  headings: Row = ["Covered", "Deductible", "Over limit", "Paid", "At stake", "Why"]
  alignments = labels.map(_ => unicode.Align.left) + Figure.all.map(_ => unicode.Align.right)
  titled_table(labels + headings, rows, alignments)
}

fn payment_row(take labels: Row, payment: Payment) -> Row {
  labels + Figure.all.map(figure => money(payment.totals.amount(figure))) + [why_paid(payment)]
}

fn figure_name(figure: Figure) -> Text { figure.name.replace("_", " ") }

fn total_row(name: Str, before: Amount, after: Amount) -> Row {
  [
    name,
    money(before),
    money(after),
    "{if after > before { "+" } else { "" }}{money(after - before)}",
  ]
}

fn money(amount: Amount) -> Text { amount.text().with_commas() }

fn label(part: Part) -> Text {
  if part.share is some(cause) { "{part.item} ({cause} share)" } else { part.item }
}

fn why(ruling: Ruling) -> Text {
  var reasons = ruling.grounds.map(describe_ground)
  if not ruling.outweighed.is_empty() { reasons.push("outweighs [{ruling.outweighed.join(", ")}]") }
  if not ruling.unknown_facts.is_empty() {
    reasons.push("unknown: {ruling.unknown_facts.join(", ")}")
  }

  reasons.join("; ")
}

fn why_paid(payment: Payment) -> Text {
  var reasons = List<Text>()
  if payment.deducted_by is some(id) { reasons.push("deductible [{id}]") }
  if not payment.waived.is_empty() { reasons.push("waived [{payment.waived.join(", ")}]") }
  if not payment.limited_by.is_empty() {
    reasons.push("limited by [{payment.limited_by.join(", ")}]")
  }

  if not payment.unknown_facts.is_empty() {
    reasons.push("unknown: {payment.unknown_facts.join(", ")}")
  }

  reasons.join("; ")
}

fn describe_ground(ground: Ground) -> Text {
  status = match ground.status {
    :covered => "is covered"
    :excluded => "is excluded"
    :set_aside => "is set aside"
    :unaddressed => "has no grant"
    :has_exception => "has an exception"
  }

  citation = if ground.clauses.is_empty() { "" } else { " [{ground.clauses.join(", ")}]" }
  "{ground.cause} {status}{citation}"
}

fn unnamed_terms(portfolio: Portfolio, policy: Policy, called: Str) -> Text {
  unnamed = portfolio.unnamed_terms(policy.clauses)
  var note = ""
  if not unnamed.perils.is_empty() {
    note.add("Perils that {called} never names: {unnamed.perils.join(", ")}\n")
  }

  if not unnamed.property.is_empty() {
    note.add("Property that {called} never names: {unnamed.property.join(", ")}\n")
  }

  note
}

fn unnamed_by_each(portfolio: Portfolio, old_policy: Policy, new_policy: Policy) -> Text {
  unnamed_terms(portfolio, old_policy, "the old policy")
    + unnamed_terms(portfolio, new_policy, "the new policy")
}

fn title(policy: Policy) -> Text { policy.documents.join(" + ") }

fn meaning(clause: Clause) -> Text {
  var text: Text = match clause.effect.value {
    :grant => "covers"
    :exclusion(exclusion) => if exclusion.anti_concurrent {
      "excludes (anti-concurrent)"
    } else {
      "excludes"
    }
    :exception(exception) =>
      "lifts {exception.to}{if exception.ensuing { " (ensuing)" } else { "" }} for"
    :deductible(deductible) => "deducts {money(deductible.amount)} for"
    :limit(limit) =>
      "pays at most {money(limit.amount)}{if limit.per_item { " per item" } else { "" }} for"
  }

  text.add(if clause.perils is some(perils) { " {perils.join(" or ")}" } else { " any peril" })
  if clause.after is some(perils) { text.add(", after {perils.join(" or ")}") }
  if clause.property is some(kinds) { text.add(", to {kinds.join(" or ")}") }
  facts = clause.when.map((fact, needed) => if needed { "{fact}" } else { "not {fact}" })
  if not facts.is_empty() { text.add(", when {facts.join(" and ")}") }
  if clause.effect.value is :deductible(deductible) and deductible.waived_above is some(threshold) {
    text.add(", waived above {money(threshold)}")
  }

  text
}

// A table with no rows is left out.
fn titled_table(headings: [Text], take rows: List<Row>, alignments: [unicode.Align] = []) -> Text {
  if rows.is_empty() { return "" }
  rows.insert(0, headings)
  unicode.format_table(rows, alignments)
}

fn sections(take texts: List<Text>) -> Text {
  texts.retain(text => not text.is_empty())
  texts.join("\n")
}
