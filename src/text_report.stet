// Reports for people to read.
import unicode
import ./coverage/policy { Policy }
import ./coverage/wording { Clause }

type Row = List<Text>

pub fn of_policy(policy: Policy) -> Text {
  clauses: List<Row> =
    policy.clauses.map(clause => [clause.id, policy.source(clause.id), meaning(clause)])
  removals: List<Row> = policy.removals.map(removal => [removal.clause, removal.endorsement])
  sections([
    "Policy: {title(policy)}\n",
    titled_table(["Clause", "From", "Meaning"], clauses),
    titled_table(["Removed", "By"], removals),
  ])
}

fn title(policy: Policy) -> Text { policy.documents.join(" + ") }

fn meaning(clause: Clause) -> Text {
  var text: Text = match clause.effect.value {
    :grant => "covers"
    :exclusion(exclusion) => if exclusion.anti_concurrent {
      "excludes (anti-concurrent)"
    } else {
      "excludes"
    }
    :exception(exception) =>
      "lifts {exception.to}{if exception.ensuing { " (ensuing)" } else { "" }} for"
  }

  text.add(if clause.perils is some(perils) { " {perils.join(" or ")}" } else { " any peril" })
  if clause.after is some(perils) { text.add(", after {perils.join(" or ")}") }
  if clause.property is some(kinds) { text.add(", to {kinds.join(" or ")}") }
  facts = clause.when.map((fact, needed) => if needed { "{fact}" } else { "not {fact}" })
  if not facts.is_empty() { text.add(", when {facts.join(" and ")}") }
  text
}

// A table with no rows is left out.
fn titled_table(headings: [Text], take rows: List<Row>, alignments: [unicode.Align] = []) -> Text {
  if rows.is_empty() { return "" }
  rows.insert(0, headings)
  unicode.format_table(rows, alignments)
}

fn sections(take texts: List<Text>) -> Text {
  texts.retain(text => not text.is_empty())
  texts.join("\n")
}
