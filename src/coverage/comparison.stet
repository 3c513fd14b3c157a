// Shows what a new wording changes: in its clauses, and in how past claims come out.
import ./causation { Rule }
import ./decision { Part, add_parts, decide }
import ./loss { Loss }
import ./names { Id, Terms }
import ./policy { Policy }
import ./totals { Totals }
import ./wording { Clause }

// A reworded clause differs only in its prose.
pub type Revision = added | removed | changed | reworded

pub data ClauseDifference { clause: Id, revision: Revision }

// One part of a claim, which the two policies give different verdicts.
pub data Change { claim_id: Id, before: Part, after: Part }

pub type Comparison {
  pub readonly rule: Rule,
  pub readonly old_policy: Policy,
  pub readonly new_policy: Policy,
  pub readonly old_totals: Totals = Totals.new(),
  pub readonly new_totals: Totals = Totals.new(),
  pub readonly changes: List<Change> = [],
}

pub fn Comparison.new(take old_policy: Policy, take new_policy: Policy, rule: Rule) -> Comparison {
  Comparison { rule, old_policy, new_policy }
}

// Decides a claim under both policies.
pub fn Comparison.add(edit self, loss: Loss) {
  claim if fails { identical(self, old self) }

  before = decide(@old_policy, @rule, loss).parts
  after = decide(@new_policy, @rule, loss).parts
  var old_totals = @old_totals, new_totals = @new_totals
  add_parts(edit old_totals, before)
  add_parts(edit new_totals, after)

  @old_totals = old_totals
  @new_totals = new_totals
  @changes.append(changes_between(loss.id, before, after))
}

// The parts line up, since how a claim is divided depends on the rule and not on the policy.
fn changes_between(claim_id: Id, before: [Part], after: [Part]) -> List<Change> {
  require before.size == after.size
  claim every change in result { change.before.verdict() != change.after.verdict() }
  claim every at, part in before {
    if part.verdict() != after[at].verdict() {
      any change in result {
        change.claim_id == claim_id and change.before == part and change.after == after[at]
      }
    }
  }

  var changes = List<Change>()
  for at, part in before {
    if part.verdict() != after[at].verdict() {
      changes.push(Change { claim_id, before: part, after: after[at] })
    }
  }

  changes
}

// Clauses are paired by their ids.
pub fn Comparison.clause_differences(self) -> List<ClauseDifference> {
  ids = Set.of((@old_policy.clauses + @new_policy.clauses).map(clause => clause.id))
  ids.filter_map(id => ClauseDifference {
    clause: id,
    revision: try revision_of(id, @old_policy, @new_policy),
  })
}

fn revision_of(id: Id, old_policy: Policy, new_policy: Policy) -> Revision? {
  before = old_policy.clauses.first_where(clause => clause.id == id) else return :added
  after = new_policy.clauses.first_where(clause => clause.id == id) else return :removed
  if normalized(before) != normalized(after) { return :changed }
  if before.text == after.text { none } else { :reworded }
}

fn normalized(clause: Clause) -> Clause {
  Clause {
    ..clause,
    perils: in_order(clause.perils),
    after: in_order(clause.after),
    property: in_order(clause.property),
    text: none,
  }
}

fn in_order(terms: Terms?) -> Terms? { Set.of(try terms).keys().sorted() }
