// Shows what a new wording changes: in its clauses, and in how past claims come out.
import ./causation { Rule, Verdict }
import ./decision { Part, add_parts, amount_with, decide }
import ./loss { Loss }
import ./names { Id, Terms }
import ./policy { Policy }
import ./totals { Totals }
import ./wording { Clause }

// A reworded clause differs only in its prose.
pub type Revision = added | removed | changed | reworded

pub data ClauseDifference { clause: Id, revision: Revision }

// One part of a claim, which the two policies give different verdicts.
pub data Change { claim_id: Id, before: Part, after: Part }

pub type Comparison {
  pub readonly rule: Rule,
  pub readonly old_policy: Policy,
  pub readonly new_policy: Policy,
  pub readonly old_totals: Totals = Totals.new(),
  pub readonly new_totals: Totals = Totals.new(),
  pub readonly changes: List<Change> = [],
}
  claim @old_totals.claimed == @new_totals.claimed
  claim every change in @changes {
    is_same_damage(change.before, change.after)
      and change.before.verdict() != change.after.verdict()
  }

  // The changes account for every cent by which the totals differ.
  claim every verdict: Verdict {
    @new_totals.amount(verdict).units
      == @old_totals.amount(verdict).units + amount_gained(verdict, @changes)
  }

pub spec fn is_same_damage(one: Part, other: Part) -> Bool {
  one.item == other.item and one.share == other.share and one.amount == other.amount
}

pub spec fn amount_gained(verdict: Verdict, changes: [Change]) -> Int {
  changes.sum(change => change.after.amount_if(verdict) - change.before.amount_if(verdict))
}

pub spec fn line_up(before: [Part], after: [Part]) -> Bool {
  before.size == after.size and every at, part in before { is_same_damage(part, after[at]) }
}

// There's one change for each part whose verdict differs, and no other.
pub spec fn are_the_changes(
  changes: [Change],
  claim_id: Id,
  before: [Part],
  after: [Part],
) -> Bool {
  if before.size != after.size { return false }
  differing = range_list(0, before.size).filter(at => before[at].verdict() != after[at].verdict())
  changes.size == differing.size and every n, at in differing {
    changes[n].claim_id == claim_id
      and changes[n].before == before[at]
      and changes[n].after == after[at]
  }
}

pub fn Comparison.new(take old_policy: Policy, take new_policy: Policy, rule: Rule) -> Comparison {
  Comparison { rule, old_policy, new_policy }
}

// Decides a claim under both policies.
pub fn Comparison.add(edit self, loss: Loss) {
  spec claimed = old @old_totals.claimed.units + loss.items.sum(item => item.amount.units)

  claim if claimed > Int.max_value() {
    fails
  } else {
    succeeds and @old_totals.claimed.units == claimed
  }

  claim if fails { identical(self, old self) }
  claim identical((@rule, @old_policy, @new_policy), old (@rule, @old_policy, @new_policy))
  claim if succeeds {
    was = decide(@old_policy, @rule, loss)
    now = decide(@new_policy, @rule, loss)
    (old @changes).is_prefix_of(@changes)
      and are_the_changes(@changes[(old @changes).size..], loss.id, was.parts, now.parts)
      and every verdict: Verdict {
        @old_totals.amount(verdict).units
          == (old @old_totals).amount(verdict).units + was.totals.amount(verdict).units
      }
  }

  before = decide(@old_policy, @rule, loss).parts
  after = decide(@new_policy, @rule, loss).parts
  var old_totals = @old_totals, new_totals = @new_totals
  add_parts(edit old_totals, before)
  add_parts(edit new_totals, after)

  @old_totals = old_totals
  @new_totals = new_totals
  @changes.append(changes_between(loss.id, before, after))
}

fn changes_between(claim_id: Id, before: [Part], after: [Part]) -> List<Change> {
  proved require line_up(before, after)
  claim are_the_changes(result, claim_id, before, after)
  claim every change in result {
    is_same_damage(change.before, change.after)
      and change.before.verdict() != change.after.verdict()
  }

  claim every verdict: Verdict {
    amount_gained(verdict, result) == amount_with(verdict, after) - amount_with(verdict, before)
  }

  var changes = List<Change>()
  for at, part in before {
    if part.verdict() != after[at].verdict() {
      changes.push(Change { claim_id, before: part, after: after[at] })
    }
  }

  changes
}

pub fn Comparison.clause_differences(self) -> List<ClauseDifference> {
  differences_between(@old_policy, @new_policy)
}

// Clauses are paired by their ids.
pub fn differences_between(old_policy: Policy, new_policy: Policy) -> List<ClauseDifference> {
  ids = Set.of((old_policy.clauses + new_policy.clauses).map(clause => clause.id))
  ids.filter_map(id => ClauseDifference {
    clause: id,
    revision: try revision_of(id, old_policy, new_policy),
  })
}

fn revision_of(id: Id, old_policy: Policy, new_policy: Policy) -> Revision? {
  before = old_policy.clauses.first_where(clause => clause.id == id) else return :added
  after = new_policy.clauses.first_where(clause => clause.id == id) else return :removed
  if normalized(before) != normalized(after) { return :changed }
  if before.text == after.text { none } else { :reworded }
}

fn normalized(clause: Clause) -> Clause {
  Clause {
    ..clause,
    perils: in_order(clause.perils),
    after: in_order(clause.after),
    property: in_order(clause.property),
    text: none,
  }
}

fn in_order(terms: Terms?) -> Terms? { Set.of(try terms).keys().sorted() }
