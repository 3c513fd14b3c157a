// Assembles the effective policy: a wording, as its endorsements leave it.
import json { Json }
import ./names { Id }
import ./wording { Clause, Wording }

pub data Endorsement { name: Id, amendments: List<Amendment> }

// A replacement takes the place of the clause that has its id.
pub type Amendment = add(Clause) | replace(Clause) | remove(Id)

pub Endorsement is Json

// A clause that's no longer in force, and the endorsement that ended it.
pub data Removal { clause: Id, endorsement: Id }

pub type Policy {
  pub readonly documents: List<Id>,  // the names of the wording and its endorsements
  pub readonly clauses: List<Clause> = [],
  pub readonly removals: List<Removal> = [],
  sources: Map<Id, Id> = Map(),  // for each id ever used, the document that last wrote its clause
}
  claim every clause in @clauses { @sources.has(clause.id) }

  // A citation names just one clause, and never one that the policy lists as removed.
  claim @clauses.all_distinct(clause => clause.id)
  claim every removal in @removals {
    @sources.has(removal.clause) and every clause in @clauses { clause.id != removal.clause }
  }

pub data PolicyError { document: Id, clause: Id, problem: Problem }

pub type Problem = id_taken | not_in_force | no_exclusion | exception_to_removed(Id)

pub PolicyError is Shown {
  fn text(self) -> Text {
    problem: Text = match @problem {
      :id_taken => "has an id that's already been used"
      :not_in_force => "can't be amended, since it isn't in force"
      :no_exclusion => "is an exception to something that isn't an exclusion"
      :exception_to_removed(id) => "is an exception to {id}, which has already been removed"
    }

    "{@document}: clause {@clause} {problem}"
  }
}

pub spec fn Endorsement.removes(self, id: Id) -> Bool { @amendments.has(:remove(id)) }

// The amendment at this position writes an exception to that clause.
pub spec fn Endorsement.writes_exception(self, at: Int, to: Id) -> Bool {
  @amendments.get(at) is some(:add(clause) | :replace(clause))
    and clause.effect.value is :exception(exception)
    and exception.to == to
}

// One of the amendments before this position removes the clause.
pub spec fn Endorsement.removes_before(self, at: Int, id: Id) -> Bool {
  any earlier, amendment in @amendments { earlier < at and amendment == :remove(id) }
}

// The clause is an exception, and none of the clauses is its exclusion.
pub spec fn is_orphan(clause: Clause, clauses: [Clause]) -> Bool {
  clause.effect.value is :exception(exception)
    and not any other in clauses { other.id == exception.to and other.is_exclusion() }
}

// Applies the endorsements in order.
pub fn Policy.assemble(wording: Wording, endorsements: [Endorsement]) -> Policy {
  // A removed clause stays out, whatever the later amendments do.
  claim if succeeds {
    every clause in result.clauses {
      every endorsement in endorsements { not endorsement.removes(clause.id) }
    }
  }

  // An exception doesn't outlive its exclusion.
  claim if succeeds {
    every clause in result.clauses { not is_orphan(clause, result.clauses) }
  }

  // No exception was written to a clause that an earlier amendment removed, in any endorsement.
  claim if succeeds {
    every at, endorsement in endorsements {
      every step: Int, id: Id {
        if endorsement.writes_exception(step, id) {
          not endorsement.removes_before(step, id)
            and every earlier in endorsements[..at] { not earlier.removes(id) }
        }
      }
    }
  }

  var policy = Policy { documents: [wording.name] }
  for clause in wording.clauses { policy.amend(:add(clause), wording.name) }
  for endorsement in endorsements { policy.endorse(endorsement) }

  policy.check_exceptions()
  policy
}

// The document that gave one of this policy's clauses its present form.
pub fn Policy.source(self, clause: Id) -> Id {
  @sources.get(clause) else panic("the clause isn't from this policy")
}

// The id is neither in force nor free to be used again.
spec fn Policy.has_retired(self, id: Id) -> Bool {
  @sources.has(id) and every clause in @clauses { clause.id != id }
}

spec fn Policy.has_lapsed_exception(self) -> Bool {
  any clause in @clauses {
    any removal in @removals { clause.is_exception_to(removal.clause) }
  }
}

fn Policy.endorse(edit self, endorsement: Endorsement) {
  claim if succeeds {
    every id: Id {
      if (old self).has_retired(id) or endorsement.removes(id) { @has_retired(id) }
    }
  }

  // It writes no exception to a clause that's gone, by name or along with an exclusion.
  claim if succeeds {
    every at: Int, id: Id {
      if endorsement.writes_exception(at, id) {
        not (old self).has_retired(id) and not endorsement.removes_before(at, id)
      }
    }
  }

  // An exception goes with its exclusion, so the next endorsement finds nothing to bring back.
  claim if succeeds { not @has_lapsed_exception() }

  // Nothing that's listed as removed is ever struck off that list.
  claim (old @removals).is_prefix_of(@removals)

  @documents.push(endorsement.name)
  for amendment in endorsement.amendments {
    @check_target(amendment, endorsement.name)
    @amend(amendment, endorsement.name)
  }

  @remove_lapsed_exceptions()
}

// An exception to a clause that's gone would lapse at once, and its author would never know.
fn Policy.check_target(self, amendment: Amendment, document: Id) {
  if amendment is :add(clause) | :replace(clause)
      and clause.effect.value is :exception(exception)
      and @is_gone(exception.to) {
    fail PolicyError { document, clause: clause.id, problem: :exception_to_removed(exception.to) }
  }
}

// The clause was removed, or is an exception that's due to lapse with one that was.
fn Policy.is_gone(self, id: Id) -> Bool {
  claim if @has_retired(id) { result }

  at = @position(id) else return @sources.has(id)
  if @clauses[at].effect.value is not :exception(_) { return false }

  var settled = copy self
  settled.remove_lapsed_exceptions()
  settled.position(id) is none
}

fn Policy.amend(edit self, amendment: Amendment, document: Id) {
  claim if succeeds {
    every id: Id {
      if (old self).has_retired(id) or amendment == :remove(id) { @has_retired(id) }
    }
  }

  match amendment {
    :add(clause) => {
      // A removed clause's id stays taken, so that no citation can be mistaken for that clause.
      if @sources.has(clause.id) {
        fail PolicyError { document, clause: clause.id, problem: :id_taken }
      }

      @sources[clause.id] = document
      @clauses.push(clause)
    }
    :replace(clause) => {
      at = @position(clause.id)
        else fail PolicyError { document, clause: clause.id, problem: :not_in_force }
      @sources[clause.id] = document
      @clauses[at] = clause
    }
    :remove(id) => {
      if @position(id) is none {
        fail PolicyError { document, clause: id, problem: :not_in_force }
      }

      @remove(id, document)
    }
  }
}

fn Policy.position(self, id: Id) -> Int? { @clauses.find_where(clause => clause.id == id) }

fn Policy.remove(edit self, id: Id, endorsement: Id) {
  proved require @sources.has(id)

  @clauses.retain(clause => clause.id != id)
  @removals.push(Removal { clause: id, endorsement })
}

// An exception lapses with its exclusion. This waits for an endorsement's last amendment, so that
// the same endorsement may still remove the exception by name, or turn it to another exclusion.
fn Policy.remove_lapsed_exceptions(edit self) {
  claim not @has_lapsed_exception()
  claim every id: Id {
    if (old self).has_retired(id) { @has_retired(id) }
  }

  while @next_lapse() is some(lapse) { @remove(lapse.clause, lapse.endorsement) }
}

// The first exception to a removed clause, and the endorsement that removed that clause.
fn Policy.next_lapse(self) -> Removal? {
  claim if result is some(lapse) { @sources.has(lapse.clause) } else { not @has_lapsed_exception() }

  for clause in @clauses {
    if @removals.first_where(each => clause.is_exception_to(each.clause)) is some(removal) {
      return Removal { clause: clause.id, endorsement: removal.endorsement }
    }
  }

  none
}

// This waits for the last endorsement, so that an exception may be written before its exclusion.
fn Policy.check_exceptions(self) {
  for clause in @clauses {
    :exception(exception) = clause.effect.value else continue
    if not @clauses.any(other => other.id == exception.to and other.is_exclusion()) {
      fail PolicyError { document: @source(clause.id), clause: clause.id, problem: :no_exclusion }
    }
  }
}
