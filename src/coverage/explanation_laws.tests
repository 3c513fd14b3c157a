// Checks what rulings on generated claims say of their causes and clauses, mostly by the slow
// model.
import ./causation { Rule, Ruling, Verdict }
import ./decision { Part }
import ./explanation { Ground }
import ./names { Id, Term, Terms }
import ./verdict_model { Model, models_of_parts }
import ./wording { Clause }
import ./worlds { fact_names, in_ensuing_worlds, in_random_worlds, parts_of, with_facts_forgotten }

test "all that a ruling says of a cause or a clause is true" (seed: u64, rule: Rule) {
  in_ensuing_worlds(seed, (clauses, filed, _) => {
    models = models_of_parts(clauses, filed, rule)
    for at, part in parts_of(clauses, filed, rule) {
      model = models[at]
      expect not part.ruling.grounds.is_empty()
      for Ground { cause, status, clauses: cited } in part.ruling.grounds {
        expect model.causes().has(cause)
        if status == :set_aside and part.ruling.reason == :no_grant {
          expect cited.all(
            id => clauses.any(each => each.id == id and model.is_set_aside_by(each, cause, rule))
          )
        } else {
          expect cited.all(
            id => clauses.any(each => each.id == id and model.bears_on(each, cause, rule))
          )
        }

        if status == :has_exception {
          expect model.status(cause, rule) is :excluded | :unaddressed and not cited.is_empty()
          expect clauses.all(each => each.effect.value is :exception(_) or not cited.has(each.id))
        } else {
          expect status.name == model.status(cause, rule).name
        }
      }

      standing = clauses.filter(clause => model.causes().any(id => model.stands(clause, id)))
      is_overridden = standing.any(clause => {
        clause.effect.value is :exclusion(exclusion) and exclusion.anti_concurrent
      })

      expect (part.ruling.reason == :anti_concurrent_exclusion) == is_overridden
      if part.verdict() == :excluded {
        blames_a_cause = part.ruling.grounds.any(ground => ground.status == :excluded)
        expect (part.ruling.reason == :no_grant) != blames_a_cause
      }

      expect part.ruling.outweighed.sorted()
        == if part.verdict() == :covered { standing.map(clause => clause.id).sorted() } else { [] }
    }
  })
}

test "only exclusions are blamed, and no entry is repeated, whatever facts are unknown" (
  seed: u64,
  rule: Rule,
) {
  in_random_worlds(seed, (clauses, filed, edit rng) => {
    vague = with_facts_forgotten(edit rng, filed)
    models = models_of_parts(clauses, vague, rule)
    for at, Part { ruling, .. } in parts_of(clauses, vague, rule) {
      expect Set.of(ruling.grounds).size == ruling.grounds.size
      for Ground { cause, status, clauses: cited } in ruling.grounds {
        if status == :unaddressed { expect cited.is_empty() }
        if status != :excluded { continue }
        exclusions =
          clauses.filter(clause => clause.is_exclusion() and models[at].might_apply(clause, cause))
        expect not cited.is_empty() and cited.all(id => exclusions.any(each => each.id == id))
      }
    }
  })
}

test "a verdict cites no clause that's in doubt, and only a dispute asks for facts" (
  seed: u64,
  rule: Rule,
) {
  in_random_worlds(seed, (clauses, filed, edit rng) => {
    vague = with_facts_forgotten(edit rng, filed)
    unknown = fact_names.filter(fact => vague.facts.get(fact) is not some(some(_)))
    models = models_of_parts(clauses, filed, rule)
    for at, Part { ruling, .. } in parts_of(clauses, vague, rule) {
      expect ruling.unknown_facts.all(fact => unknown.has(fact))
      if ruling.reason == :unknown_facts { expect not ruling.unknown_facts.is_empty() }
      if ruling.reason.verdict == :disputed { continue }

      expect ruling.unknown_facts.is_empty()
      cited = ruling.grounds.flat_map(ground => ground.clauses) + ruling.outweighed
      for clause in clauses {
        if cited.has(clause.id) { expect not unknown.any(fact => clause.when.has(fact)) }
        if ruling.outweighed.has(clause.id) {
          expect models[at].causes().any(id => models[at].stands(clause, id))
        }
      }
    }
  })
}

test "an item with no grant names each exclusion whose removal would help it" (
  seed: u64,
  rule: Rule,
) {
  in_ensuing_worlds(seed, (clauses, filed, edit rng) => {
    vague = with_facts_forgotten(edit rng, filed)
    parts = parts_of(clauses, vague, rule)
    for removed in clauses.filter(clause => clause.is_exclusion()) {
      rest =
        clauses.filter(clause => clause.id != removed.id and not clause.is_exception_to(removed.id))
      for at, helped in parts_of(rest, vague, rule) {
        if parts[at].ruling.reason != :no_grant or helped.verdict() == :excluded { continue }
        expect parts[at].ruling.grounds.any(ground => ground.clauses.has(removed.id))
      }
    }
  })
}

test "only an item with no grant names the exclusions that set its causes aside" (
  seed: u64,
  rule: Rule,
) {
  in_ensuing_worlds(seed, (clauses, filed, edit rng) => {
    vague = with_facts_forgotten(edit rng, filed)
    models = models_of_parts(clauses, vague, rule)
    exclusions = clauses.filter(clause => clause.is_exclusion()).map(clause => clause.id)
    for at, Part { ruling, .. } in parts_of(clauses, vague, rule) {
      set_aside = ruling.grounds.filter(ground => ground.status == :set_aside)
      if ruling.reason == :no_grant {
        expect set_aside.sorted_by(ground => ground.cause) == models[at].at_best().lost_grants(rule)
      } else {
        expect set_aside.all(ground => not ground.clauses.any(id => exclusions.has(id)))
      }
    }
  })
}

// The causes that a clause still applies to, if the winning side only keeps what it cited. A grant
// or an exclusion has to be cited for the very cause, but an ensuing exception is cited for an
// earlier one.
fn causes_kept_by(clause: Clause, model: Model, ruling: Ruling) -> List<Id> {
  causes = model.causes().filter(id => model.applies(clause, id))
  if clause.is_exclusion() != (ruling.reason.verdict == :excluded) { return causes }
  cited_for = ruling.grounds.filter(ground => ground.clauses.has(clause.id))
  if clause.effect.value is :exception(_) and not cited_for.is_empty() { return causes }

  // An exclusion needn't be cited for a cause that it sets aside, but keeps its grants out.
  causes.filter(id => model.sets_aside(clause, id) or cited_for.any(ground => ground.cause == id))
}

// Gives each cause a peril of its own, so that each clause can name just the causes that it keeps.
fn verdict_on_citations(model: Model, ruling: Ruling, rule: Rule) -> Verdict {
  var held = copy model
  for edit cause in held.filed.causes { cause.peril = cause.id }
  held.clauses = model.clauses.filter_map(clause => {
    perils = try Terms.of(causes_kept_by(clause, model, ruling).map(id => Term(id)))
    Clause { id: clause.id, effect: clause.effect, perils }
  })

  // Which causes are set aside with an earlier one may turn on chains that were decided sooner.
  held.verdict_where(rule, id => held.is_covered(id) and not model.is_follower(id, rule))
}

test "the clauses that are cited are enough to win against all the others" (seed: u64, rule: Rule) {
  in_ensuing_worlds(seed, (clauses, filed, _) => {
    models = models_of_parts(clauses, filed, rule)
    for at, part in parts_of(clauses, filed, rule) {
      if part.verdict() == :disputed { continue }
      cited = part.ruling.grounds.flat_map(ground => ground.clauses)
      for clause in clauses {
        if cited.has(clause.id) {
          expect clause.is_exclusion() == (part.verdict() == :excluded)
        }
      }

      expect verdict_on_citations(models[at], part.ruling, rule) == part.verdict()
    }
  })
}
