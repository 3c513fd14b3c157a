// Checks verdicts on generated claims against the slow model, and against laws that should hold
// between one decision and another.
import ./causation { Rule, Verdict }
import ./decision { decide }
import ./loss { Cause, Loss }
import ./samples { exception, exclusion, grant }
import ./verdict_model { models_of_parts }
import ./worlds {
  endorsed_policy_of, in_ensuing_worlds, in_random_worlds, parts_of, random_deductibles_and_limits,
  with_facts_forgotten,
}

table rank(verdict: Verdict) -> Int {
  :excluded => 0
  :disputed => 1
  :covered  => 2
}

test "verdicts and amounts match the model, however the policy was endorsed" (
  seed: u64,
  rule: Rule,
) {
  in_ensuing_worlds(seed, (clauses, filed, edit rng) => {
    parts = decide(endorsed_policy_of(edit rng, clauses), rule, Loss.of(filed)).parts
    expected = models_of_parts(clauses, filed, rule)
      .map(model => (model.item.id, model.share, model.item.amount, model.verdict(rule)))
    expect parts.map(part => (part.item, part.share, part.amount, part.verdict())) == expected
  })
}

test "no unknown fact could change a verdict that isn't put down to one" (seed: u64, rule: Rule) {
  in_ensuing_worlds(seed, (clauses, filed, edit rng) => {
    vague = with_facts_forgotten(edit rng, filed)
    informed = parts_of(clauses, filed, rule)
    for at, part in parts_of(clauses, vague, rule) {
      if part.ruling.reason != :unknown_facts { expect part.verdict() == informed[at].verdict() }

      // Finding out just the facts that it names is enough to settle it.
      var settled = copy vague
      for fact in part.ruling.unknown_facts {
        settled.facts[fact] = filed.facts.get(fact) else none
      }

      expect parts_of(clauses, settled, rule)[at].verdict() == informed[at].verdict()
    }
  })
}

test "the order of clauses, causes and shares changes no verdict or amount" (
  seed: u64,
  rule: Rule,
) {
  in_ensuing_worlds(seed, (clauses, filed, edit rng) => {
    var other_clauses = copy clauses, other = copy filed
    rng.shuffle(edit other_clauses)
    rng.shuffle(edit other.causes)
    for edit cause in other.causes { rng.shuffle(edit cause.caused_by) }
    for edit item in other.items {
      rng.shuffle(edit item.caused_by)
      item.shares = Map.of(item.shares.entry_list().reversed(), entry => (entry.key, entry.value))
    }

    expect parts_of(other_clauses, other, rule).map(part => (part.amount, part.ruling.reason))
      == parts_of(clauses, filed, rule).map(part => (part.amount, part.ruling.reason))
  })
}

test "exceptions never hurt, and give no more than deleting their exclusion" (
  seed: u64,
  rule: Rule,
) {
  in_random_worlds(seed, (clauses, filed, _) => {
    strict = clauses.filter(clause => not clause.is_exception_to("X0"))
    least = parts_of(strict, filed, rule)
    most = parts_of(strict.filter(clause => clause.id != "X0"), filed, rule)
    for at, part in parts_of(clauses, filed, rule) {
      expect rank(least[at].verdict()) <= rank(part.verdict()) <= rank(most[at].verdict())
    }
  })
}

test "adding any one exception never makes a verdict worse, whatever facts are unknown" (
  seed: u64,
  rule: Rule,
) {
  in_ensuing_worlds(seed, (clauses, filed, edit rng) => {
    vague = with_facts_forgotten(edit rng, filed)
    parts = parts_of(clauses, vague, rule)
    for added in clauses.filter(clause => clause.effect.value is :exception(_)) {
      for at, before in parts_of(clauses.filter(clause => clause.id != added.id), vague, rule) {
        expect rank(before.verdict()) <= rank(parts[at].verdict())
      }
    }
  })
}

test "an excluded cause that sets off all the others never helps a claim" (seed: u64, rule: Rule) {
  in_random_worlds(seed, (clauses, filed, edit rng) => {
    // The exception is for the peril of some later cause, and never for the quake itself.
    ensuing_peril = filed.causes[rng.below(filed.causes.size)].peril
    with_quake = clauses + [
      grant("QG", "quake"),
      exclusion("Q", "quake", anti_concurrent: rng.below(2) == 0),
      exception("QE", "Q", ensuing_peril, ensuing: true),
    ]

    var shaken = copy filed
    for edit cause in shaken.causes {
      if cause.caused_by.is_empty() { cause.caused_by = ["quake"] }
    }

    shaken.causes.push(Cause { id: "quake", peril: "quake" })
    for edit item in shaken.items {
      if item.dominant is none and rng.below(2) == 0 { item.dominant = "quake" }
    }

    unshaken = parts_of(with_quake, filed, rule)
    for at, part in parts_of(with_quake, shaken, rule) {
      expect rank(part.verdict()) <= rank(unshaken[at].verdict())
    }
  })
}

test "what an excluded cause does before anything ensues never helps a claim" (seed: u64) {
  rule: Rule = each(:proximate, :apportioned)
  in_random_worlds(seed, (clauses, filed, edit rng) => {
    with_quake = clauses + [
      grant("QG", "quake debris"),
      exclusion("Q", "quake", anti_concurrent: rng.below(2) == 0),
      exception("QE", "Q", filed.causes[rng.below(filed.causes.size)].peril, ensuing: true),
    ]

    // The quake leads to debris, which may fork and join, and that sets off all the other causes.
    var added = [Cause { id: "quake", peril: "quake" }] + List<Cause>()
    for n in 0..=rng.below(3) {
      caused_by = List.filled_by(2, _ => added[rng.below(added.size)].id)
      added.push(Cause { id: "debris{n}", peril: "debris", caused_by })
    }

    var shaken = copy filed
    for edit cause in shaken.causes {
      if cause.caused_by.is_empty() { cause.caused_by = [added[rng.below(added.size)].id] }
    }

    shaken.causes.append(added)
    unshaken = parts_of(with_quake, filed, rule)
    for at, part in parts_of(with_quake, shaken, rule) {
      expect rank(part.verdict()) <= rank(unshaken[at].verdict())
    }
  })
}

test "deductibles and limits change no verdict or explanation, whatever facts are unknown" (
  seed: u64,
  rule: Rule,
) {
  in_random_worlds(seed, (clauses, filed, edit rng) => {
    var with_both = copy clauses
    for clause in random_deductibles_and_limits(edit rng) {
      with_both.insert(rng.below(with_both.size + 1), clause)
    }

    vague = with_facts_forgotten(edit rng, filed)
    expect parts_of(with_both, vague, rule) == parts_of(clauses, vague, rule)
  })
}
