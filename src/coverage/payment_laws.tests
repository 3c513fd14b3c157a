// Checks payments on generated claims against the slow model, and against laws that should hold
// between one payment and another.
import format
import ./amounts { Amount }
import ./causation { Rule }
import ./loss { Cause, Claim, Loss }
import ./payment { Payment, pay }
import ./payment_model { caps_on, is_under, models_with, positions_under, sheet_for, unknown_to }
import ./payout { Figure }
import ./samples { deductible, limit }
import ./wording { Clause, Deductible }
import ./worlds { endorsed_policy_of, in_priced_worlds, parts_of, policy_of }

fn payment_of(clauses: [Clause], filed: Claim, rule: Rule) -> Payment {
  pay(policy_of(clauses), rule, Loss.of(filed))
}

test "payments match the model, however the policy was endorsed" (seed: u64, rule: Rule) {
  in_priced_worlds(seed, (clauses, filed, edit rng) => {
    payment = pay(endorsed_policy_of(edit rng, clauses), rule, Loss.of(filed))
    covered = models_with([:covered], clauses, filed, rule)
    sheet = sheet_for(covered, clauses)
    at_best = sheet_for(
      models_with([:covered, :disputed], clauses, filed, rule),
      clauses.filter(clause => unknown_to(clause, filed).is_empty()),
    )
    expect Figure.all.map(figure => payment.totals.amount(figure).units) == [
      sheet.covered,
      sheet.deductible,
      sheet.covered - sheet.deductible - sheet.paid,
      sheet.paid,
      max(at_best.paid - sheet.paid, 0),
    ]
    expect payment.deducted_by == sheet.deducted_by and payment.limited_by == sheet.limited_by
    expect payment.waived == sheet.waived

    in_play = clauses.filter(clause => {
      clause.effect.value is :deductible(_) | :limit(_)
        and covered.any(part => is_under(clause, part))
    })

    unknown = in_play.flat_map(clause => unknown_to(clause, filed))
      + parts_of(clauses, filed, rule).flat_map(part => part.ruling.unknown_facts)
    expect payment.unknown_facts == Set.of(unknown).keys().sorted()
  })
}

test "no more is paid than a limit, and the covered parts that are outside it" (
  seed: u64,
  rule: Rule,
) {
  in_priced_worlds(seed, (clauses, filed, _) => {
    covered = models_with([:covered], clauses, filed, rule)
    cents = covered.map(part => part.item.amount.units)
    paid = payment_of(clauses, filed, rule).totals.paid.units
    for cap in caps_on(covered, clauses) { expect paid <= cents.sum() + cap.room(cents) }
  })
}

test "a deductible comes off in full, however much is lost over the limits on other parts" (
  seed: u64,
  rule: Rule,
) {
  in_priced_worlds(seed, (clauses, filed, _) => {
    covered = models_with([:covered], clauses, filed, rule)
    cents = covered.map(part => part.item.amount.units)
    exceeded = caps_on(covered, clauses).filter(cap => cap.room(cents) < 0)
    payment = payment_of(clauses, filed, rule)
    undeducted =
      payment_of(clauses.filter(clause => clause.effect.value is not :deductible(_)), filed, rule)
    for clause in clauses {
      :deductible(terms) = clause.effect.value else continue
      own = positions_under(clause, covered)
      is_capped = exceeded.any(cap => cap.parts.any(at => own.has(at)))
      if is_capped or payment.waived.has(clause.id) { continue }
      due = min(terms.amount.units, own.sum(at => cents[at]))
      expect payment.totals.paid.units <= undeducted.totals.paid.units - due
    }
  })
}

test "no deductible or limit on a lesser cause touches what a dominant one damaged directly" (
  seed: u64,
) {
  rule: Rule = each(:proximate, :apportioned)
  in_priced_worlds(seed, (clauses, filed, edit rng) => {
    // The mold may follow any of the causes, but leads to none.
    var moldy = copy filed
    caused_by = filed.causes.map(cause => cause.id).filter(_ => rng.below(2) == 0)
    moldy.causes.push(Cause { id: "mold", peril: "mold", caused_by })
    for edit item in moldy.items {
      item.dominant = item.caused_by[rng.below(item.caused_by.size)]
      item.caused_by.push("mold")
      item.shares = Map()
    }

    on_mold = [
      deductible("MD", Amount.units(rng.below(1000)), "mold"),
      limit("ML", Amount.units(rng.below(1000)), "mold", per_item: rng.below(2) == 0),
    ]
    expect payment_of(clauses + on_mold, moldy, rule) == payment_of(clauses, moldy, rule)
  })
}

test "the order of clauses, causes, items and shares changes no payment" (seed: u64, rule: Rule) {
  in_priced_worlds(seed, (clauses, filed, edit rng) => {
    var other_clauses = copy clauses, other = copy filed
    rng.shuffle(edit other_clauses)
    rng.shuffle(edit other.causes)
    rng.shuffle(edit other.items)
    for edit item in other.items {
      item.shares = Map.of(item.shares.entry_list().reversed(), entry => (entry.key, entry.value))
    }

    expect payment_of(other_clauses, other, rule) == payment_of(clauses, filed, rule)
  })
}

fn without_waiver(clause: Clause) -> Clause {
  :deductible(terms) = clause.effect.value else return clause
  Clause { ..clause, effect: format.Flat(:deductible(Deductible { amount: terms.amount })) }
}

test "waivers never lower a payment, and pay what they save unless a limit stops them" (
  seed: u64,
  rule: Rule,
) {
  in_priced_worlds(seed, (clauses, filed, edit rng) => {
    fewer = clauses.map(clause => if rng.below(3) == 0 { clause } else { without_waiver(clause) })
    before = payment_of(fewer, filed, rule).totals
    after = payment_of(clauses, filed, rule)
    expect after.totals.paid >= before.paid
    gain = after.totals.paid - before.paid
    saving = before.deductible - after.totals.deductible
    if after.limited_by.is_empty() { expect gain >= saving }
    if before.over_limit == 0 { expect gain <= saving }
  })
}

test "a claim on which nothing is waived is paid as it would be without the waivers" (
  seed: u64,
  rule: Rule,
) {
  in_priced_worlds(seed, (clauses, filed, _) => {
    payment = payment_of(clauses, filed, rule)
    if not payment.waived.is_empty() { return }
    plain = payment_of(clauses.map(without_waiver), filed, rule)
    expect Payment { ..plain, totals: payment.totals } == payment

    // Disputed parts may still put a waiver at stake.
    for figure in Figure.all.filter(each => each != :at_stake) {
      expect payment.totals.amount(figure) == plain.totals.amount(figure)
    }
  })
}
