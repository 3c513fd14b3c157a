// Reports for other programs to read.
import format
import json { Json }
import ./coverage/causation { Reason, Rule, Verdict }
import ./coverage/amounts { Money }
import ./coverage/comparison { ClauseDifference, Comparison }
import ./coverage/decision { Part }
import ./coverage/explanation { Ground }
import ./coverage/ledger { Ledger }
import ./coverage/names { Id, Term }
import ./coverage/payment { Payment }
import ./coverage/payout { Payout }
import ./coverage/policy { Policy, Removal }
import ./coverage/portfolio { Portfolio, UnnamedTerms }
import ./coverage/pricing { Pricing }
import ./coverage/review { Review }
import ./coverage/totals { Totals }
import ./coverage/wording { Clause }

data PolicyReport is Json {
  documents: List<Id>,
  clauses: List<Clause>,
  sources: Map<Id, Id>,
  removals: List<Removal>,
}

data ReviewReport is Json { rule: Rule, summary: Summary, claims: List<ClaimEntry> }

data ComparisonReport is Json {
  rule: Rule,
  before: Summary,
  after: Summary,
  clauses: List<ClauseDifference>,
  changes: List<ChangeEntry>,
}

data LedgerReport is Json { rule: Rule, summary: PaidSummary, claims: List<PaidClaimEntry> }

data PricingReport is Json {
  rule: Rule,
  before: PaidSummary,
  after: PaidSummary,
  clauses: List<ClauseDifference>,
  changes: List<PaymentChangeEntry>,
}

data Summary { documents: List<Id>, totals: Totals, unnamed: UnnamedTerms }
data ClaimEntry { claim_id: Id, totals: Totals, parts: List<PartEntry> }
data ChangeEntry { claim_id: Id, before: PartEntry, after: PartEntry }

data PartEntry {
  item: Id,
  share: Id?,
  amount: Money,
  verdict: Verdict,
  reason: Reason,
  grounds: List<Ground>,
  outweighed: List<Id>,
  unknown_facts: List<Term>,
}

data PaidSummary { documents: List<Id>, totals: PayoutEntry, unnamed: UnnamedTerms }
data PaidClaimEntry { claim_id: Id, payment: format.Flat<PaymentEntry> }
data PaymentChangeEntry { claim_id: Id, before: PaymentEntry, after: PaymentEntry }

data PaymentEntry {
  totals: PayoutEntry,
  deductibles: List<Id>,
  waived: List<Id>,
  limits: List<Id>,
  unknown_facts: List<Term>,
}

data PayoutEntry {
  covered: Money,
  deductible: Money,
  over_limit: Money,
  paid: Money,
  at_stake: Money,
}

pub fn of_policy(policy: Policy) -> Text {
  line_of(PolicyReport {
    documents: policy.documents,
    clauses: policy.clauses,
    sources: Map.of(policy.clauses, clause => (clause.id, policy.source(clause.id))),
    removals: policy.removals,
  })
}

pub fn of_review(review: Review, portfolio: Portfolio) -> Text {
  line_of(ReviewReport {
    rule: review.rule,
    summary: summary(review.policy, review.totals, portfolio),
    claims: review.decisions.map(decision => ClaimEntry {
      claim_id: decision.claim_id,
      totals: decision.totals,
      parts: decision.parts.map(part_entry),
    }),
  })
}

pub fn of_comparison(comparison: Comparison, portfolio: Portfolio) -> Text {
  line_of(ComparisonReport {
    rule: comparison.rule,
    before: summary(comparison.old_policy, comparison.old_totals, portfolio),
    after: summary(comparison.new_policy, comparison.new_totals, portfolio),
    clauses: comparison.clause_differences(),
    changes: comparison.changes.map(change => ChangeEntry {
      claim_id: change.claim_id,
      before: part_entry(change.before),
      after: part_entry(change.after),
    }),
  })
}

pub fn of_ledger(ledger: Ledger, portfolio: Portfolio) -> Text {
  line_of(LedgerReport {
    rule: ledger.rule,
    summary: paid_summary(ledger.policy, ledger.totals, portfolio),
    claims: ledger.payments.map(payment => PaidClaimEntry {
      claim_id: payment.claim_id,
      payment: format.Flat(payment_entry(payment)),
    }),
  })
}

pub fn of_pricing(pricing: Pricing, portfolio: Portfolio) -> Text {
  line_of(PricingReport {
    rule: pricing.rule,
    before: paid_summary(pricing.old_policy, pricing.old_totals, portfolio),
    after: paid_summary(pricing.new_policy, pricing.new_totals, portfolio),
    clauses: pricing.clause_differences(),
    changes: pricing.changes.map(change => PaymentChangeEntry {
      claim_id: change.before.claim_id,
      before: payment_entry(change.before),
      after: payment_entry(change.after),
    }),
  })
}

fn summary(policy: Policy, totals: Totals, portfolio: Portfolio) -> Summary {
  Summary { documents: policy.documents, totals, unnamed: portfolio.unnamed_terms(policy.clauses) }
}

fn part_entry(part: Part) -> PartEntry {
  PartEntry {
    item: part.item,
    share: part.share,
    amount: part.amount,
    verdict: part.verdict(),
    reason: part.ruling.reason,
    grounds: part.ruling.grounds,
    outweighed: part.ruling.outweighed,
    unknown_facts: part.ruling.unknown_facts,
  }
}

fn paid_summary(policy: Policy, totals: Payout, portfolio: Portfolio) -> PaidSummary {
  PaidSummary {
    documents: policy.documents,
    totals: payout_entry(totals),
    unnamed: portfolio.unnamed_terms(policy.clauses),
  }
}

fn payment_entry(payment: Payment) -> PaymentEntry {
  PaymentEntry {
    totals: payout_entry(payment.totals),
    deductibles: if payment.deducted_by is some(id) { [id] } else { [] },
    waived: payment.waived,
    limits: payment.limited_by,
    unknown_facts: payment.unknown_facts,
  }
}

fn payout_entry(payout: Payout) -> PayoutEntry {
  Payout { covered, deductible, over_limit, paid, at_stake, .. } = payout
  PayoutEntry { covered, deductible, over_limit, paid, at_stake }
}

fn line_of<T: Json>(report: T) -> Text { json.encode(report) + "\n" }
