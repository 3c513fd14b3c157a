// Lemmas about sums, for the claims of `settle` and its helpers.
part of settlement

proof fn deductibles_change_no_total(parts: [Payable]) {
  spec bare = parts.map(without_deductibles)

  claim every limit: Bound { cents_under(limit, bare) == cents_under(limit, parts) }
  claim every limit: Bound { cents_outside(limit, bare) == cents_outside(limit, parts) }
  claim cents_of(bare) == cents_of(parts)
}

proof fn totals_split(parts: [Payable]) {
  claim every limit: Bound {
    cents_under(limit, parts) + cents_outside(limit, parts) == cents_of(parts)
  }
}

proof fn totals_without(deductible: Bound, parts: [Payable]) {
  spec others = others_than(deductible, parts)
  spec own = cents_subject_to(deductible, parts)

  claim cents_of(others) + own == cents_of(parts)
  claim every limit: Bound { cents_under(limit, others) <= cents_under(limit, parts) }
  claim every limit: Bound {
    if share_no_part(deductible, limit, parts) {
      cents_outside(limit, others) + own == cents_outside(limit, parts)
    }
  }
}
