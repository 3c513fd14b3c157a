// Keeps track of a batch of past claims, without holding the claims themselves.
import ./loss { Claim, Loss }
import ./names { Id, Term }
import ./wording { Clause }

pub type Portfolio { claim_ids: Set<Id>, perils: Set<Term>, property: Set<Term> }

pub data RepeatedClaim {}

pub RepeatedClaim is Shown {
  fn text(self) -> Text { "an earlier claim has the same id" }
}

// Terms that the claims use and no clause does. That's normal for a peril under an open grant, but
// it's also how a misspelling shows.
pub data UnnamedTerms { perils: List<Term>, property: List<Term> }

pub fn Portfolio.new() -> Portfolio {
  Portfolio { claim_ids: Set(), perils: Set(), property: Set() }
}

// Checks a claim, and refuses it if it would be counted twice.
pub fn Portfolio.admit(edit self, filed: Claim) -> Loss {
  if @claim_ids.has(filed.id) { fail RepeatedClaim {} }
  loss = Loss.of(filed)
  @claim_ids.add(loss.id)
  for cause in loss.causes { @perils.add(cause.peril) }
  for item in loss.items { @property.extend(item.property) }
  loss
}

pub fn Portfolio.unnamed_terms(self, clauses: [Clause]) -> UnnamedTerms {
  var perils = Set<Term>(), property = Set<Term>()
  for clause in clauses {
    if clause.perils is some(terms) { perils.extend(terms) }
    if clause.after is some(terms) { perils.extend(terms) }
    if clause.property is some(terms) { property.extend(terms) }
  }

  UnnamedTerms {
    perils: @perils.difference(perils).keys().sorted(),
    property: @property.difference(property).keys().sorted(),
  }
}
