// Short ways to write clauses and claims in tests. Lists are written as words, as in "wind hail".
import format
import ./names { Id, Term, Terms }
import ./wording { Clause, Effect, Exception, Exclusion }

pub fn terms(words: Str) -> List<Term> { words.words().map(word => Term(word)) }

pub fn grant(id: Id, perils: Str = "") -> Clause { clause(id, :grant, perils) }

pub fn exclusion(id: Id, perils: Str = "", anti_concurrent: Bool = false) -> Clause {
  clause(id, :exclusion(Exclusion { anti_concurrent }), perils)
}

pub fn exception(id: Id, to: Id, perils: Str = "", ensuing: Bool = false) -> Clause {
  clause(id, :exception(Exception { to, ensuing }), perils)
}

fn clause(id: Id, effect: Effect, perils: Str) -> Clause {
  Clause { id, effect: format.Flat(effect), perils: Terms.of(terms(perils)) }
}
