// The names that wordings and claims are written in.

// Names a clause, a document, a claim, a cause or an item.
pub type Id = Text where is_id(it), "must be one line of text, with no space at either end"

// Names a peril, a kind of property or a fact. Terms are matched by their spelling, so capitals are
// refused: "Flood" would otherwise slip past an exclusion of "flood".
pub type Term = Text where is_term(it), "must be lower-case text, with no space at either end"

// An empty list is refused, since it could be meant as either "any" or "none".
pub type Terms = List<Term> where it.size > 0, "can't be empty"

fn is_id(text: Str) -> Bool {
  not text.is_empty() and text == text.trim() and not text.chars.any(c => c.is_unsafe_to_print())
}

fn is_term(text: Str) -> Bool {
  is_id(text) and not text.bytes.any(byte => byte is 'A'..='Z')
}

expect is_id("Section I, 2(a)") and is_term("dégât des eaux")
expect not is_id("") and not is_id("X1 ") and not is_id("X\n1") and not is_term("Flood")
expect not is_id("X\u{1b}[2J")
