// The names that wordings and claims are written in.
import unicode

// Names a clause, a document, a claim, a cause or an item.
pub type Id = Text where is_id(it), "must be one line of text, with no space at either end"

// Names a peril, a kind of property or a fact. Terms are matched by their spelling, so other ways
// to write the same word are refused: "Flood" would otherwise slip past an exclusion of "flood".
pub type Term = LowerCase
  where is_plain(it), "must be in NFC form, with no invisible characters or special spaces"

type LowerCase = Text
  where is_lower_case(it), "must be lower-case text, with no space at either end"

// An empty list is refused, since it could be meant as either "any" or "none".
pub type Terms = List<Term> where it.size > 0, "can't be empty"

fn is_id(text: Str) -> Bool {
  not text.is_empty()
    and text == unicode.trim_where(text, is_unseen)
    and not text.chars.any(c => c.is_unsafe_to_print())
}

fn is_lower_case(text: Str) -> Bool {
  is_id(text) and text.chars.all(c => unicode.lower_char(c) == c)
}

// The two joiners are part of the spelling in Persian and in Indic scripts.
fn is_plain(text: Str) -> Bool {
  text == unicode.nfc(text)
    and text.chars.all(c => not is_unseen(c) or c is ' ' | '\u{200c}' | '\u{200d}')
}

fn is_unseen(c: Char) -> Bool { c.is_space() or unicode.is_default_ignorable(c) }

expect is_id("Section I, 2(a)") and is_lower_case("dégât des eaux")
expect not is_id("") and not is_id("X1 ") and not is_id("X\n1") and not is_lower_case("Flood")
expect not is_id("X\u{1b}[2J")
