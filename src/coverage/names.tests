import unicode

fn characters_where(test: fn(Char) -> Bool) -> List<Char> {
  var found = List<Char>()
  for code in 0..=0x10ffff {
    if Char.of(u32(code)) is some(c) and test(c) { found.push(c) }
  }

  found
}

test "no name begins or ends with a character that can't be seen" {
  for c in characters_where(c => c.is_space() or unicode.is_default_ignorable(c)) {
    for name in ["{c}", "{c}flood", "flood{c}"] {
      expect Id.of(name) is none and Term.of(name) is none
    }
  }
}

test "a term has no capitals, in any alphabet" {
  for c in characters_where(c => unicode.lower_char(c) != c) { expect Term.of("a{c}a") is none }
}

test "the only unseen characters inside a term are a plain space and the two joiners" {
  unseen = characters_where(c => c.is_space() or unicode.is_default_ignorable(c))
  expect unseen.filter(c => Term.of("burst{c}pipe") is not none) == [' ', '\u{200c}', '\u{200d}']
}

test "an accented letter in a term has just one encoding" {
  for c in characters_where(c => unicode.is_lower(c) and unicode.lower_char(c) == c) {
    encodings = Set.of(["{c}", unicode.nfc("{c}"), unicode.nfd("{c}")])
    expect encodings.count(text => Term.of(text) is not none) == 1
  }
}

// The last is Persian, and is spelled with a non-joiner.
test "a term can be in any language" {
  word = each("dégât des eaux", "straßenschaden", "σεισμός", "потоп", "洪水", "آتش\u{200c}سوزی")
  expect Term.of(word) is not none
}
