// Tells which names a person would take for the same one.
import unicode

// Returns a key that two names share if they look the same. Case still counts, since 1 mΩ and 1 MΩ
// are different standards.
pub fn appearance(name: Str) -> Text {
  if name.is_ascii() and not name.contains("  ") { return name }

  var plain = ""
  for c in unicode.nfkd(name).chars { plain.push_char(plain_twin(c)) }

  // NFKD turns the inch sign into two primes.
  plain.words().list().join(" ").replace("′′", "\"")
}

// Unicode's normal forms don't join these, as they're different characters that are drawn alike.
fn plain_twin(c: Char) -> Char {
  match c {
    // The letters on the left are Greek or Cyrillic, and those on the right are Latin.
    'Α' | 'А' => 'A'
    'Β' | 'В' => 'B'
    'С' => 'C'
    'Ε' | 'Е' => 'E'
    'Η' | 'Н' => 'H'
    'Ι' | 'І' => 'I'
    'Ј' => 'J'
    'Κ' | 'К' => 'K'
    'Μ' | 'М' => 'M'
    'Ν' => 'N'
    'Ο' | 'О' => 'O'
    'Ρ' | 'Р' => 'P'
    'Ѕ' => 'S'
    'Τ' | 'Т' => 'T'
    'Χ' | 'Х' => 'X'
    'Υ' | 'У' => 'Y'
    'Ζ' => 'Z'
    'а' => 'a'
    'с' => 'c'
    'е' => 'e'
    'і' => 'i'
    'ј' => 'j'
    'ο' | 'о' => 'o'
    'р' => 'p'
    'ѕ' => 's'
    'х' => 'x'
    'у' => 'y'

    // Hyphens, dashes and the minus sign, and then curly quotes.
    '\u{2010}'..='\u{2015}' | '\u{2212}' => '-'
    '\u{2018}' | '\u{2019}' => '\''
    '\u{201c}' | '\u{201d}' => '"'

    // The degree sign is often typed as the ordinal º, which NFKD turns into an o.
    '°' => 'o'
    '∅' | '⌀' => 'Ø'
    else => c
  }
}
