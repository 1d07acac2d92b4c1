import ./records

test "names that look the same have one appearance" {
  (one, other) = each(
    ("10 k\u{3a9}", "10 k\u{2126}"),
    ("5 \u{b5}m", "5 \u{3bc}m"),
    ("\u{c9}talon", "E\u{301}talon"),
    (
      "ABCEHIJKMOPSTXY",
      "\u{410}\u{412}\u{421}\u{415}\u{41d}\u{406}\u{408}\u{41a}\u{41c}\u{41e}"
        + "\u{420}\u{405}\u{422}\u{425}\u{423}",
    ),
    ("aceijopsxy", "\u{430}\u{441}\u{435}\u{456}\u{458}\u{43e}\u{440}\u{455}\u{445}\u{443}"),
    (
      "ABEZHIKMNOPTYXo",
      "\u{391}\u{392}\u{395}\u{396}\u{397}\u{399}\u{39a}\u{39c}\u{39d}\u{39f}"
        + "\u{3a1}\u{3a4}\u{3a5}\u{3a7}\u{3bf}",
    ),
    ("\u{eb}", "\u{451}"),
    ("GB-1", each("GB\u{2011}1", "GB\u{2013}1", "GB\u{2212}1", "GB-\u{ff11}")),
    ("2\" ring", each("2\u{201d} ring", "2\u{2033} ring", "2\"  ring")),
    ("Ann's", "Ann\u{2019}s"),
    ("20 \u{b0}C", each("20 \u{ba}C", "20 \u{2103}")),
    ("\u{d8}20", "\u{2300}20"),
  )
  expect one != other and appearance(one) == appearance(other)
}

test "names that can be told apart stay apart" {
  (one, other) = each(
    ("1 m\u{3a9}", "1 M\u{3a9}"),
    ("\u{c9}talon", "Etalon"),
    ("G1-1", "G11"),
    ("G1 1", "G11"),
    ("\u{411}1", "B1"),
  )
  expect appearance(one) != appearance(other)
}

test "how a name's accents and signs are encoded never changes its appearance" (name: Text) {
  if records.is_name(name) {
    expect appearance(unicode.nfc(name)) == appearance(name)
    expect appearance(unicode.nfd(name)) == appearance(name)
  }
}
