import ./samples { compared, lab_of, measured }

test "records come back in the order of their ids" {
  (a, b) = (measured("a", 9, "gauge"), compared("b", 1, "gauge", :passed_check, "block"))
  expect lab_of([b, a]).in_id_order() == [a, b]
  expect lab_of([b, a]) == lab_of([a, b])
}

test "a record that's entered twice counts once" {
  record = measured("a", 1, "gauge")
  expect lab_of([record, record]).in_id_order() == [record]
}

test "a refused record changes nothing" {
  record = measured("a", 1, "gauge")
  var lab = lab_of([record])
  expect lab.add(measured("a", 2, "gauge")) fails :id_in_use
  expect lab.add(compared("a", 1, "gauge", :passed_check, "block")) fails :id_in_use
  expect lab.add(compared("b", 1, "gauge", :passed_check, "gauge")) fails :own_standard
  expect lab.in_id_order() == [record]
}

test "a second way to type a name is refused, wherever the two are used, and changes nothing" {
  (one, other) = each(("B1", "\u{412}1"), ("\u{412}1", "B1"))
  first = each(
    measured("a", 1, one),
    compared("a", 1, one, :passed_check, "block"),
    compared("a", 1, "gauge", :passed_check, one),
  )
  second = each(
    measured("b", 1, other),
    compared("b", 1, other, :passed_check, "scale"),
    compared("b", 1, "scale", :passed_check, other),
  )
  var lab = lab_of([first])
  expect lab.add(second) fails :look_alike(other, one)
  expect lab == lab_of([first])
  expect lab.add(compared("c", 1, "R\u{3a9}", :passed_check, "R\u{2126}")) fails :own_standard
}

test "a name that's misspelled outside a calibration is listed as uncalibrated" {
  lab = lab_of([
    compared("a", 1, "gauge", :passed_calibration, "national"),
    compared("b", 2, "guage", :failed_check, "national"),
    measured("c", 3, "Gauge"),
    measured("d", 3, "gauge"),
  ])
  expect lab.uncalibrated() == ["Gauge", "guage", "national"]
}

test "names that differ only in case are listed together, whatever the order of entry" {
  entries =
    ["b", "\u{e9}", "C", "B", "a", "E\u{301}", "A", "e"].map(name => measured(name, 1, name))
  expect lab_of(each(entries, entries.reversed())).differing_in_case()
    == ["A", "a", "B", "b", "E\u{301}", "\u{e9}"]
}

expect is_name(each("G", "Gauge block 7", "Meßuhr", "10 kΩ ±5 µm", "量块", "मापक"))
expect not is_name(each("", " G", "G ", "G\u{a0}", "G\n7", "G\u{200b}7", "G\u{202e}7"))

test "a name can't hide a character that shows as nothing, or as a plain space" {
  hidden = each(
    "\u{ad}",     // soft hyphen
    "\u{200c}",   // zero-width non-joiner
    "\u{200d}",   // zero-width joiner
    "\u{2060}",   // word joiner
    "\u{feff}",   // byte-order mark
    "\u{34f}",    // combining grapheme joiner
    "\u{fe0f}",   // variation selector
    "\u{e0041}",  // tag
    "\u{fff9}",   // annotation anchor
    "\u{3164}",   // Hangul filler
    "\u{2800}",   // blank Braille cell
    "\u{a0}",     // no-break space
    "\u{202f}",   // narrow no-break space
    "\u{3000}",   // ideographic space
  )
  expect not is_name(each("{hidden}B1", "B{hidden}1", "B1{hidden}"))
}

test "the only whitespace in a name is the plain space, and nothing in it is unsafe to print" {
  var accepted = List<Char>()
  for code in 0..=0x10ffff {
    c = Char.of(u32(code)) else continue
    if (c.is_space() or c.is_unsafe_to_print()) and is_name("B{c}1") { accepted.push(c) }
  }

  expect accepted == [' ']
}
