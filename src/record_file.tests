import random
import ./model
import ./samples { compared, day, lab_of, measured }

const header = "id,date,kind,instrument,standard,result\n"
const separators: List<Text> = [",", ";", "\t", "|"]
const line_ends: List<Text> = ["\n", "\r\n"]

test "each kind of row is read" {
  rows = """
    a,2026-01-01,calibration,gauge,block,pass
    b,2026-01-02,calibration,gauge,block,adjusted
    c,2026-01-03,calibration,gauge,block,fail
    d,2026-01-04,check,gauge,block,pass
    e,2026-01-05,check,gauge,block,fail
    f,2026-01-06,measurement,gauge,,
    """
  expect read(header + rows).in_id_order() == [
    compared("a", 1, "gauge", :passed_calibration, "block"),
    compared("b", 2, "gauge", :adjusted_calibration, "block"),
    compared("c", 3, "gauge", :failed_calibration, "block"),
    compared("d", 4, "gauge", :passed_check, "block"),
    compared("e", 5, "gauge", :failed_check, "block"),
    measured("f", 6, "gauge"),
  ]
}

test "a spreadsheet's export is read" {
  text = "\u{feff}Date;ID;Technician; Kind ;Instrument;Result;Standard\r\n"
    + ";;;;;;\r\n2026-01-05;a;Ann;Check; gauge\u{a0};FAIL;block\r\n"
  expect read(text) == lab_of([compared("a", 5, "gauge", :failed_check, "block")])
}

// The claims on `read` take the choice of the separator on trust.
test "each separator is found, even if the notes are full of another" {
  (separator, other) = (each(",", ";", "\t", "|"), each(",", ";", "\t", "|"))
  note = "lot{other}".repeat(12) + "end"
  written = if other == separator { "\"{note}\"" } else { note }
  var text = "id,date,kind,instrument,standard,result,note\n".replace(",", separator)
  var expected = Lab.new()
  for number in 1..=each(1, 30) {
    text += "m{number},2026-01-01,measurement,gauge,,,".replace(",", separator) + "{written}\n"
    expected.add(:measurement(Measurement {
      id: "m{number}",
      date: day(1),
      instrument: "gauge",
      note,
    }))
  }

  expect read(text) == expected
}

test "a table that's pasted into a note doesn't change the separator" {
  note = "readings:\n1\t10.01\n2\t10.02\n3\t10.03\n4\t10.02"
  lab = lab_of([:measurement(Measurement { id: "a", date: day(1), instrument: "gauge", note })])
  expect read(write(lab)) == lab
}

test "a blank row is skipped, wherever it is and however wide" {
  (row, blank) = ("a,2026-01-01,measurement,gauge,,\n", each("  \n", ",,\n", ",,,,,\n"))
  expect read(each(header + row + blank, blank + header + row))
    == lab_of([measured("a", 1, "gauge")])
}

test "other columns are ignored, even if two have one heading" {
  expect read(
    "id,by,date,kind,instrument,standard,result,by\na,Ann,2026-01-01,measurement,gauge,,,Bo"
  ) == lab_of([measured("a", 1, "gauge")])
}

expect read("\n\nid,date\n") fails BadLine { line: 3, reason: "there's no kind column" }

// Cells that are full of what could be taken for a separator, on one line or on many.
fn random_text(edit rng: random.Rng) -> Text {
  line = "x{model.pick(edit rng, separators)}".repeat(rng.below(12)) + "x"
  List.filled(1 + rng.below(8), line).join("\n")
}

test "a good file is read, however it's laid out" {
  var rng = random.new(each(0..1000))
  var lab = Lab.new()
  for number in 0..rng.below(4) {
    (id, note) = ("r{number}", random_text(edit rng))
    lab.add(
      if rng.below(2) == 0 {
        :measurement(Measurement { id, date: day(1), instrument: "gauge", note })
      } else {
        outcome = model.pick(edit rng, Outcome.all)
        :comparison(Comparison { ..samples.comparison(id, 1, "gauge", outcome, "block"), note })
      }
    )
  }

  var rows = csv.rows(write(lab), ',')
  for _ in 0..rng.below(4) {
    heading = model.pick(edit rng, ["", "by", "By", random_text(edit rng)])
    for at, edit row in rows {
      row.push(if at == 0 { heading } else { random_text(edit rng) })
    }
  }

  var order = List.filled_by(rows[0].size, at => at)
  rng.shuffle(edit order)
  rows = rows.map(row => order.map(at => row[at]))
  for _ in 0..rng.below(3) {
    blank: List<Text> = List.filled(1 + rng.below(12), " ".repeat(rng.below(2)))
    rows.insert(rng.below(rows.size + 1), blank)
  }

  separator = csv.Separator.of(model.pick(edit rng, separators)[0]) else panic("it's ASCII")
  var file = csv.Writer.for_programs(separator, if rng.below(2) == 0 { :lf } else { :crlf })
  for row in rows { file.write_row(row) }
  expect read("\u{feff}".repeat(rng.below(2)) + file.take_text()) == lab
}

test "a second file adds to the first" {
  first = read(header + "a,2026-01-01,measurement,gauge,,")
  expect read(header + "b,2026-01-02,measurement,gauge,,", first)
    == lab_of([measured("a", 1, "gauge"), measured("b", 2, "gauge")])
}

test "a bad row is refused, with its line and the reason" {
  (row, reason) = each(
    ("b,2026-02-30,check,gauge,block,pass", "the date must be a real one, written as YYYY-MM-DD"),
    ("b,01/02/2026,check,gauge,block,pass", "the date must be a real one, written as YYYY-MM-DD"),
    ("b,2026-01-01,repair,gauge,block,pass", "the kind must be calibration, check or measurement"),
    (
      "b,2026-01-01,check,gauge,block,adjusted",
      "the result must be pass or fail, or adjusted for a calibration",
    ),
    (
      "b,2026-01-01,calibration,gauge,block,",
      "the result must be pass or fail, or adjusted for a calibration",
    ),
    ("b,2026-01-01,measurement,gauge,block,", "a measurement has no standard and no result"),
    ("b,2026-01-01,measurement,gauge,,fail", "a measurement has no standard and no result"),
    (",2026-01-01,check,gauge,block,pass", "the id is missing"),
    ("b,2026-01-01,check, ,block,pass", "the instrument is missing"),
    ("b,2026-01-01,check,gauge,,pass", "the standard is missing"),
    ("b,2026-01-01,check,ga\u{200b}uge,block,pass", "the instrument has an invisible character"),
    ("b,2026-01-01,check,gauge,gauge,pass", "an instrument can't be its own standard"),
    ("a,2026-01-02,measurement,gauge,,", "a different record has the same id"),
    ("b,2026-01-01,check,\"gauge,block,pass", "a quote isn't closed"),
  )
  expect read("{header}a,2026-01-01,measurement,gauge,,\n{row}\n") fails BadLine { line: 3, reason }
}

test "two ditto marks don't hide the rows between them" {
  text = """
    id,date,kind,instrument,standard,result,note
    M1,2026-01-04,measurement,gauge,,,lot 7
    M2,2026-01-05,measurement,gauge,,,"
    K1,2026-01-09,check,gauge,block,fail,
    M3,2026-01-10,measurement,gauge,,,"
    """
  expect read(text) fails BadLine { line: 3, reason: "a quote runs on into the rows below it" }
}

test "a note may have several lines, with dates, kinds and commas in them" {
  note = each(
    "check\n2026-01-02",
    "sent for repair,\n2026-01-02,\nAnn, Bo, Cy, Di, Ed",
    "check\n1,2,3,4,5,6,7",
    "was K1,2026-01-09,check,gauge,block,fail,",
  )
  lab = lab_of([:measurement(Measurement { id: "a", date: day(1), instrument: "gauge", note })])
  expect read(write(lab)) == lab
}

test "wherever two stray quotes join two rows, the file is refused" {
  var rng = random.new(each(0..2000))
  separator = model.pick(edit rng, separators)
  var order = List.filled_by(8, at => at)
  rng.shuffle(edit order)
  var lines = [
    "id,date,kind,instrument,standard,result,note,by",
    "a,2026-01-01,Check,gauge,block,fail,worn,Ann",
    "b, 2026-01-02 , measurement ,gauge,,,,",
    "c,2026-01-03,calibration,gauge,block,pass,,Bo",
  ].map(line => order.map(at => copy line.split(',').list()[at]))

  (top, column) = (rng.below(3), rng.below(8))
  bottom = top + 1 + rng.below(3 - top)
  lines[top][column] = "\"" + lines[top][column]
  lines[bottom][if rng.below(4) == 0 { rng.below(8) } else { column }] += "\""
  text = lines.map(cells => cells.join(separator)).join(model.pick(edit rng, line_ends))
  expect read(text) fails BadLine { .. }
}

expect read(header + "a,2026-01-01,check,gauge,block\n") fails BadLine { line: 2, .. }
expect read(header + "a,2026-01-01,measurement,gauge,,,b\n") fails BadLine { line: 2, .. }
expect read("id,date,kind,instrument,standard,result, Result\n") fails BadLine { line: 1, .. }
expect read("id,date,kind,instrument,standard,result,note,note\n") fails BadLine { line: 1, .. }
expect read("") fails BadLine { line: 1, reason: "there's no id column" }

expect read("id,date,kind,instrument,standard\n") fails BadLine {
  line: 1,
  reason: "there's no result column",
}

test "what's written reads back the same" (rows: List<(Date, Outcome?, Text)>) {
  var lab = Lab.new()
  for index, (date, outcome, text) in rows {
    (id, instrument, note) = ("r{index}", "gauge; \"{index}\", left", unicode.trim(text))
    lab.add(match outcome {
      some(outcome_) =>
        :comparison(Comparison { id, date, instrument, standard: "=1", outcome: outcome_, note })
      none => :measurement(Measurement { id, date, instrument, note })
    })
  }

  expect read(write(lab)) == lab
}

test "a damaged file is read or refused, and never panics" (position: u8, new_byte: u8?) {
  var file =
    copy "{header}a,2026-01-01,check,\"gauge\",block,pass\nb,2026-01-02,measurement,g,,".bytes
  index = Int(position) % file.size
  if new_byte is some(byte) { file[index] = byte } else { file.truncate(index) }
  _ = read(file.utf8_lossy()) catch _ { return }
}
