// Reads and writes a lab's records as CSV, with a row for each record.
import csv
import time { Date }
import unicode
import ./file_rules { Row, as_row }
import ./header_row { required_columns }
import ./records { Comparison, Lab, Measurement, Name, Outcome, Record }

// The failure for a file that can't be understood. Lines are counted from 1.
pub data BadLine { line: Int, reason: Text }

// A row of a file, with the names of its columns.
data NamedRow { names: [Text], cells: [Text], line: Int }

// How an outcome is written in the `kind` and `result` columns.
table spelling(outcome: Outcome) -> (Str, Str) {
  :passed_calibration   => ("calibration", "pass")
  :adjusted_calibration => ("calibration", "adjusted")
  :failed_calibration   => ("calibration", "fail")
  :passed_check         => ("check", "pass")
  :failed_check         => ("check", "fail")
}

// Returns `lab` with the file's records added. One bad row fails the whole file, because the row
// that was skipped could be the failure, or a link in a chain.
pub fn read(text: Str, take lab: Lab = Lab.new()) -> Lab fails BadLine {
  // No row is lost or changed, nor is a record that the lab had, and none is made up.
  claim if succeeds { file_rules.are_stored(file_rules.rows_of(text), result) }
  claim if succeeds {
    every id, record in (old lab).records { result.records.get(id) == record }
  }

  claim if succeeds {
    every id, record in result.records {
      (old lab).records.has(id) or file_rules.has_row_for(file_rules.rows_of(text), record)
    }
  }

  spec table = file_rules.rows_of(text)
  var extended = lab
  {
    separator = header_row.separator_of(text)
    var rows = csv.reader(text, separator)
    if not header_row.find(edit rows) { fail BadLine { line: 1, reason: "there's no id column" } }
    check_quotes(rows.row, rows.line, separator)
    names = header_row.columns(rows.row)
    check_columns(names, rows.line)

    spec var done = 1
    while rows.next() {
      invariant 1 <= done <= table.size and as_row(names) == file_rules.columns(table[0])
      invariant not rows.is_exact()
      invariant csv.table_of(rows.remaining(), rows.separator_byte()) == table[done..]
      invariant file_rules.are_stored(table[..done], extended)
      invariant every id, record in (old lab).records { extended.records.get(id) == record }
      invariant every id, record in extended.records {
        (old lab).records.has(id) or file_rules.has_row_for(table, record)
      }

      prove done < table.size and as_row(rows.row) == table[done]
      spec done += 1

      check_quotes(rows.row, rows.line, separator)
      spec before = extended
      add_row(edit extended, NamedRow { names, cells: rows.row, line: rows.line })
      proof row_is_stored(table[..done], before, extended)
    }
  } catch csv.ParseError(e) {
    fail BadLine { line: e.line, reason: "{e.kind.message()}" }
  }

  extended
}

// A column that's read has to be there just once. The others may have any headings.
fn check_columns(names: [Text], line: Int) {
  for column in required_columns {
    if not names.has(column) { fail BadLine { line, reason: "there's no {column} column" } }
  }

  for column in required_columns + ["note"] {
    if names.count(name => name == column) > 1 {
      fail BadLine { line, reason: "there's more than one {column} column" }
    }
  }
}

// A stray quote, such as a ditto mark, opens a cell that runs on to the next one. That's valid CSV,
// but the rows in between would be lost.
fn check_quotes(cells: [Text], line: Int, separator: csv.Separator) {
  if cells.any(contents => holds_a_row(contents, separator)) {
    fail BadLine { line, reason: "a quote runs on into the rows below it" }
  }
}

// A note may have several lines, so long as they don't read as a record.
fn holds_a_row(contents: Str, separator: csv.Separator) -> Bool {
  if not contents.has('\n') { return false }
  if contents.bytes.count(byte => byte == separator) < required_columns.size - 1 { return false }
  cells = contents.lines()
    .flat_map(line => line.split(separator).map(part => unicode.trim(part).lower_ascii()))
  cells.any(part => Date.parse(part) is not none)
    and cells.any(part => part is "calibration" | "check" | "measurement")
}

fn add_row(edit lab: Lab, row: NamedRow) {
  spec names = as_row(row.names)
  spec cells = as_row(row.cells)
  claim if succeeds { file_rules.is_stored(names, cells, lab) }
  claim every id, record in (old lab).records { lab.records.get(id) == record }
  claim every id, record in lab.records {
    (old lab).records.has(id) or file_rules.describes(names, cells, record)
  }

  if header_row.is_blank(row.cells) { return }
  if row.cells.size != row.names.size {
    fail bad_row(row, "a row has a different number of cells than the header")
  }

  record = read_record(row)
  lab.add(record) catch refusal { fail bad_row(row, refusal.message()) }
}

proof fn row_is_stored(table: [Row], before: Lab, after: Lab) {
  require table.size > 1, file_rules.are_stored(table[..table.size - 1], before)
  require file_rules.is_stored(file_rules.columns(table[0]), table[table.size - 1], after)
  require every id, record in before.records { after.records.get(id) == record }
  claim file_rules.are_stored(table, after)
}

fn read_record(row: NamedRow) -> Record {
  claim if succeeds {
    file_rules.describes(as_row(row.names), as_row(row.cells), result)
  }

  // A row is only refused if there's no record that it describes.
  claim every record: Record {
    if file_rules.describes(as_row(row.names), as_row(row.cells), record) { succeeds }
  }

  proof every_date_is_read(cell(row, "date"))
  (id, instrument) = (read_name(row, "id"), read_name(row, "instrument"))
  date = Date.parse(cell(row, "date"))
    else fail bad_row(row, "the date must be a real one, written as YYYY-MM-DD")

  note = cell(row, "note")
  match cell(row, "kind").lower_ascii() {
    "measurement" => {
      // With either of these, it may be a comparison that was given the wrong kind.
      if cell(row, "standard") != "" or cell(row, "result") != "" {
        fail bad_row(row, "a measurement has no standard and no result")
      }

      :measurement(Measurement { id, date, instrument, note })
    }
    "calibration" | "check" => {
      (standard, outcome) = (read_name(row, "standard"), read_outcome(row))
      :comparison(Comparison { id, date, instrument, standard, outcome, note })
    }
    else => fail bad_row(row, "the kind must be calibration, check or measurement")
  }
}

proof fn every_date_is_read(text: [u8]) {
  claim every date: Date {
    if text == time.date_text(date) { time.parsed_date(text) == date }
  } by {
    time.date_text_round_trip(date, text)
  }
}

fn read_outcome(row: NamedRow) -> Outcome {
  (kind, word) = (cell(row, "kind").lower_ascii(), cell(row, "result").lower_ascii())
  Outcome.all.first_where(outcome => spelling(outcome) == (kind, word))
    else fail bad_row(row, "the result must be pass or fail, or adjusted for a calibration")
}

fn read_name(row: NamedRow, column: Str) -> Name {
  text = cell(row, column)
  if text.is_empty() { fail bad_row(row, "the {column} is missing") }
  if not records.is_name(text) { fail bad_row(row, "the {column} has an invisible character") }
  text
}

// The note is the only column that a file may lack.
fn cell(row: NamedRow, column: Str) -> Str {
  claim result == file_rules.cell(as_row(row.names), as_row(row.cells), column)

  at = row.names.find_where(name => name == column) else return ""
  unicode.trim(row.cells.get(at) else "")
}

fn bad_row(row: NamedRow, reason: Str) -> BadLine { BadLine { line: row.line, reason } }

// Returns a file that has all of the lab's records, in the order of their ids.
pub fn write(lab: Lab) -> Text {
  var file = csv.Writer.for_programs(',', line_ending: :lf)
  file.write_row(required_columns + ["note"])
  for record in lab.in_id_order() {
    match record {
      :measurement(Measurement { id, date, instrument, note }) =>
        file.write_row([id, "{date}", "measurement", instrument, "", "", note])
      :comparison(Comparison { id, date, instrument, standard, outcome, note }) => {
        (kind, word) = spelling(outcome)
        file.write_row([id, "{date}", kind, instrument, standard, word, note])
      }
    }
  }

  file.take_text()
}
