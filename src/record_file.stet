// Reads and writes a lab's records as CSV, with a row for each record.
import csv
import time { Date }
import unicode
import ./records { Comparison, Lab, Measurement, Name, Outcome, Record }

// The failure for a file that can't be understood. Lines are counted from 1.
pub data BadLine { line: Int, reason: Text }

const required_columns: List<Text> = ["id", "date", "kind", "instrument", "standard", "result"]

// How an outcome is written in the `kind` and `result` columns.
table spelling(outcome: Outcome) -> (Str, Str) {
  :passed_calibration   => ("calibration", "pass")
  :adjusted_calibration => ("calibration", "adjusted")
  :failed_calibration   => ("calibration", "fail")
  :passed_check         => ("check", "pass")
  :failed_check         => ("check", "fail")
}

// Returns `lab` with the file's records added. One bad row fails the whole file, because the row
// that was skipped could be the failure, or a link in a chain.
pub fn read(text: Str, take lab: Lab = Lab.new()) -> Lab fails BadLine {
  var extended = lab
  {
    var rows = csv.named_reader(text, csv.guess_separator(text))
    rows.rename_columns(name => unicode.trim(name).lower_ascii())
    for column in required_columns {
      if not rows.names.has(column) {
        fail BadLine { line: 1, reason: "there's no {column} column" }
      }
    }

    while rows.next() {
      // Spreadsheets write a blank row as a row of empty cells.
      if rows.row.all(contents => contents.is_blank()) { continue }
      record = read_record(rows)
      extended.add(record) catch refusal { fail bad_row(rows, refusal.message) }
    }
  } catch csv.ParseError(e) {
    fail BadLine { line: e.line, reason: "{e.kind.message()}" }
  }

  extended
}

fn read_record(row: csv.Reader) -> Record {
  (id, instrument) = (read_name(row, "id"), read_name(row, "instrument"))
  date = Date.parse(cell(row, "date"))
    else fail bad_row(row, "the date must be a real one, written as YYYY-MM-DD")

  note = cell(row, "note")
  match cell(row, "kind").lower_ascii() {
    "measurement" => {
      // With either of these, it may be a comparison that was given the wrong kind.
      if cell(row, "standard") != "" or cell(row, "result") != "" {
        fail bad_row(row, "a measurement has no standard and no result")
      }

      :measurement(Measurement { id, date, instrument, note })
    }
    "calibration" | "check" => {
      (standard, outcome) = (read_name(row, "standard"), read_outcome(row))
      :comparison(Comparison { id, date, instrument, standard, outcome, note })
    }
    else => fail bad_row(row, "the kind must be calibration, check or measurement")
  }
}

fn read_outcome(row: csv.Reader) -> Outcome {
  (kind, word) = (cell(row, "kind").lower_ascii(), cell(row, "result").lower_ascii())
  Outcome.all.first_where(outcome => spelling(outcome) == (kind, word))
    else fail bad_row(row, "the result must be pass or fail, or adjusted for a calibration")
}

fn read_name(row: csv.Reader, column: Str) -> Name {
  text = cell(row, column)
  if text.is_empty() { fail bad_row(row, "the {column} is missing") }
  if not records.is_name(text) { fail bad_row(row, "the {column} has an invisible character") }
  text
}

// The note is the only column that a file may lack.
fn cell(row: csv.Reader, column: Str) -> Str { unicode.trim(row.get(column) else "") }

fn bad_row(row: csv.Reader, reason: Str) -> BadLine { BadLine { line: row.line, reason } }

// Returns a file that has all of the lab's records, in the order of their ids.
pub fn write(lab: Lab) -> Text {
  var file = csv.Writer.for_programs(',', line_ending: :lf)
  file.write_row(required_columns + ["note"])
  for record in lab.in_id_order() {
    match record {
      :measurement(Measurement { id, date, instrument, note }) =>
        file.write_row([id, "{date}", "measurement", instrument, "", "", note])
      :comparison(Comparison { id, date, instrument, standard, outcome, note }) => {
        (kind, word) = spelling(outcome)
        file.write_row([id, "{date}", kind, instrument, standard, word, note])
      }
    }
  }

  file.take_text()
}
