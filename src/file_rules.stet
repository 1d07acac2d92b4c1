// What a file's rows say, written for claims. Like rules.stet, it's kept apart from the code that
// it judges. The csv package defines how a text splits into rows and cells.
import csv
import time
import unicode
import ./header_row
import ./records { Lab, Outcome, Record }

pub type Row = List<List<u8>>

// The header comes first.
pub spec fn rows_of(text: Str) -> List<Row> {
  from_header(csv.table_of(csv.without_bom(text, true), header_row.separator_of(text)))
}

// Only blank rows are above the header.
pub spec fn from_header(rows: [Row]) -> List<Row> {
  if rows.size > 0 and is_blank(rows[0]) { from_header(rows[1..]) } else { rows }
}

pub spec fn as_row(cells: [Text]) -> Row { cells.map(text => text.bytes) }

// Each row that isn't blank is in the lab.
pub spec fn are_stored(rows: [Row], lab: Lab) -> Bool {
  every at in 1..rows.size { is_stored(columns(rows[0]), rows[at], lab) }
}

pub spec fn is_stored(names: Row, row: Row, lab: Lab) -> Bool {
  is_blank(row)
    or (row.size == names.size and any _, record in lab.records { describes(names, row, record) })
}

pub spec fn has_row_for(rows: [Row], record: Record) -> Bool {
  any at in 1..rows.size { describes(columns(rows[0]), rows[at], record) }
}

pub spec fn is_blank(row: Row) -> Bool {
  every cell in row {
    every code in utf8_chars(cell) { is_blank_char(code) }
  }
}

// Every field of the record is what the row has in that column.
pub spec fn describes(names: Row, row: Row, record: Record) -> Bool {
  match record {
    :measurement(taken) => cell(names, row, "id") == taken.id
      and cell(names, row, "date") == time.date_text(taken.date)
      and cell(names, row, "kind").lower_ascii() == "measurement"
      and cell(names, row, "instrument") == taken.instrument
      and cell(names, row, "standard") == ""
      and cell(names, row, "result") == ""
      and cell(names, row, "note") == taken.note
    :comparison(made) => cell(names, row, "id") == made.id
      and cell(names, row, "date") == time.date_text(made.date)
      and cell(names, row, "instrument") == made.instrument
      and cell(names, row, "standard") == made.standard
      and cell(names, row, "note") == made.note
      and spells(
        cell(names, row, "kind").lower_ascii(),
        cell(names, row, "result").lower_ascii(),
        made.outcome,
      )
  }
}

pub spec fn spells(kind: [u8], word: [u8], outcome: Outcome) -> Bool {
  match outcome {
    :passed_calibration => kind == "calibration" and word == "pass"
    :adjusted_calibration => kind == "calibration" and word == "adjusted"
    :failed_calibration => kind == "calibration" and word == "fail"
    :passed_check => kind == "check" and word == "pass"
    :failed_check => kind == "check" and word == "fail"
  }
}

// Headings may be in any case.
pub spec fn columns(headings: Row) -> Row {
  headings.map(heading => trimmed(heading).lower_ascii())
}

// What a row has in a column. It's empty if there's no such column.
pub spec fn cell(names: Row, row: Row, column: [u8]) -> [u8] {
  at = names.find_where(name => name == column) else return ""
  trimmed(row.get(at) else "")
}

// A cell is always text, but a proof's bytes could be anything.
pub spec fn trimmed(bytes: [u8]) -> [u8] {
  if is_utf8(bytes) and bytes.size <= 1 << 48 { unicode.trim(bytes) } else { bytes }
}
