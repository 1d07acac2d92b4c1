// Finds a file's header, and the separator that it's written with.
import csv
import unicode
import ./file_rules { as_row }

pub const required_columns: List<Text> = ["id", "date", "kind", "instrument", "standard", "result"]

const separators: List<csv.Separator> = [',', ';', '\t', '|']

// Returns the separator that finds the most required columns. Only the header has a say, since a
// note can be full of any of them.
pub fn separator_of(text: Str) -> csv.Separator {
  separators.max_by(separator => count_required(text, separator)) else panic("there are separators")
}

fn count_required(text: Str, separator: csv.Separator) -> Int {
  var rows = csv.reader(text, separator)

  // With the wrong separator, a header that has quotes may not parse.
  is_found = find(edit rows) catch _ { false }
  if not is_found { return 0 }
  names = columns(rows.row)
  required_columns.count(column => names.has(column))
}

// Moves on to the header, which is the first row that isn't blank. Returns false if there's none.
pub fn find(edit rows: csv.Reader) -> Bool {
  proved require not rows.is_exact()
  spec table = file_rules.from_header(csv.table_of(old rows.remaining(), old rows.separator_byte()))
  claim not rows.is_exact() and rows.separator_byte() == old rows.separator_byte()
  claim if succeeds and result {
    table.size > 0
      and as_row(rows.row) == table[0]
      and csv.table_of(rows.remaining(), rows.separator_byte()) == table[1..]
  }

  while rows.next() {
    invariant not rows.is_exact() and rows.separator_byte() == old rows.separator_byte()
    invariant file_rules.from_header(csv.table_of(rows.remaining(), rows.separator_byte())) == table

    if not is_blank(rows.row) { return true }
  }

  false
}

// Spreadsheets write a blank row as a row of empty cells.
pub fn is_blank(cells: [Text]) -> Bool {
  claim result == file_rules.is_blank(as_row(cells))

  cells.all(contents => contents.is_blank())
}

pub fn columns(headings: [Text]) -> List<Text> {
  claim as_row(result) == file_rules.columns(as_row(headings))

  headings.map(heading => unicode.trim(heading).lower_ascii())
}
