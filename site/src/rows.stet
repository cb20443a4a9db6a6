// Splits a pasted list into rows and cells, whether it was typed or came from a spreadsheet.
import csv

pub data Row { line: Size, cells: List<Text>, is_words: Bool = false }

// A cell that the row doesn't have is blank.
pub fn Row.cell(self, column: Int) -> Text { @cells.get(column) else "" }

// The second cell, or all the other words of a row that was split at its spaces.
pub fn Row.label(self) -> Text {
  if @is_words { @cells[1..].join(" ") } else { @cell(1) }
}

const headings: List<Text> = ["address", "from", "old", "page", "path", "source", "url"]

// Leaves out blank lines, comments, and a first row of column headings.
pub fn read_rows(text: Str) -> List<Row> {
  var rows = List<Row>()
  for index, line in (text.strip_prefix("\u{feff}") else text).lines() {
    if line.trim().starts_with("#") { continue }
    row = read_row(index + 1, line.replace("\u{a0}", " ").trim())
    if row.cells.any(cell => not cell.is_empty()) { rows.push(row) }
  }

  if rows.first() is some(first) and is_heading(first) { _ = rows.remove(0) }
  rows
}

fn read_row(line: Size, text: Str) -> Row {
  if text.has('\t') { return Row { line, cells: tidy(split_at(text, '\t')) } }
  words = text.words().list().map(word => Text(word))
  if is_csv(words) { return Row { line, cells: tidy(csv_cells(text)) } }
  Row { line, cells: tidy(words), is_words: true }
}

fn split_at(text: Str, separator: u8) -> List<Text> {
  text.split(separator).list().map(cell => Text(cell))
}

fn tidy(cells: [Text]) -> List<Text> {
  cells.map(cell => Text(cell.trim())).filter(cell => not is_arrow(cell))
}

// An address can have a comma in it, so "/a,b /c" is two addresses with a space between them.
fn is_csv(words: [Text]) -> Bool {
  first = words.first() else return false
  if first.starts_with(`"`) or first.ends_with(",") { return true }
  first.has(',')
    and not (words.get(1) is some(second) and (looks_like_address(second) or is_arrow(second)))
}

fn looks_like_address(word: Str) -> Bool { word.starts_with("/") or word.contains("://") }

// A title that was typed may have stray quotes, which CSV doesn't allow.
fn csv_cells(line: Str) -> List<Text> {
  rows = csv.rows(line, ',') catch _ { return split_at(line, ',') }
  rows.flat_map(row => row)
}

fn is_arrow(cell: Str) -> Bool { cell is "->" | "=>" | "→" }

fn is_heading(row: Row) -> Bool {
  name = row.cell(0).lower_ascii()
  headings.any(heading => name.starts_with(heading))
    and not row.cells.any(cell => cell.has('/') or cell.has('.'))
}
