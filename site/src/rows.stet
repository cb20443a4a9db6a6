// Splits a pasted list into rows and cells, whether it was typed or came from a spreadsheet.
import csv

pub data Row { line: Size, cells: List<Text> }

// A cell that the row doesn't have is blank.
pub fn Row.cell(self, column: Int) -> Text { @cells.get(column) else "" }

const headings: List<Text> = ["address", "from", "old", "page", "path", "source", "url"]

// Leaves out blank lines, comments, and a first row of column headings.
pub fn read_rows(text: Str) -> List<Row> {
  var rows = List<Row>()
  for index, line in (text.strip_prefix("\u{feff}") else text).lines() {
    if line.trim().starts_with("#") { continue }
    cells = split_cells(line).map(cell => Text(cell.trim())).filter(cell => not is_arrow(cell))
    if cells.any(cell => not cell.is_empty()) { rows.push(Row { line: index + 1, cells }) }
  }

  if rows.first() is some(first) and is_heading(first) { _ = rows.remove(0) }
  rows
}

fn split_cells(line: Str) -> List<Text> {
  trimmed = line.replace("\u{a0}", " ").trim()
  if trimmed.has('\t') { return trimmed.split('\t').list().map(cell => Text(cell)) }
  words = trimmed.words().list().map(word => Text(word))
  if is_csv(words) { csv_cells(trimmed) } else { words }
}

// An address can have a comma in it, so "/a,b /c" is two addresses with a space between them.
fn is_csv(words: [Text]) -> Bool {
  first = words.first() else return false
  if first.starts_with(`"`) or first.ends_with(",") { return true }
  first.has(',')
    and not (words.get(1) is some(second) and (looks_like_address(second) or is_arrow(second)))
}

fn looks_like_address(word: Str) -> Bool { word.starts_with("/") or word.contains("://") }

// A title that was typed may have stray quotes, which CSV doesn't allow.
fn csv_cells(line: Str) -> List<Text> {
  rows = csv.rows(line, ',') catch _ { return line.split(',').list().map(cell => Text(cell)) }
  rows.flat_map(row => row)
}

fn is_arrow(cell: Str) -> Bool { cell is "->" | "=>" | "→" }

fn is_heading(row: Row) -> Bool {
  name = row.cell(0).lower_ascii()
  headings.any(heading => name.starts_with(heading))
    and not row.cells.any(cell => cell.has('/') or cell.has('.'))
}
