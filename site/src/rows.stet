// Splits a pasted list into rows and cells, whether it was typed or came from a spreadsheet.
import csv
import unicode
import ./addresses { Written }

pub data Row { line: Size, cells: List<Text>, is_words: Bool = false }

// A cell that the row doesn't have is blank.
pub fn Row.cell(self, column: Int) -> Text { @cells.get(column) else "" }

// Why a row is left out. One that's kept never fails, even if it gets a note.
pub data Skipped { reason: Text }

pub fn Row.address_in(self, column: Int) -> Written {
  cell = @cell(column)
  if cell.is_empty() { fail Skipped { reason: "An address is missing." } }
  addresses.parse(cell) else fail Skipped {
    reason: "“{cell}” isn't an address such as /about or https://example.org/about.",
  }
}

// The second cell's words, or all the other words of a row that was split at its spaces.
pub fn Row.label(self) -> Text {
  if @is_words { @cells[1..].join(" ") } else { @cell(1).words().list().join(" ") }
}

const headings: List<Text> = ["address", "from", "old", "page", "path", "source", "url"]

// Some spreadsheets on a Mac end each line with just a carriage return.
pub fn with_line_feeds(text: Str) -> Text { text.replace("\r\n", "\n").replace("\r", "\n") }

// Leaves out blank lines, comments, and a first row of column headings. In a list that
// `has_titles`, a slash or an arrow may be part of one. A line that begins with a `known` address
// isn't split at its commas.
pub fn read_rows(text: Str, has_titles: Bool = false, known: Set<Text> = Set()) -> List<Row> {
  plain = with_line_feeds(text).replace("\u{a0}", " ")
  lines = plain.lines()

  // A tab at the end of a line is a stray, unless it's where a spreadsheet had an empty title.
  keeps_last_tab = has_titles and lines.any(line => line.trim().has('\t'))
  var rows = List<Row>()
  for index, line in lines {
    trimmed = line.trim()
    if trimmed.starts_with("#") { continue }
    is_tabbed = (if keeps_last_tab { line.trim_start() } else { trimmed }).has('\t')
    var row = read_row(index + 1, trimmed, is_tabbed, has_titles, known)
    drop_padding(edit row.cells)
    if row.cells.is_empty() { continue }
    drop_arrows(edit row.cells, has_titles)
    rows.push(row)
  }

  if rows.first() is some(first) and is_heading(first) { _ = rows.remove(0) }
  rows
}

// The addresses that the rows begin with.
pub fn leading_addresses(rows: [Row]) -> List<Written> {
  Set.of(rows.map(row => row.cell(0))).keys().filter_map(cell => addresses.parse(cell))
}

// The addresses in some rows that have a comma inside them, without their hosts.
pub fn addresses_with_commas(rows: [Row]) -> List<Text> {
  var found = List<Text>()
  for row in rows {
    for cell in row.cells {
      if cell.has(',') and addresses.parse(cell) is some(written) {
        found.extend([written.path, written.path + written.query])
      }
    }
  }

  // "/a," is how CSV writes a page with no title.
  found.filter(address => address.has(',') and not address.ends_with(","))
}

fn read_row(line: Size, text: Str, is_tabbed: Bool, has_titles: Bool, known: Set<Text>) -> Row {
  if is_tabbed { return Row { line, cells: split_at(text, '\t') } }
  words = text.words().list().map(word => Text(word))
  if is_csv(words, has_titles, known) { return Row { line, cells: csv_cells(text) } }
  Row { line, cells: words, is_words: true }
}

fn split_at(text: Str, separator: u8) -> List<Text> {
  text.split(separator).list().map(cell => Text(cell.trim()))
}

fn drop_padding(edit cells: List<Text>) {
  while cells.last() == "" { _ = cells.pop() }
}

fn drop_arrows(edit cells: List<Text>, has_titles: Bool) {
  if not has_titles {
    cells.retain(cell => not is_arrow(cell))
  } else if cells.size > 2 and is_arrow(cells[1]) {
    _ = cells.remove(1)
  }
}

// An address can have a comma in it, so "/a,b /c" is two addresses with a space between them. But
// "/a,News / Events" is a page and its title, and "/a,/b,301,was /c" is a rule and its remark.
fn is_csv(words: [Text], has_titles: Bool, known: Set<Text>) -> Bool {
  first = words.first() else return false
  if first.starts_with(`"`) or first.contains(`,"`) or first.ends_with(",") { return true }
  after_comma = first.cut(',').1 else return false
  if is_among(first, known) { return false }
  has_titles
    or begins_with_address(after_comma)
    or not (words.get(1) is some(second) and (looks_like_address(second) or is_arrow(second)))
}

fn is_among(word: Str, known: Set<Text>) -> Bool {
  if known.is_empty() { return false }
  addresses.parse(word) is some(written) and known.has(written.path + written.query)
}

// A URL further on doesn't count, since it may be in the query of an address with a comma.
fn begins_with_address(text: Str) -> Bool {
  (scheme, rest) = unicode.split_prefix_where(text, unicode.is_letter)
  rest.starts_with(if scheme.is_empty() { "/" } else { "://" }) or addresses.is_not_a_page(text)
}

fn looks_like_address(word: Str) -> Bool {
  word.starts_with("/") or word.contains("://") or addresses.is_not_a_page(word)
}

// A title that was typed may have stray quotes, which CSV doesn't allow.
fn csv_cells(line: Str) -> List<Text> {
  rows = csv.rows(line, ',') catch _ { return split_at(line, ',') }
  rows.flat_map(row => row.map(cell => Text(cell.trim())))
}

fn is_arrow(cell: Str) -> Bool { cell is "->" | "=>" | "→" }

// "Old URL" is a heading, but "old-shop" is a mistyped address, which has to get its note.
fn is_heading(row: Row) -> Bool {
  words = row.cell(0).split_in(ascii_set(" _-")).map(word => word.lower_ascii())
  words.all(word => headings.has(word) or headings.has(word.trim_suffix("s")))
    and not row.cells.any(cell => cell.has('/') or cell.has('.'))
}
