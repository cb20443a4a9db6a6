// The ways that a line may be pasted, for the tests of reading.
import ./lists { ListName, Lists, Reading, read_lists }

// A spreadsheet pads its short rows, and some programs quote every cell.
pub table Style | separator: Str | padding: Str {
  spaces        | " "            | ""
  tabs          | "\t"           | ""
  padded_tabs   | "\t"           | "\t\t"
  commas        | ","            | ""
  padded_commas | ","            | ",,"
  quoted        | ","            | ""
}

pub fn Style.line(self, cells: [Text]) -> Text {
  written = cells.map(cell => {
    has_to_be = cell.has(',') or cell.has('"') or (cell.starts_with("/") and cell.has(' '))
    if self == :quoted or (@separator == "," and has_to_be) {
      `"` + cell.replace(`"`, `""`) + `"`
    } else {
      cell
    }
  })

  "{written.join(@separator)}{@padding}\n"
}

// README.md asks for quotes where spaces would give a line two meanings.
pub fn Style.unless_unclear(self, is_unclear: Bool) -> Style {
  if self == :spaces and is_unclear { :quoted } else { self }
}

pub table Pasted | text: Str               | address: Str {
  plain          | "/a"                    | "/a"
  whole          | "https://example.org/b" | "/b"
  accented       | "/café"                 | "/caf%C3%A9"
  with_query     | "/a?page=2"             | "/a?page=2"
  with_comma     | "/c,d"                  | "/c,d"
  with_space     | "/e f.pdf"              | "/e%20f.pdf"
}

pub fn read_as(list: ListName, lines: [Text]) -> Reading {
  var lists = Lists { pages: "https://example.org/a\n/b" }
  lists.text_of(list) = lines.join("")
  read_lists(lists)
}

pub const remark_note = "What follows the status is ignored, and isn't in the cleaned list."
