fn cells_of(text: Str) -> List<Text> { read_rows(text).map(row => row.cells.join("|")) }

test "cells are split at spaces, tabs, commas or an arrow" {
  line = each("/a /b", "  /a\t/b\r\n", "/a,/b", "/a, /b", `"/a","/b"`, "/a -> /b", "/a\u{a0}→ /b")
  expect cells_of(line) == ["/a|/b"]
}

test "a comma can be part of a title or an address" {
  expect cells_of(`/a,"Tea, cake"`) == ["/a|Tea, cake"]
  expect cells_of("/a Tea, cake") == ["/a|Tea,|cake"]
  expect cells_of("/a,b\tTea") == ["/a,b|Tea"]
  expect cells_of("/a,b /c") == ["/a,b|/c"]
  expect cells_of(`/a,The 12" mix`) == [`/a|The 12" mix`]
}

test "headings, comments and blank lines are skipped, but still counted" {
  rows = read_rows("\u{feff}URL,Title\n\n# The shop\n,,\n/shop,Shop")
  expect rows == [Row { line: 5, cells: ["/shop", "Shop"] }]
}

test "a mistyped first row isn't taken for headings" {
  expect cells_of("old-shop /shop") == ["old-shop|/shop"]
}

fn pages_in(text: Str) -> Text {
  read_rows(text, has_titles: true).map(row => "{row.cell(0)}|{row.label()}").join(" and ")
}

test pages_in {
  "/a,News / Events"    => "/a|News / Events"
  "/a,Tea → cake"       => "/a|Tea → cake"
  "/a Tea → cake"       => "/a|Tea → cake"
  "/a → Tea"            => "/a|Tea"
  "/a,→"                => "/a|→"
  "/a\tTea  cake"       => "/a|Tea cake"
  "/\tHome\n/e f.pdf\t" => "/|Home and /e f.pdf|"
  "/ Home\n/a Tea\t"    => "/|Home and /a|Tea"
  "/a,Green tea"        => "/a|Green tea"
}

test "a quoted cell makes a line CSV, even if it isn't the first" {
  expect cells_of(`Redirect,"/e f.pdf",https://example.org/b`)
    == ["Redirect|/e f.pdf|https://example.org/b"]
}

test "a spreadsheet's padding isn't counted as cells" {
  expect cells_of("Redirect,/a,/b,,") == ["Redirect|/a|/b"]
}

test "an address with a comma can have a link that isn't to a page" {
  expect cells_of("/c,d mailto:ann@example.org") == ["/c,d|mailto:ann@example.org"]
}

test "headings may have several words" {
  expect cells_of(each("Old URL,New URL", "source_url,target_url", "Pages", "Address\tTitle 1"))
    == []
}

test "a line is split at its commas if an address begins straight after the first" {
  expect cells_of("/a,HTTP://example.org/b,301,was /c") == ["/a|HTTP://example.org/b|301|was /c"]
  expect cells_of("/a,/b /c") == ["/a|/b /c"]
}

test "an address after a later comma, a space or some other text doesn't split a line there" {
  from = each("/a,b,/c", "/a,b/c", "/a,b?to=https://example.org/", "/a")
  expect cells_of("{from} /d,/e") == ["{from}|/d,/e"]
}

test "tabs or quotes keep an address whole when it has a slash after its comma" {
  expect cells_of(each("/a,/b\t/c", `"/a,/b",/c`)) == ["/a,/b|/c"]
}
