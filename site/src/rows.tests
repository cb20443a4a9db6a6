fn cells_of(text: Str) -> List<Text> { read_rows(text).map(row => row.cells.join("|")) }

test "cells are split at spaces, tabs, commas or an arrow" {
  line = each("/a /b", "  /a\t/b\r\n", "/a,/b", "/a, /b", `"/a","/b"`, "/a -> /b", "/a\u{a0}→ /b")
  expect cells_of(line) == ["/a|/b"]
}

test "a comma can be part of a title or an address" {
  expect cells_of(`/a,"Tea, cake"`) == ["/a|Tea, cake"]
  expect cells_of("/a Tea, cake") == ["/a|Tea,|cake"]
  expect cells_of("/a,b\tTea") == ["/a,b|Tea"]
  expect cells_of("/a,b /c") == ["/a,b|/c"]
  expect cells_of(`/a,The 12" mix`) == [`/a|The 12" mix`]
}

test "headings, comments and blank lines are skipped, but still counted" {
  rows = read_rows("\u{feff}URL,Title\n\n# The shop\n,,\n/shop,Shop")
  expect rows == [Row { line: 5, cells: ["/shop", "Shop"] }]
}

test "a mistyped first row isn't taken for headings" {
  expect cells_of("old-shop /shop") == ["old-shop|/shop"]
}
