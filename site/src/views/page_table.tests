import test_tabs { css }
import ./steps { open_with }

with test_tabs

test "the table has each page's figures, with the deepest first" {
  tab = open_with(
    "/ Home\n/a Ants\n/b Bees\n/c Crows",
    "/ / menu\n/ /old menu\n/a /b\n/a /gone\n/c /a\n/c /old",
    "/old /a",
  )
  tab.click("Pages")
  expect tab.texts(css("tbody td")).chunks(7).list().map(row => row.join("|")) == [
    "Bees Dead end|/b|2|1|0|0|0",
    "Ants|/a|1|2|1|2|1",
    "Home|/|0|0|0|2|2",
    "Crows|/c|Unreachable|0|0|2|0",
  ]
  tab.click("Ants")
  expect tab.texts(css("#incoming .count")) == ["3", "2", "1"]
}

test "the columns are named in order, and a page whose links all break is a dead end" {
  tab = open_with("/ Home", "/ /gone")
  tab.click("Pages")
  expect tab.texts(css("thead th")) == [
    "Page", "Address", "Clicks from home", "Text links in", "Menu links in", "Links out",
    "Would strand",
  ]
  expect tab.texts(css("tbody td")) == ["Home Dead end", "/", "0", "0", "0", "1", "0"]
}
