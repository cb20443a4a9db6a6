import test_tabs { BrowserTab, css, open_tab }
import ./steps { open_with }

with test_tabs

// The titles of the pages that each of some lines joins, found from where they're drawn.
fn ends_of(tab: BrowserTab, selector: Str) -> Text {
  path = tab.attribute(css(selector), "d") else panic("a line has a path")
  var from = "", to = ""
  for title in tab.texts(css(".stop text")) {
    transform = tab.attribute("Stand on {title}", "transform") else panic("a page has a place")
    point = transform.replace("translate(", "").replace(")", "")
    if path.starts_with("M{point} ") { from = title }
    if path.ends_with(" {point}") { to = title }
  }

  "{from} to {to}"
}

test "the map counts the pages at each depth" {
  tab = open_tab("/")
  expect tab.texts(css(".heading"))
    == ["0 clicks", "1 click", "2 clicks", "3 clicks", "4 clicks", "5 clicks", "Unreachable"]
  expect tab.texts(css(".tally"))
    == ["1 page", "6 pages", "10 pages", "9 pages", "4 pages", "1 page", "3 pages"]
  expect tab.texts(css(".stop:has(.dead-end) text")) == ["Glow lab", "Tide pool guide"]
}

test "picking a page on the map draws its route and its links" {
  tab = open_tab("/")
  tab.click("Stand on The reef opens")
  expect tab.texts(css(".panel h2")) == ["The reef opens"]
  expect tab.texts(css("[data-mark=here] text")) == ["The reef opens"]
  expect tab.texts(css("[data-mark=on_route] text"))
    == ["Home", "News", "News archive", "News of 2021"]
  expect tab.count(css(".chart .as-route")) == 4
  expect ends_of(tab, ".chart .as-incoming") == "News of 2021 to The reef opens"
  expect ends_of(tab, ".chart .as-outgoing.in-text") == "The reef opens to Moon jellies"
  expect tab.count(css(".chart .as-outgoing.in-menu")) == 6
}

test "a link that loops isn't drawn" {
  tab = open_tab("/")
  tab.press_in("Stand on Glow lab", "enter")
  expect tab.count(css("#outgoing li")) == 1 and tab.count(css(".chart .as-outgoing")) == 0
}

test "a large site's map says what it leaves out, and still shows the whole route" {
  set_time_limit(120s)
  tab = open_tab("/?view=lists")
  tab.click("Clear all")

  // Each page links to two more, and the last 19 have no links to them.
  tab.paste("List of pages", List.filled_by(400, n => "/{n}").join("\n"))
  tab.paste("List of links", List.filled_by(380, n => "/{n / 2} /{n + 1}").join("\n"))
  tab.visit("/?at=/370")
  expect tab.texts(css(".depth p")) == ["8 clicks from home"]
  expect tab.texts(css(".heading"))[5..] == ["5 clicks", "6+ clicks", "Unreachable"]
  expect tab.texts(css(".tally"))[5..] == ["16 of 32 pages", "16 of 318 pages", "10 of 19 pages"]
  expect tab.count(css(".chart .as-route")) == 8
}

test "a title is whole where its column has room, and cut in the tray's narrow cell" {
  title = "Bin collection days in winter"
  tab = open_with("/ Home\n/bins {title}\n/lost {title}", "/ /bins")
  tab.resize(1400, 900)
  tab.click("Explore")
  expect tab.texts(css(".stop text")) == ["Home", title, "Bin collection days i…"]
}

test "a long title fills most of its column, and stays inside it" {
  set_time_limit(120s)
  words =
    each("Bin collection days in winter ", "ANNUAL MEMBERS MEETING ", "Little trips to fill it ")
  title = words.repeat(5)
  tab = open_with("/ {title}\n/a {title}\n/b {title}", "/ /a\n/a /b")
  tab.resize(1400, 900)
  tab.click("Explore")
  columns = tab.bounding_boxes(css(".column rect"))
  labels = tab.bounding_boxes(css(".stop text"))
  expect columns.size == 3 and labels.size == 3
  for i, label in labels {
    expect label.width > 0.8 * columns[i].width
    expect columns[i].x <= label.x and label.x + label.width <= columns[i].x + columns[i].width
  }
}

test "a link is drawn through its redirects, and as a menu's from either end" {
  tab = open_with("/ Home\n/a Ants", "/ /old menu\n/ /", "/old /a")
  tab.click("Explore")
  expect ends_of(tab, ".chart .as-outgoing.in-menu") == "Home to Ants"
  expect tab.count(css(".chart .as-outgoing")) == 1
  tab.click("Stand on Ants")
  expect ends_of(tab, ".chart .as-incoming.in-menu") == "Home to Ants"
}

test "both maps leave off an ending that most titles have, and the table doesn't" {
  titles: List<Text> = [
    "Home | Riverside",
    "Bins | Riverside",
    "Parks | Trees | Riverside",
    "Tea | Cake",
  ]
  tab = open_with(
    "/ {titles[0]}\n/a {titles[1]}\n/b {titles[2]}\n/c {titles[3]}",
    "/ /a\n/ /b\n/ /c",
  )
  for screen in ["Explore", "Retire"] {
    tab.click(screen)
    expect tab.texts(css(".stop text")) == ["Home", "Bins", "Parks | Trees", "Tea | Cake"]
  }

  tab.click("Pages")
  expect tab.texts(css("tbody a")).sorted() == titles.sorted()
}
