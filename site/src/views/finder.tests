import test_tabs { css, open_tab, role }
import ./steps { open_news, open_with, pick }

with test_tabs

test "the search finds pages and old addresses" {
  tab = open_tab("/")
  tab.type("Find a page or an old address", "OTTERS")
  expect tab.texts(role(:option))
    == ["Sea otters /animals/otters", "/otters.html Redirect", "/exhibits/otters Redirect"]
  tab.press("down")
  tab.press("enter")
  expect tab.texts(css(".panel header .hops"))
    == ["/otters.html → /exhibits/otters → /animals/otters"]
  expect tab.value("Find a page or an old address") == ""
}

test "a whole URL or an exact address picks that very page" {
  tab = open_with(
    "https://example.org/ Home\nhttps://example.org/a/b Bees\nhttps://example.org/a Ants"
  )
  pick(tab, "Find a page or an old address", each("https://example.org/a#top", "/a"))
  expect tab.texts(css(".panel h2")) == ["Ants"]
}

test "a search with no match goes nowhere" {
  tab = open_tab("/")
  tab.type("Find a page or an old address", "walrus")
  expect tab.has_text(css("body"), "No page matches.")
  tab.press("enter")
  expect tab.texts(css(".panel h2")) == ["Home"]
}

test "a page is found by an accented word in its address, or a URL with www and a query" {
  tab = open_with("https://example.org/ Home\n/café Lunch")
  for typed in ["café", "https://www.example.org/café?from=mail"] {
    tab.type("Find a page or an old address", typed)
    expect tab.texts(role(:option)) == ["Lunch /caf%C3%A9"]
  }
}

test "an address that a pattern matches is found, and leads to where it ends" {
  tab = open_news("/blog/* /news/:splat", "/ /blog/b")
  expect tab.texts(css("#list-of-redirects .count")) == ["1"]
  for typed in ["/blog/b", "http://www.example.org/blog/b?from=mail"] {
    tab.type("Find a page or an old address", typed)
    expect tab.texts(role(:option)) == ["/blog/b Redirect"]
  }

  tab.press("enter")
  expect tab.texts(css(".panel h2")) == ["B"]
  expect tab.texts(css(".panel header .hops, #incoming .hops"))
    == List.filled(2, Text("/blog/b → /news/b"))
  expect tab.has_text(css(".intro"), "6 pages, 1 link and 1 redirect.")
  tab.click("Retire")
  tab.type("Find a page to retire", "/blog/b")
  expect tab.count(role(:option)) == 0
}

test "a pattern is found once, and is only said to have no page if it leads to none" {
  tab = open_news("/blog/* /news/*, /old/* /nws/*")
  for (pattern, title) in [("/blog/*", "This is a pattern"), ("/old/*", "There's no page here")] {
    tab.type("Find a page or an old address", pattern)
    expect tab.texts(role(:option)) == ["{pattern} Redirect"]
    tab.press("enter")
    expect tab.texts(css(".panel h2")) == [title]
  }
}
