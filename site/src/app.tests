import test_tabs { css, open_tab }
import ./views/steps { copied_lines, open_with }

with test_tabs

test "README.md's example runs as it's shown" {
  set_time_limit(120s)
  tab = open_with(
    "/ Home\n/visit Plan a visit\n/tickets Tickets",
    "/ /visit.html menu\n/visit /tickets text\n/tickets /join text",
    "/visit.html /plan\n/plan /visit\n/join /members\n/members /join",
  )
  expect tab.count(css(".notes li")) == 0
  tab.click("Explore")
  tab.click("Stand on Tickets")
  expect tab.texts(css(".depth p")) == ["2 clicks from home"]
  expect tab.texts(css(".route li")) == ["Home", "Plan a visit", "Tickets"]
  tab.click("Pages")
  expect tab.texts(css("tbody a")) == ["Tickets", "Plan a visit", "Home"]
  tab.click("Problems")
  expect tab.count(css("#unreachable li")) == 0
  expect tab.texts(css("#loops li")) == ["/join → /members → /join"]
  expect tab.texts(css("#dead-ends a")) == ["Tickets"]
  expect tab.texts(css("#broken-links li")) == ["On Tickets Loops /join → /members → /join"]
  expect tab.texts(css("#forwarded-links li")) == ["In a menu on Home /visit.html → /plan → /visit"]
  tab.click("Retire")
  tab.click("Retire or keep Plan a visit")
  expect tab.texts(css("#stranded p")) == ["1 page would be stranded"]
  expect tab.texts(css("#stranded li")) == ["Tickets"]
  tab.click("Redirects")
  expect copied_lines(tab) == ["/visit.html /visit 301", "/plan /visit 301"]
  expect tab.texts(css("#changes")) == ["1 chain shortened, and 2 looping rules left out."]
}

test "nothing that's clicked or typed at random breaks the page" {
  set_time_limit(120s)
  open_tab("/?view={each(Screen.all).name}").run_random_steps(30)
}

// On a phone.

test "every screen fits a phone" {
  tab = open_tab("/")
  tab.resize(375, 700)
  for screen in Screen.all {
    tab.click(screen.label)
    expect not tab.overflows_horizontally(css("html"))
  }

  expect not tab.overflows_horizontally(css("[role=tablist]"))
}

test "on a phone, following a link brings the new page's panel into view" {
  tab = open_tab("/?view=problems")
  tab.resize(375, 600)
  tab.click("Winter gala")
  expect tab.texts(css("#here")) == ["Winter gala"] and tab.is_focused(css("#here"))
  expect 0.0 <= tab.bounding_box(css("#here")).y < 600.0
}

// When there are no pages to show.

test "with all three lists empty, each screen asks for them" {
  tab = open_with("")
  for screen in Screen.all.filter(screen => screen != :lists) {
    tab.click(screen.label)
    expect tab.texts(css("main h2")) == ["There are no pages yet"] and tab.count(css(".alert")) == 0
  }
}

test "a catch-all hides no loop, and the screens that need pages name it" {
  tab = open_with("/ Home\n/about About", "/ /about", "/a /b\n/b /a\n/* /")
  expect tab.texts(css(".notes li")) == [
    "Line 1: Skipped. A pattern, /*, forwards /, so nobody sees this page.",
    "Line 2: Skipped. A pattern, /*, forwards /about, so nobody sees this page.",
    "Line 1: Skipped. A pattern, /*, forwards /, so nobody sees its links.",
  ]
  warnings: List<Text> = [
    "The home address doesn't lead to a listed page, so nothing can be reached.",
    "3 lines couldn't be taken as written. See why",
  ]
  tab.click("Problems")
  expect tab.texts(css("#loops li")) == ["/a → /b → /a", "/* → / → /"]
  expect tab.texts(css(".alert")) == warnings
  tab.click("Redirects")
  expect tab.texts(css("#changes")) == ["0 chains shortened, and 3 looping rules left out."]
  expect tab.texts(css(".alert")) == warnings
  for screen in ["Explore", "Retire", "Pages"] {
    tab.click(screen)
    expect tab.texts(css("main h2")) == ["Every page is forwarded"]
    expect tab.texts(css("main code")) == ["/*"]
  }
}

test "the rule that's named is the one that forwards the first page" {
  (pages, rule) = each(
    ("/blog/team\n/blog/a\n/a", "/blog/team"),
    ("/blog/a?p=2\n/blog/team", "/blog/*"),
    ("Our site\n/a\n/blog/a", "/*"),
  )
  tab = open_with(pages, redirects: "/blog/team /x\n/blog/* /x\n/* https://new.example/")
  tab.click("Explore")
  expect tab.texts(css("main code")) == [rule]
}
