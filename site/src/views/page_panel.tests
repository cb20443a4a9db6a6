import test_tabs { css, open_tab }
import ./steps { open_with }

with test_tabs

test "the page opens on home, with menu links set apart from those in the text" {
  tab = open_tab("/")
  expect tab.texts(css(".depth p")) == ["0 clicks from home"]
  expect tab.texts(css("#outgoing .in-menu li"))
    == ["Plan a visit", "Our animals", "Learn", "News", "About us"]
  expect tab.texts(css("#outgoing .in-text li")) == [
    "Sea otters /otters.html → /exhibits/otters → /animals/otters",
    "Loops /join → /members → /support → /join",
  ]
  expect tab.texts(css("#outgoing .count")) == ["7", "2", "5"]
}

test "following links walks the site, and Back retraces the steps" {
  tab = open_tab("/")
  tab.click(css("#outgoing a", text: "Plan a visit"))
  expect tab.texts(css(".depth p")) == ["1 click from home"]
  tab.click(css("#outgoing a", text: "Tickets"))
  expect tab.texts(css(".depth p")) == ["2 clicks from home"]
  expect tab.texts(css(".route li")) == ["Home", "Plan a visit", "Tickets"]
  tab.back()
  expect tab.texts(css(".panel h2")) == ["Plan a visit"]
}

test "incoming links include those that come by a redirect" {
  tab = open_tab("/?at=/visit/tickets")
  expect tab.texts(css("#incoming .in-text li")) == [
    "Plan a visit /prices.html → /admission → /tickets → /visit/tickets",
    "Sleepovers /tickets → /visit/tickets",
    "Membership Unreachable",
  ]
  expect tab.texts(css("#incoming .count")) == ["3", "3", "0"]
}

test "a long list of links opens on request" {
  tab = open_tab("/")
  expect tab.count(css("#incoming li")) == 6
  tab.click("Show 23 more")
  expect tab.count(css("#incoming li")) == 29
}

test "a dead end and an unreachable page say so" {
  tab = open_tab("/?at=/animals/glow-lab")
  expect tab.has_text(css(".panel"), "This is a dead end.")
  tab.visit("/?at=/gala")
  expect tab.texts(css(".depth p")) == ["Unreachable"]
  expect not tab.has_text(css(".panel"), "This is a dead end.")
}

test "an old address is followed to wherever it leads" {
  (address, heading) = each(
    ("/admission", "Tickets"),
    ("/join", "This address forwards forever"),
    ("/sharks", "There's no page here"),
    ("/live", "This leads to another site"),
  )
  expect open_tab("/?at={address}").texts(css(".panel h2")) == [heading]
}

test "what a page would strand is the same by an old address, and nothing if it can't be reached" {
  (address, pages) = each(("/exhibits/abyss", 2), ("/gala", 0))
  expect open_tab("/?at={address}").texts(css(".what-if p"))
    == ["Retiring just this page would strand {pages} pages."]
}

test "a list that's one too long doesn't hide its last link" {
  tab = open_with("/ Home", List.filled_by(7, n => "/ /{n}").join("\n"))
  tab.click("Explore")
  tab.click("Show 1 more")
  expect tab.count(css("#outgoing li")) == 7
}

test "a link opens the same page in a new tab" {
  tab = open_tab("/")
  href =
    tab.attribute(css("#outgoing a", text: "Learn"), "href") else panic("a link has an address")
  expect open_tab("/{href}").texts(css("#here")) == ["Learn"]
}
