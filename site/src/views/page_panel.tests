import test_tabs { css, open_tab }

with test_tabs

test "the page opens on home, with menu links set apart from those in the text" {
  tab = open_tab("/")
  expect tab.texts(css(".depth p")) == ["0 clicks from home"]
  expect tab.texts(css("#outgoing .in-menu li"))
    == ["Plan a visit", "Our animals", "Learn", "News", "About us"]
  expect tab.texts(css("#outgoing .in-text li")) == [
    "Sea otters /otters.html → /exhibits/otters → /animals/otters",
    "Loops /join → /members → /support → /join",
  ]
  expect tab.texts(css("#outgoing .count")) == ["7", "2", "5"]
}

test "following links walks the site, and Back retraces the steps" {
  tab = open_tab("/")
  tab.click(css("#outgoing a", text: "Plan a visit"))
  expect tab.texts(css(".depth p")) == ["1 click from home"]
  tab.click(css("#outgoing a", text: "Tickets"))
  expect tab.texts(css(".depth p")) == ["2 clicks from home"]
  expect tab.texts(css(".route li")) == ["Home", "Plan a visit", "Tickets"]
  tab.back()
  expect tab.texts(css(".panel h2")) == ["Plan a visit"]
}

test "incoming links include those that come by a redirect" {
  tab = open_tab("/?at=/visit/tickets")
  expect tab.texts(css("#incoming .in-text li")) == [
    "Plan a visit /prices.html → /admission → /tickets → /visit/tickets",
    "Sleepovers /tickets → /visit/tickets",
    "Membership Unreachable",
  ]
  expect tab.texts(css("#incoming .count")) == ["3", "3", "0"]
}

test "a long list of links opens on request" {
  tab = open_tab("/")
  expect tab.count(css("#incoming li")) == 6
  tab.click("Show 23 more")
  expect tab.count(css("#incoming li")) == 29
}

test "a dead end and an unreachable page say so" {
  tab = open_tab("/?at=/animals/glow-lab")
  expect tab.has_text(css(".panel"), "This is a dead end.")
  tab.visit("/?at=/gala")
  expect tab.texts(css(".depth p")) == ["Unreachable"]
  expect not tab.has_text(css(".panel"), "This is a dead end.")
}

test "an old address is followed to wherever it leads" {
  (address, heading) = each(
    ("/admission", "Tickets"),
    ("/join", "This address forwards forever"),
    ("/sharks", "There's no page here"),
    ("/live", "This leads to another site"),
  )
  expect open_tab("/?at={address}").texts(css(".panel h2")) == [heading]
}
