import json
import test_tabs { css, open_tab }
import ../lists { Lists, read_lists }
import ./steps { open_news, open_with }

with test_tabs

test "the summary counts the example's problems, and leads to a list of each" {
  tab = open_tab("/")
  expect tab.has_text(css(".intro"), "34 pages, 217 links and 14 redirects.")
  expect tab.texts(css(".figure"))
    == ["3 unreachable pages", "2 dead ends", "2 forwarding loops", "5 broken links"]
  tab.click("2 dead ends")
  expect tab.texts(css("#loops li")) == ["/join → /members → /support → /join", "/lab → /lab"]
  expect tab.texts(css("#unreachable a")) == ["Membership", "Winter gala", "Gala auction"]
  expect tab.texts(css("#dead-ends a")) == ["Glow lab", "Tide pool guide"]
  expect tab.texts(css("#broken-links li")) == [
    "On Home Loops /join → /members → /support → /join",
    "On Tickets Loops /members → /support → /join → /members",
    "On The Galley café No such page /visit/menu-2022.pdf",
    "On Glow lab Loops /lab → /lab",
    "On Sleepovers No such page /sharks → /exhibits/sharks → /animals/sharks",
  ]
  expect tab.texts(css("#lost-redirects code:first-child")) == ["/sharks", "/exhibits/sharks"]
  expect tab.texts(css("#forwarded-links a"))
    == ["Home", "Plan a visit", "Our animals", "Sea otters", "Sleepovers", "A new otter pup"]
}

test "a loop is reported once, with the ways into it, even if nothing links to it" {
  tab = open_with("/ Home", redirects: "/a /z\n/z /y\n/y /z\n/b /y")
  tab.click("Problems")
  expect tab.texts(css("#loops li")) == ["/y → /z → /y It also catches /a, /b"]
}

test "a sound site has no problems" {
  tab = open_with("/ Home\n/a Ants", "/ /a\n/a /\n/a https://example.org/")
  tab.click("Problems")
  expect tab.texts(css(".panel p")) == List.filled(6, Text("There are none."))
  expect tab.count(css(".alert")) == 0
}

test "a home address that loops, and skipped lines, are warned of" {
  tab = open_with("/ Home\n/a Ants", "/ /a", "/ /")
  tab.click("Explore")
  expect tab.texts(css(".alert")) == [
    "The home address doesn't lead to a listed page, so nothing can be reached.",
    "2 lines couldn't be taken as written. See why",
  ]
  expect tab.is_visible("1 unreachable page") and tab.is_visible("This address forwards forever")
}

test "each of the summary's figures counts its own kind of problem" {
  tab = open_with("/\n/a\n/b\n/c", "/ /a\n/ /x\n/ /1\n/ /2\n/ /3", "/x /x")
  tab.click("Explore")
  expect tab.texts(css(".figure"))
    == ["2 unreachable pages", "3 dead ends", "1 forwarding loop", "4 broken links"]
}

test "a broken menu link is one entry, which opens to list its pages" {
  tab = open_with("/\n/a\n/b", "/ /jobs menu\n/a /jobs menu\n/b /jobs menu\n/b /gone text")
  tab.click("Explore")
  tab.click("4 broken links")
  expect tab.texts(css("#broken-links h3")) == ["Broken links 4"]
  expect tab.texts(css("#broken-links li"))
    == ["In a menu on 3 pages No such page /jobs", "On /b No such page /gone"]
  tab.click(css("#broken-links summary"))
  expect tab.texts(css("#broken-links details li")) == ["/", "/a", "/b"]
}

test "menu links to old addresses are grouped by where they point, and not where they end" {
  tab = open_with(
    "/\n/a",
    "/ /old menu\n/ /older menu\n/ /old text\n/a /old menu\n/a /old text",
    "/old /a\n/older /a",
  )
  tab.click("Problems")
  expect tab.texts(css("#forwarded-links h3")) == ["Links to old addresses 5"]
  expect tab.texts(css("#forwarded-links li")) == [
    "In a menu on 2 pages /old → /a",
    "In a menu on / /older → /a",
    "On / /old → /a",
    "On /a /old → /a",
  ]
  tab.click(css("#forwarded-links summary"))
  expect tab.texts(css("#forwarded-links details li")) == ["/", "/a"]
}

test "the summary names the site" {
  expect open_tab("/").texts(css(".intro h2")) == ["Saltmarsh Aquarium"]
  (home, name) = each(("/", "Your site"), ("https://www.example.org/", "example.org"))
  tab = open_with(home)
  tab.click("Explore")
  expect tab.texts(css(".intro h2")) == [name]
}

test "each card has its own count, and a dead end is listed even if it can't be reached" {
  tab = open_with("/\n/a\n/b\n/c", "/ /a\n/ /x\n/ /1\n/ /2\n/ /3", "/x /x")
  tab.click("Problems")
  expect tab.texts(css(".cards .count")) == ["1", "2", "3", "4", "0", "0"]
  expect tab.texts(css("#dead-ends a")) == ["/a", "/b", "/c"]
  expect tab.texts(css(".clear h3")) == ["Redirects to nothing 0", "Links to old addresses 0"]
}

test "looping patterns are reported, and a link through them is broken" {
  tab = open_news("/x/* /y/*, /y/* /x/*, /docs/* /docs/v2/*, /en/* /*", "/ /docs/a, / /en/en/about")
  tab.visit("/?at=/about")
  expect tab.texts(css(".depth p")) == ["1 click from home"]
  tab.click("2 forwarding loops")
  expect tab.texts(css("#loops li")) == [
    "/x/* → /y/* → /x/*",
    "/docs/* → /docs/v2/* → /docs/v2/v2/* → /docs/v2/v2/v2/* → and on, until the browser gives up",
  ]
  expect tab.texts(css("#broken-links li")) == [
    "On Home Loops /docs/a → /docs/v2/a → /docs/v2/v2/a → /docs/v2/v2/v2/a → and on, until the browser gives up",
  ]
  expect tab.texts(css("#forwarded-links li")) == ["On Home /en/en/about → /en/about → /about"]
}

test "a loop is reported even if no page was pasted" {
  tab = open_with("", redirects: "/ /")
  tab.click("Problems")
  expect tab.texts(css("#loops li")) == ["/ → /"]
}

// There are so few of these that generated rules often loop, and often forward every page.
table Place  | text: Str {
  home       | "/"
  page       | "/a"
  post       | "/b/c"
  section    | "/b/*"
  everything | "/*"
}

type Places = List<Place> where it.size <= 3

test "whatever pages are listed, each looping rule is reported" (
  pages: Places,
  rules: [(Place, Place); 3],
) {
  lists = Lists {
    pages: pages.map(page => page.text).join("\n"),
    redirects: rules.map(((from, to)) => "{from.text} {to.text}").join("\n"),
  }

  site = read_lists(lists).site
  tab = open_tab("/?view=problems")
  tab.store(:local, "lists", json.encode(lists))
  reported = tab.texts(css("#loops li")).join(" ").replace(",", "")
  for from, _ in site.rules {
    if site.landing(from) == :looping { expect reported.words().list().has(from) }
  }
}
