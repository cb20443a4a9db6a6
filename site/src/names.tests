import test_tabs { css }
import ./helpers { Spelling, Tail, pasted_pages, pasted_rules, plan_of }
import ./lists { Lists, read_lists }
import ./retirement { retire }
import ./views/steps { copied_lines, depth_of, open_with }

test "an address leads to the same place from a link and from a redirect" (
  pages: [Spelling; 3],
  rules: List<(Spelling, Spelling)>,
  to: Spelling,
) {
  site = read_lists(Lists {
    pages: pasted_pages(pages),
    links: "/ {to.text()}",
    redirects: "/old {to.text()}\n{pasted_rules(rules)}",
  }).site

  expect site.landing("/old") == site.landing(site.links[0].to)
}

test "the usual port, a dot segment or a needless escape doesn't hide a loop or a page" {
  to = each("https://example.org:443/~ann", "http://example.org:80/~ann", "/a/../~ann", "/%7Eann")
  looped = read_lists(Lists { pages: "https://example.org/", redirects: "/~ann {to}" }).site
  expect looped.landing("/~ann") == :looping
  linked = read_lists(Lists { pages: "https://example.org/\n/~ann", links: "/ {to}" }).site
  expect linked.landing(linked.links[0].to) == :page("/~ann")
}

// Queries.

test "a query only makes another page if it's listed as one" {
  site = read_lists(Lists {
    pages: "/news\n/news?page=2",
    redirects: "/a /news?page=2\n/b /news?from=b",
  }).site

  expect site.landing("/a") == :page("/news?page=2") and site.landing("/b") == :page("/news")
}

test "a query doesn't hide the next hop of a chain or a loop" {
  site = read_lists(Lists { pages: "/c", redirects: "/a /b?x=1\n/b /c\n/y /z?x=1\n/z /y" }).site
  expect site.landing("/a") == :page("/c") and site.landing("/y") == :looping
}

// Hosts, with or without http and www.

test "whole URLs and paths can be mixed" {
  site = read_lists(Lists {
    pages: "https://shop.example.org/\nhttps://example.org/\nhttps://example.org/a",
    links: "/ http://www.example.org/a?utm=1\n/ https://other.example/a\n/ http://example.org/b",
    redirects: "http://example.org/b https://example.org/a",
  }).site

  expect site.pages.keys() == ["https://shop.example.org/", "/", "/a"]
  expect site.links.map(link => link.to)
    == ["/a", "https://other.example/a", "http://example.org/b"]
  expect site.landing("http://example.org/b") == :page("/a")
}

test "how the hops spell the site's name doesn't change where they end, or whether they loop" (
  hops: List<(Tail, Spelling)>,
) {
  var spelled = "", plain = ""
  for (from, to) in hops {
    spelled.add("{from.on_site()} {to.text()}\n")
    plain.add("{from.on_site()} {if to.host.is_own { to.tail.on_site() } else { to.text() }}\n")
  }

  pages = "https://example.org/\n/b"
  site = read_lists(Lists { pages, redirects: spelled }).site
  plain_site = read_lists(Lists { pages, redirects: plain }).site
  for from in Tail.all {
    expect site.landing(from.on_site()) == plain_site.landing(from.on_site())
  }
}

test "a doubled slash doesn't put an address on another site" {
  site = read_lists(Lists {
    pages: "https://example.org/",
    redirects: "https://example.org//a http://example.org//a\n/old http://example.org//gone",
  }).site

  expect site.landing("https://example.org//a") == :looping
  expect site.landing("/old") == :missing("https://example.org//gone")
}

test "just another host is another site, even once pages are retired" (
  pages: [Spelling; 3],
  unlisted: Spelling,
) {
  targets = [pages[0], pages[1], pages[2], unlisted]
  for to in targets {
    site = read_lists(Lists { pages: pasted_pages(pages), links: "/ {to.text()}" }).site
    plan = plan_of(site.pages.map((page, _) => (page, none)))
    expect (retire(site, plan).landing(site.links[0].to) is :off_site(_)) == not to.host.is_own
  }
}

// The same, as the screens show it.

const home_and_tickets = "https://example.org/ Home\nhttps://example.org/tickets Tickets"

test "a redirect that says http or www stays on the site, on every screen" with test_tabs {
  tab = open_with(
    home_and_tickets,
    "/ /prices.html\n/ /join",
    """
      /prices.html http://www.example.org/admission
      /admission /tickets
      /join http://example.org/members
      /members /join
      """,
  )
  expect depth_of(tab, "/tickets") == "1 click from home"
  tab.click("Problems")
  expect tab.texts(css("#loops li")) == ["/join → /members → /join"]
  expect tab.texts(css("#broken-links li")) == ["On Home Loops /join → /members → /join"]
  expect tab.texts(css("#forwarded-links li")) == ["On Home /prices.html → /admission → /tickets"]
  tab.click("Redirects")
  expect copied_lines(tab) == ["/prices.html /tickets 301", "/admission /tickets 301"]
  tab.click("Retire")
  tab.click("Retire or keep Tickets")
  expect tab.texts(css("#broken-redirects li"))
    == ["/prices.html → /admission → /tickets", "/admission → /tickets"]
}

test "a redirect to an old address with http goes by way of that address's rule" with test_tabs {
  tab = open_with(
    home_and_tickets,
    "/ /old",
    "/old http://example.org/tickets\nhttp://example.org/tickets https://example.org/tickets",
  )
  expect depth_of(tab, "/tickets") == "1 click from home"
  tab.click("Redirects")
  expect copied_lines(tab)
    == ["/old /tickets 301", "http://example.org/tickets https://example.org/tickets 301"]
  expect tab.texts(css("tbody td"))[..4] == ["/old", "http://example.org/tickets", "/tickets", "2"]
}

test "a redirect with http to a missing page is broken" with test_tabs {
  tab = open_with(home_and_tickets, "/ /old", "/old http://example.org/gone")
  tab.click("Problems")
  expect tab.texts(css("#broken-links li")) == ["On Home No such page /old → /gone"]
  expect tab.texts(css("#lost-redirects li")) == ["/old → /gone"]
}

test "a subdomain is another site" with test_tabs {
  tab = open_with(home_and_tickets, "/ /old", "/old https://shop.example.org/tickets")
  expect tab.count(css(".notes li")) == 0
  expect depth_of(tab, "/tickets") == "Unreachable"
  tab.click("Redirects")
  expect copied_lines(tab) == ["/old https://shop.example.org/tickets 301"]
  expect tab.is_visible("Another site")
}
