import test_tabs { css }
import ./addresses { Address }
import ./cleaned { CleanedList }
import ./helpers { Host, Spelling, Spot, Tail, lines_noted, notes_of }
import ./lists { Lists, read_lists }
import ./views/steps { depth_of, open_with }

table Neighbor | origin: Str {
  blog         | "https://blog.example.org"
  files        | "https://cdn.example"
  lookalike    | "https://ample.org"
}

fn doubted_lines(lists: Lists) -> Text { lines_noted(lists, "another site") }

// Which site is the editor's.

test "a whole URL for the first page says which site the paths are on" {
  site = read_lists(Lists {
    pages: "https://example.org/\n/a\n/b",
    redirects: "/old https://example.org/a",
  }).site

  expect site.pages.keys() == ["/", "/a", "/b"] and site.landing("/old") == :page("/a")
}

test "a skipped line isn't the first page" {
  expect read_lists(Lists { pages: "Our site\nhttps://example.org/\n/a\n/b" }).site.pages.keys()
    == ["/", "/a", "/b"]
}

test "the site has http or www if most of its own pages do" {
  own = "http://example.org/\nhttps://www.example.org/\nhttps://www.example.org/a\n"
  files = List.filled_by(3, n => "https://cdn.example/{n}.pdf\n").join("")
  expect read_lists(Lists { pages: own + files }).site.origin == "https://www.example.org"
}

test "however many pages other hosts have, they leave the site's own as they were" (
  others: List<(Neighbor, Spot)>,
  is_named_by_page: Bool,
  is_named_by_link: Bool,
) {
  whole = "https://example.org/"
  var lists = Lists {
    pages: "{if is_named_by_page { whole } else { "/" }}\n/1\n",
    links: "{if is_named_by_link { whole } else { "/" }} /1\n",
  }

  var pages = Set<Address>()
  for (host, spot) in others {
    page = host.origin + helpers.address_of(spot)
    pages.add(page)
    lists.pages.add("{page}\n")
    lists.links.add("{page} {page}\n")
  }

  site = read_lists(lists).site
  expect site.origin
    == if is_named_by_page or is_named_by_link { "https://example.org" } else { "" }
  expect site.home == "/" and site.pages.keys() == [Text("/"), "/1"] + pages.keys()
}

test "a host isn't taken for the site because it has more of the pages" {
  first = each("https://example.org/", "/")
  site = read_lists(Lists {
    pages: "{first}\nhttps://cdn.example/1.pdf\nhttps://cdn.example/2.pdf",
    redirects: "/old https://cdn.example/1.pdf",
  }).site

  expect CleanedList(site).write(:plain) == "/old\thttps://cdn.example/1.pdf\t301\n"
}

test "a host isn't taken for the site because it has more of the links" {
  site = read_lists(Lists {
    pages: "/\n/a\nhttps://shop.example/",
    links: "https://shop.example/ /a",
    redirects: "/old https://shop.example/",
  }).site

  expect CleanedList(site).write(:plain) == "/old\thttps://shop.example/\t301\n"
}

// The notes on the list of pages.

test "a path above a list of whole URLs gets a note, until the site is named" {
  rest = "https://example.org/a\nhttps://example.org/b"
  expect doubted_lines(Lists { pages: "/\n{rest}" }) == "pages 1"
  expect doubted_lines(Lists { pages: "https://example.org/\n{rest}" }) == ""
}

test "a first page that names the wrong site gets a note, until it's moved" {
  (file, own) = ("https://cdn.example/1.pdf", "https://example.org/\nhttps://example.org/a")
  expect notes_of(Lists { pages: "{file}\n{own}" }) == [
    "pages 1: cdn.example was taken for your site, but most of the pages are on example.org. If that's wrong, put one of your own pages first, as a whole URL.",
  ]
  expect read_lists(Lists { pages: "{file}\n{own}" }).site.origin == "https://cdn.example"
  expect notes_of(Lists { pages: "{own}\n{file}" }) == []
  expect lines_noted(Lists { pages: "# All\nOur site\n{file}\n{own}" }, "for your site")
    == "pages 3"
}

test "that note comes just when more than half of the pages are on one other host" (
  own: List<Host>,
  others: List<(Neighbor, Bool)>,
) {
  var pages = "https://example.org/\n"
  for index, host in own { pages.add("{host.origin}/{index}\n") }
  for index, (host, has_www) in others {
    origin = host.origin.replace("https://", if has_www { "http://www." } else { "https://" })
    pages.add("{origin}/{index}\n{origin}/{index}#again\n")
  }

  counts = Neighbor.all.map(host => others.count(other => other.0 == host))
    + [own.count(host => not host.is_own)]
  is_outnumbered = counts.any(count => count > 1 + own.size + others.size - count)
  expect lines_noted(Lists { pages }, "taken for") == if is_outnumbered { "pages 1" } else { "" }
}

// The note on a whole URL that's taken for another site's.

test "a whole URL gets no note if it's a front page, unlisted, listed whole, or on a skipped line" {
  pages = "/\n/a\n/b\nhttps://example.org/b"
  expect doubted_lines(Lists { pages, links: "/ https://example.org/a" }) == "links 1"
  links = each(
    "/ https://example.org/?x=1",
    "/ https://example.org/c",
    "/ https://example.org/b",
    "/nowhere https://example.org/a",
  )
  expect doubted_lines(Lists { pages, links }) == ""
}

test "a whole URL gets a note for / if that's an old address" {
  expect doubted_lines(Lists { pages: "/a", links: "/a https://example.org", redirects: "/ /a" })
    == "links 1"
}

test "among bare paths, a whole URL gets its note if a pattern is all that it has in common" {
  (redirects, links, count) = each(
    ("/blog/* https://example.org/news/*", "", 1),
    ("/blog/* /news/*", "/ https://example.org/blog/a", 1),
    ("/shop/* https://shop.example/*", "", 0),
  )
  notes = notes_of(Lists { pages: "/\n/news/a", links, redirects })
  expect notes.count(note => note.contains("another site")) == count
}

test "among bare paths, the note is on the first line that naming the site would bring home" (
  pages: List<Tail>,
  old_address: Tail,
  destinations: List<Spelling>,
) {
  lists = Lists {
    pages: "/\n/c\n" + pages.map(page => page.on_site()).join("\n"),
    redirects: "{old_address.on_site()} /",
  }

  var links = "", redirects = "", lines = List<Int>()
  for index, to in destinations {
    link = "/ {to.text()}\n"
    links.add(link)
    redirects.add("/{index} {to.text()}\n")
    unnamed = read_lists(Lists { ..lists, links: link })
    named = read_lists(Lists { ..lists, links: link, pages: "{to.host.origin}{lists.pages}" })
    if named.site.names().knows(named.site.links[0].to)
        and not unnamed.site.names().knows(unnamed.site.links[0].to) {
      lines.push(index + 1)
    }
  }

  expect doubted_lines(Lists { ..lists, links, redirects: redirects + lists.redirects })
    == if lines.first() is some(line) { "redirects {line}, links {line}" } else { "" }
}

test "among bare paths, a whole URL that may be the site's own gets a note" with test_tabs {
  tab = open_with(
    "/ Home\n/tickets Tickets",
    "/ /old",
    "Redirect 301 /old https://example.org/tickets",
  )
  apache_note = "Line 1: Apache's Redirect also forwards everything under /old. This page and the cleaned list don't, since they take each Redirect for one address."
  expect tab.texts(css("#list-of-redirects .notes li")) == [
    apache_note,
    "Line 1: https://example.org/tickets was taken for another site. To name your own, write the first page as a whole URL.",
  ]
  expect depth_of(tab, "/tickets") == "Unreachable"
  tab.click("See why")
  tab.type("List of pages", "https://example.org/ Home\n/tickets Tickets")
  expect tab.texts(css(".notes li")) == [apache_note]
  expect depth_of(tab, "/tickets") == "1 click from home"
}

// The note on a path from another host.

test "each list has a note on just its first line from another host to a path" (
  lines: List<(Host, Host)>,
) {
  var lists = Lists { pages: "https://example.org/\n" }, expected = ""
  for index, (from, to) in lines {
    lists.pages.add("https://example.org/own{index}\n{from.origin}/{index}\n")
    lists.links.add("{from.origin}/{index} {to.origin}/b\n")
    lists.redirects.add("{from.origin}/old{index} {to.origin}/b\n")
    if expected.is_empty() and not from.is_own and to == :unsaid {
      expected = "redirects {index + 1}, links {index + 1}"
    }
  }

  expect lines_noted(lists, "") == expected
}
