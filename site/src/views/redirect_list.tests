import json
import test_tabs { BrowserTab, css, open_tab }
import ../helpers { shop_pages }
import ../lists { Lists }
import ./steps { copied_lines, open_news, open_with, pick, retire_to }

with test_tabs

fn open_redirects() -> BrowserTab {
  tab = open_with("/ Home\n/d Ducks", redirects: "/a /b\n/b /c 302\n/c /d\n/x /x\n/lost /gone")
  tab.click("Redirects")
  tab
}

fn open_shop(redirects: Str) -> BrowserTab {
  tab = open_with(shop_pages, redirects: redirects.replace(", ", "\n"))
  tab.click("Redirects")
  tab
}

fn rows_in(tab: BrowserTab) -> List<Text> {
  tab.texts(css("tbody td")).chunks(4).list().map(row => row.join("|"))
}

fn warnings_in(tab: BrowserTab) -> List<Text> { tab.texts(css(".panel .alert")) }

// The table and the list.

test "each chain is shown with the hops that it skips" {
  tab = open_redirects()
  expect tab.texts(css("#changes")) == ["2 chains shortened, and 1 looping rule left out."]
  expect rows_in(tab)
    == ["/a|/b, /c|/d|3", "/b|/c|/d|2", "/c||/d|1", "/x||Loops|", "/lost||/gone No such page|1"]
}

test "the cleaned list can be copied, or downloaded as CSV" {
  tab = open_redirects()
  expect copied_lines(tab) == ["/a /d 302", "/b /d 302", "/c /d 301", "/lost /gone 301"]
  tab.click("CSV")
  tab.click("Download")
  [file] = tab.downloads() else panic("there's one download")
  expect file.name == "redirects.csv"
  expect file.text()
    == "From,To,Status\r\n/a,/d,302\r\n/b,/d,302\r\n/c,/d,301\r\n/lost,/gone,301\r\n"
}

test "every rule that runs into a loop is counted, and only notes on redirects are warned of" {
  tab = open_with("/ Home\nants", redirects: "/in /x\n/x /y\n/y /x\n/old /")
  tab.click("Redirects")
  expect tab.texts(css("#changes")) == ["0 chains shortened, and 3 looping rules left out."]
  expect tab.count(css(".panel .alert")) == 0
}

// With any pages, or none.

test "redirects are cleaned even if no page was pasted" {
  tab = open_with("", redirects: "/old /older\n/older /about")
  tab.click("Redirects")
  expect copied_lines(tab) == ["/old /about 301", "/older /about 301"]
  for screen in ["Explore", "Retire", "Pages"] {
    tab.click(screen)
    expect tab.texts(css("main h2")) == ["There are no pages yet"]
  }
}

test "a move to another domain has its cleaned list" {
  tab = open_with(
    "/ Home\n/about About",
    "/ /about",
    "/old /older\n/older /about\n/* https://new.example/:splat",
  )
  tab.click("Redirects")
  expect copied_lines(tab) == [
    "/old https://new.example/about 301",
    "/older https://new.example/about 301",
    "/* https://new.example/:splat 301",
  ]
}

test "whatever pages are listed, the cleaned list is there" {
  set_time_limit(120s)
  tab = open_with("", redirects: "/a /b/c\n/b/* /d\n/ /")
  pages: List<Text> = ["", "nonsense", "/", "/a", "/b/c", "/d"]
  for at, first in pages {
    for second in pages[at..] {
      tab.click("Your lists")
      tab.type("List of pages", "{first}\n{second}")
      tab.click("Redirects")
      expect copied_lines(tab) == ["/a /d 301", "/b/* /d 301"]
    }
  }
}

// The preview's forwards.

test "a preview's forwards only join the list on request" {
  tab = open_redirects()
  tab.click("Retire")
  retire_to(tab, "Ducks", "Home")
  tab.click("Redirects")
  expect tab.texts(css("#changes")) == ["2 chains shortened, and 1 looping rule left out."]
  tab.click("Add the forwards from the retirement preview")
  expect copied_lines(tab) == ["/a / 302", "/b / 302", "/c / 301", "/lost /gone 301", "/d / 301"]
}

test "a forward to a page that's also being retired is flagged" {
  tab = open_with("/ Home\n/a Ants\n/b Bees")
  tab.click("Retire")
  retire_to(tab, "Ants", "Bees")
  tab.click("Retire or keep Bees")
  tab.click("Redirects")
  tab.click("Add the forwards from the retirement preview")
  expect tab.texts(css("tbody td")) == ["/a", "", "/b No such page", "1"]
}

test "once the preview forwards nothing, the list is today's again" {
  tab = open_with("/ Home\n/d Ducks", redirects: "/old /d")
  tab.click("Retire")
  retire_to(tab, "Ducks", "Home")
  tab.click("Redirects")
  tab.click("Add the forwards from the retirement preview")
  tab.click("Retire")
  tab.click("Don't forward Ducks")
  tab.click("Redirects")
  expect not tab.is_visible("Add the forwards from the retirement preview")
  expect tab.texts(css("tbody td")) == ["/old", "", "/d", "1"]
}

// The flag "May take more hops".

test "a pattern has one row, which says if it may take more hops or leads to nothing" {
  tab = open_news(
    "/log/* /journal/:splat, /journal/* /blog/*, /blog/team /about, /blog/* /news/*, /old/* /nws/*"
  )
  tab.click("Redirects")
  expect tab.texts(css(".intro p")) == [
    "Each rule now gets to its final destination in one hop, unless it's flagged. 1 chain shortened, and 0 looping rules left out.",
  ]
  expect rows_in(tab) == [
    "/log/*|/journal/*|/blog/:splat May take more hops|2",
    "/journal/*||/blog/* May take more hops|1",
    "/blog/team||/about|1",
    "/blog/*||/news/*|1",
    "/old/*||/nws/* No such page|1",
  ]
  tab.click("Problems")
  expect tab.texts(css("#lost-redirects li")) == ["/old/* → /nws/*"]
}

test "a looping pattern that stays is flagged, and isn't counted as left out" {
  tab = open_news("/y/ok /about, /x/* /y/*, /y/* /x/*, /docs/* /docs/v2/*")
  tab.click("Redirects")
  expect tab.texts(css("#changes")) == ["0 chains shortened, and 1 looping rule left out."]
  expect rows_in(tab) == [
    "/y/ok||/about|1",
    "/x/*||/y/* Loops May take more hops|1",
    "/y/*||/x/* Loops May take more hops|1",
    "/docs/*||Loops|",
  ]
}

// The flag for a query that picks the page.

const query_flag = "Not shortened: its query picks the page"

test "a rule whose query picks the page isn't shortened through a move to https" {
  tab = open_shop(
    "/old http://example.org/shop?id=5, http://example.org/* https://example.org/:splat"
  )
  expect copied_lines(tab) == [
    "/old http://example.org/shop?id=5 301",
    "http://example.org/* https://example.org/:splat 301",
  ]
  expect rows_in(tab)[0] == "/old||http://example.org/shop {query_flag}|1"
  expect tab.texts(css(".intro p")) == [
    "Each rule now gets to its final destination in one hop, unless it's flagged. 0 chains shortened, and 0 looping rules left out.",
  ]
}

test "each rule that leads to such a query stays as it is, and the rest are shortened" {
  tab = open_shop("/older /ad, /ad /sale?id=5 302, /sale /x, /x /shop, /flyer /sale?id=6")
  expect copied_lines(tab) == [
    "/older /ad 301",
    "/ad /sale?id=5 302",
    "/sale /shop 301",
    "/x /shop 301",
    "/flyer /shop?id=6 301",
  ]
  expect rows_in(tab) == [
    "/older||/ad {query_flag}|1",
    "/ad||/sale {query_flag}|1",
    "/sale|/x|/shop|2",
    "/x||/shop|1",
    "/flyer|/sale, /x|/shop|3",
  ]
}

test "a rule whose query picks an old address isn't shortened" {
  tab = open_shop("/ad /sale?id=7, /sale /shop, /shop?id=7 /b")
  expect copied_lines(tab) == ["/ad /sale?id=7 301", "/sale /shop 301", "/shop?id=7 /b 301"]
  expect rows_in(tab) == ["/ad||/sale {query_flag}|1", "/sale||/shop|1", "/shop?id=7||/b|1"]
}

test "a pattern whose query picks the page isn't shortened, and has just that flag" {
  tab = open_shop("/p/* /q/:splat 308, /q/* /sale?id=5#top, /sale /shop#end 302")
  expect copied_lines(tab)
    == ["/p/* /q/:splat 308", "/q/* /sale?id=5#top 301", "/sale /shop#end 302"]
  expect rows_in(tab)
    == ["/p/*||/q/:splat {query_flag}|1", "/q/*||/sale {query_flag}|1", "/sale||/shop|1"]
}

test "a query that picks the page by way of the preview's forward is kept too" {
  tab = open_shop("/flyer /b?id=5")
  tab.click("Retire")
  retire_to(tab, "B", "Shop")
  tab.click("Redirects")
  expect copied_lines(tab) == ["/flyer /b?id=5 301"] and rows_in(tab) == ["/flyer||/b|1"]
  tab.click("Add the forwards from the retirement preview")
  expect copied_lines(tab) == ["/flyer /b?id=5 301", "/b /shop 301"]
  expect rows_in(tab) == ["/flyer||/b {query_flag}|1", "/b||/shop|1"]
}

// Sorting.

const three_rules = "/zoo /about, /contact /zoo 302, /jobs /news"

test "the switch sorts the list but not the table, and is off when the page opens" {
  as_pasted: List<Text> = ["/zoo /about 301", "/contact /about 302", "/jobs /news 301"]
  tab = open_news(three_rules)
  tab.click("Redirects")
  expect not tab.is_checked("Sort A to Z") and copied_lines(tab) == as_pasted
  tab.click("Sort A to Z")
  expect copied_lines(tab) == ["/contact /about 302", "/jobs /news 301", "/zoo /about 301"]
  expect rows_in(tab) == ["/zoo||/about|1", "/contact|/zoo|/about|2", "/jobs||/news|1"]
  tab.click("Sort A to Z")
  expect copied_lines(tab) == as_pasted
  tab.click("Sort A to Z")
  tab.reload()
  expect not tab.is_checked("Sort A to Z") and copied_lines(tab) == as_pasted
}

test "sorted CSV keeps its headings on top, and is downloaded as it's shown" {
  tab = open_news(three_rules)
  tab.click("Redirects")
  tab.click("Sort A to Z")
  tab.click("CSV")
  expect copied_lines(tab)
    == ["From,To,Status", "/contact,/about,302", "/jobs,/news,301", "/zoo,/about,301"]
  tab.click("Download")
  expect tab.downloads().map(file => file.text()) == [tab.copied() else ""]
}

test "patterns are sorted among the rest, and the counts don't change" {
  tab = open_news("/tags/* /news, /flyer /blog/a?utm=1#top, /loop /loop, /blog/* /news/:splat")
  tab.click("Redirects")
  tab.click("Sort A to Z")
  expect copied_lines(tab)
    == ["/blog/* /news/:splat 301", "/flyer /news/a?utm=1#top 301", "/tags/* /news 301"]
  expect tab.texts(css("#changes")) == ["1 chain shortened, and 1 looping rule left out."]
}

test "the preview's forwards are sorted among the rest" {
  tab = open_news("/zoo /about, /jobs /news")
  tab.click("Retire")
  for title in ["B", "A"] {
    pick(tab, "Find a page to retire", "/news/{title.lower_ascii()}")
    pick(tab, "Forward {title} to", "News")
  }

  tab.click("Redirects")
  tab.click("Add the forwards from the retirement preview")
  expect copied_lines(tab)
    == ["/zoo /about 301", "/jobs /news 301", "/news/b /news 301", "/news/a /news 301"]
  tab.click("Sort A to Z")
  expect copied_lines(tab)
    == ["/jobs /news 301", "/news/a /news 301", "/news/b /news 301", "/zoo /about 301"]
}

// The warnings above the list.

fn host_warning(from: Str) -> Text {
  "After the rule for {from}, a browser would look on the wrong host, since your lists don't "
    + "name your site. Write your first page as a whole URL."
}

fn order_warning(from: Str) -> Text {
  "Your server may need the pasted order, because of the rule for {from}. "
    + "In this order, one rule may take another's visitors."
}

test "a rule that couldn't be read isn't dropped in silence" {
  tab = open_with("/ Home", redirects: "RewriteRule ^a$ /b")
  tab.click("Redirects")
  expect tab.is_visible("There are no redirects in your lists.")
  expect tab.has_text(css(".panel .alert"), "A line that was skipped isn't in this list.")
}

test "the warnings are of the notes, then the host, and then the order" {
  from = "https://old.example/:slug"
  tab = open_with("/ Home\n/about About", redirects: "{from} /about\nnonsense")
  tab.click("Redirects")
  tab.click("Sort A to Z")
  expect warnings_in(tab) == [
    "Check the notes on your list of redirects first. A line that was skipped isn't in this list.",
    host_warning(from),
    order_warning(from),
  ]
}

// The warning of the wrong host.

const about_twice = "/about About\nhttps://shop.example.org/about Shop info"

fn name_the_site(tab: BrowserTab) {
  tab.click("Your lists")
  tab.type("List of pages", "https://example.org/ Home\n{about_twice}")
  tab.click("Redirects")
}

test "a preview's forward from another host is warned of, until the site is named" {
  tab = open_with("/ Home\n{about_twice}")
  tab.click("Retire")
  retire_to(tab, "Shop info", "About")
  tab.click("Redirects")
  expect warnings_in(tab) == []
  tab.click("Add the forwards from the retirement preview")
  expect copied_lines(tab) == ["https://shop.example.org/about /about 301"]
  expect warnings_in(tab) == [host_warning("https://shop.example.org/about")]
  name_the_site(tab)
  expect copied_lines(tab) == ["https://shop.example.org/about https://example.org/about 301"]
  expect warnings_in(tab) == []
}

test "a new address that begins with two slashes is warned of, until the site is named" {
  tab = open_with("/ Home\n{about_twice}", redirects: "/en/* /*\n/x /en//about\n/a /en//b")
  tab.click("Redirects")
  expect copied_lines(tab) == ["/en/* /* 301", "/x //about 301", "/a //b 301"]
  expect warnings_in(tab) == [host_warning("/x")]
  tab.click("Sort A to Z")
  expect warnings_in(tab) == [host_warning("/x")]
  name_the_site(tab)
  expect copied_lines(tab)[2] == "/x https://example.org//about 301" and warnings_in(tab) == []
}

// The host that a browser on `current` asks for an address.
fn host_for(address: Str, current: Str) -> Text {
  if address.starts_with("/") and not address.starts_with("//") { return current }
  (address.cut_text("//").1 else panic("it has a host")).cut('/').0
}

test "there's a warning just when a browser would look on another host than was meant" {
  set_time_limit(120s)
  home = each("/", "https://example.org/")
  tab = open_tab("/?view=redirects")
  for from in ["/x", "/x/*", "https://shop.example/x", "http://www.example.org/x/*"] {
    for to in ["/a", "/en/a", "/en//a", "/en//*", "/away", "https://example.org//a"] {
      redirects = "{from} {to}\n/en/* /*\n/away https://cdn.example/a"
      tab.store(:local, "lists", json.encode(Lists { pages: home, redirects }))
      written = copied_lines(tab)[0].split(' ').list()[1]
      asked = host_for(written, host_for(from, "example.org"))
      meant = if to == "/away" { "cdn.example" } else { "example.org" }
      expect warnings_in(tab).has(host_warning(from)) == (asked != meant)
    }
  }
}

// The warning that a server may need the pasted order.

fn order_warnings_in(tab: BrowserTab) -> List<Text> {
  warnings_in(tab).filter(warning => warning.contains("order"))
}

test "a sorted list is warned of if a server may need the pasted order" {
  (redirects, named) = each(
    ("/blog/team /about, /blog/:slug /news/:slug", some("/blog/:slug")),
    ("/a.html /about, /*.html /", some("/*.html")),
    ("Redirect 301 /blog/team /about, Redirect 301 /blog /news", some("/blog")),
    (
      "https://www.example.org/blog/team /about, /blog/* /news",
      some("https://www.example.org/blog/team"),
    ),
    ("/blog/team /about, /blog/* /news", none),
    ("Redirect 301 /blogs /about, Redirect 301 /blog /news", none),
  )
  tab = open_news(redirects)
  tab.click("Redirects")
  as_pasted = copied_lines(tab)
  expect order_warnings_in(tab) == []
  tab.click("Sort A to Z")
  expect order_warnings_in(tab) == if named is some(from) { [order_warning(from)] } else { [] }
  expect copied_lines(tab).sorted() == as_pasted.sorted()
  tab.click("Sort A to Z")
  expect order_warnings_in(tab) == []
}

test "a preview's forward can be what's under one of Apache's rules" {
  tab = open_with("/ Home\n/blog/team Team", redirects: "Redirect 301 /blog /")
  tab.click("Retire")
  retire_to(tab, "Team", "Home")
  tab.click("Redirects")
  tab.click("Sort A to Z")
  expect order_warnings_in(tab) == []
  tab.click("Add the forwards from the retirement preview")
  expect order_warnings_in(tab) == [order_warning("/blog")]
}

// Rules as they're pasted, and the addresses that a server with wildcards of its own gives each.
table Wild    | pasted: Str                         | takes: Str {
  exact       | "/blog/team"                        | "/blog/team"
  beside      | "/blogs"                            | "/blogs"
  with_www    | "https://www.example.org/blog/team" | "www/blog/team"
  section     | "/blog/*"                           | "/blog/team /blog/a www/blog/team"
  everything  | "/*"                                | "/blog /blog/team /blog/a /blogs www/blog/team"
  placeholder | "/blog/:slug"                       | "/blog/team /blog/a"
  star        | "/blog*"                            | "/blog /blog/team /blog/a /blogs"
  apache      | "Redirect 301 /blog"                | "/blog /blog/team /blog/a"
}

test "if sorting swaps two rules that a server gives the same address, there's a warning" {
  set_time_limit(120s)
  tab = open_tab("/?view=redirects")
  tab.click("Sort A to Z")
  for first in Wild.all {
    for second in Wild.all {
      if not first.takes.words().list().any(address => second.takes.words().list().has(address)) {
        continue
      }

      redirects = "{first.pasted} https://cdn.example/1\n{second.pasted} https://cdn.example/2"
      tab.store(:local, "lists", json.encode(Lists { pages: "https://example.org/", redirects }))
      is_swapped = copied_lines(tab)[0].contains("cdn.example/2")
      if is_swapped { expect order_warnings_in(tab).size == 1 }
    }
  }
}
