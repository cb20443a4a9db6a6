import ./helpers {
  Spelling, Spot, cleaned_lines, five_pages, news_site, pasted_pages, pasted_rules, plan_of,
}
import ./lists { Lists, read_lists }
import ./retirement { retire }
import ./servers { follow_exact_rules, follow_passing_queries_on }
import ./website { Landing }

const two_pages = "https://example.org/\nhttps://example.org/new"

fn site_with(redirects: Str) -> Website { read_lists(Lists { pages: two_pages, redirects }).site }

test "a rule for another host names the site's own" {
  site = site_with("http://old.example/a https://example.org/b\n/b /new?from=b#top 302")
  expect CleanedList(site).write(:plain)
    == "http://old.example/a\thttps://example.org/new?from=b#top\t302\n/b\t/new?from=b#top\t302\n"
}

test "a destination with http or www is written as any other on the site" {
  (rule, cleaned) = each(
    ("/old https://www.example.org/new?from=old#prices 302", "/old\t/new?from=old#prices\t302\n"),
    ("/old http://example.org/gone", "/old\t/gone\t301\n"),
    ("/old http://example.org/gone?from=old#top", "/old\t/gone?from=old#top\t301\n"),
    ("/old http://example.org/old", ""),
  )
  expect CleanedList(site_with(rule)).write(:plain) == cleaned
}

const spellings: List<Text> = [
  "/", "/new", "/new?x=1", "/a,", "/a b", "/c#top", "https://example.org/c", "http://example.org/c",
  "https://example.org//d", "/é",
]

// An address with no page is shown with the query that was passed on to it, but is the same place.
fn without_unlisted_query(landing: Landing) -> Landing {
  match landing {
    :missing(end) => :missing(end.cut('?').0)
    :off_site(end) => :off_site(end.cut('?').0)
    else => landing
  }
}

fn expect_to_read_back(lists: Lists, format: Format) {
  before = read_lists(lists).site
  after = read_lists(Lists { ..lists, redirects: CleanedList(before).write(format) }).site
  flagged = CleanedList(before).flags
  for from, _ in before.rules {
    if before.landing(from) == :looping {
      expect not after.rules.has(from)
    } else {
      landing = after.landing(from)
      expect [landing, without_unlisted_query(landing)].has(before.landing(from))
      expect (redirects.follow(after.rules, from).hops.size == 1) == not flagged.has(from)
    }
  }

  expect_to_clean_to_itself(before, after)
}

// A flagged rule's query may have picked a looping rule, which isn't there the second time.
fn expect_to_clean_to_itself(before: Website, after: Website) {
  (first, second) = (cleaned_lines(before), cleaned_lines(after))
  flagged = CleanedList(before).flags
  expect second.size == first.size
  for at, line in first {
    may_change = flagged.has(line.cut(' ').0) and first.size < before.rules.size
    expect second[at] == line or may_change
  }
}

test "the written list, read back in, sends everyone to the same place in one hop" (
  pairs: List<(Spot, Spot)>,
  format: Format,
) {
  rules = pairs.map(((from, to)) => "{spellings[from]}\t{spellings[to]}").join("\n")
  expect_to_read_back(Lists { pages: two_pages, redirects: rules }, format)
}

test "it reads back however the lists spell the site's name" (
  pages: [Spelling; 3],
  rules: List<(Spelling, Spelling)>,
  format: Format,
) {
  expect_to_read_back(Lists { pages: pasted_pages(pages), redirects: pasted_rules(rules) }, format)
}

type Place = Int where 0 <= it <= 5
type Choice = Int where 0 <= it <= 2
type CodeChoice = Int where 0 <= it <= 4

// The rule for one of /0 to /4, which between them make chains of every length, and loops.
data Hop { to: Place, query: Choice, fragment: Choice, code: CodeChoice }

fn line_for(from: Int, hop: Hop) -> List<Text> {
  query = ["", "?from={from}", "?ids=1,2"][hop.query]
  fragment = ["", "#part{from}", "#"][hop.fragment]
  ["/{from}", "/{hop.to}{query}{fragment}", ["301", "302", "303", "307", "308"][hop.code]]
}

test "a browser gets the same from the written list as from the pasted one" (
  hops: [Hop; 5],
  format: Format,
) {
  pasted = List.filled_by(5, from => line_for(from, hops[from]))
  text = CleanedList(site_with(pasted.map(line => line.join(" ")).join("\n"))).write(format)
  written: List<List<Text>> = match format {
    :plain => csv.rows(text, '\t')
    :csv => csv.rows(text, ',')[1..]
  }

  working = pasted.map(line => line[0]).filter(from => follow_exact_rules(pasted, from) is not none)
  expect written.map(line => line[0]) == working
  for line in written {
    for typed in [line[0], "{line[0]}#bookmark", "{line[0]}?typed"] {
      expect follow_exact_rules([line], typed) == follow_exact_rules(pasted, typed)
    }
  }
}

test "a stray % or a second # in a destination is left as it is" {
  to = each("/new?code=50%off", "/new#50%off", "https://app.example/#/help#fees")
  expect CleanedList(site_with("/old {to}")).write(:plain) == "/old\t{to}\t301\n"
}

// Pieces of a query or a fragment. Only those that can't be sent as they are may change.
table Piece | pasted: Str | sent: Str {
  word      | "off"       | "off"
  half_hex  | "aZ"        | "aZ"
  percent   | "%"         | "%"
  escape    | "%2F%41"    | "%2F%41"
  question  | "?"         | "?"
  hash      | "#"         | "#"
  marks     | "&=+,;'@[]" | "&=+,;'@[]"
  dots      | "/../"      | "/../"
  host      | "//A.b:443" | "//A.b:443"
  space     | "x y"       | "x%20y"
  accent    | "é"         | "%C3%A9"
}

test "a rule with one hop is written as it was pasted, or has a note" (
  place: Choice,
  has_login: Bool,
  has_query: Bool,
  pieces: List<Piece>,
) {
  address = ["/new", "/Gone/", "http://www.other.example:8080/A%2Fb;c"][place]
  mark = if has_query { "?" } else { "#" }
  pasted = address.replace("//", if has_login { "//guest@" } else { "//" })
  tail = pieces.map(piece => piece.pasted).join("")
  reading = read_lists(Lists { pages: two_pages, redirects: "/old\t{pasted}{mark}{tail}" })
  sent = pieces.map(piece => piece.sent).join("")
  expect CleanedList(reading.site).write(:plain) == "/old\t{address}{mark}{sent}\t301\n"
  expect reading.notes.size == Int(pasted != address)
}

fn clean(rules: [Str]) -> List<Text> {
  cleaned_lines(read_lists(Lists { pages: five_pages, redirects: rules.join("\n") }).site)
}

test "a shortened rule keeps the latest query on its chain" {
  expect clean(["/flyer /sale?utm_source=flyer", "/sale /shop", "/p /q?a=1#top", "/q /sale?b=2"])
    == ["/flyer /shop?utm_source=flyer", "/sale /shop", "/p /shop?b=2#top", "/q /shop?b=2"]
}

test "a query is dropped if a hop uses it up, and stops the shortening if it leads elsewhere" {
  expect clean([
    "/x /item?id=7", "/item?id=7 /shop", "/ad /sale?id=5", "/sale /shop", "/shop?id=5 /c",
  ]) == ["/x /shop", "/item?id=7 /shop", "/ad /sale?id=5", "/sale /shop", "/shop?id=5 /c"]
}

test "a query is kept through the preview's forwards" {
  site = read_lists(Lists { pages: five_pages, redirects: "/flyer /b?utm_source=flyer" }).site
  plan = plan_of([("/b", "/shop"), ("/c", none)])
  expect cleaned_lines(retire(site, plan)) == ["/flyer /shop?utm_source=flyer", "/b /shop"]
}

test "a rule isn't shortened if its query picks a page that the preview retires" {
  site = read_lists(Lists {
    pages: "{five_pages}\n/shop?id=5",
    redirects: "/ad /sale?id=5\n/sale /shop",
  }).site

  plan = plan_of([("/shop?id=5", none)])
  expect cleaned_lines(retire(site, plan)) == ["/ad /sale?id=5", "/sale /shop"]
}

// There are only twelve of these, so a query on a chain is often one that the lists name.
data Queried { path: Int where 0 <= it <= 3, query: Choice }

fn Queried.text(self) -> Text {
  ["/a", "/b", "/c", "https://shop.example/d"][@path] + ["", "?x", "?y"][@query]
}

// Where the cleaned list should send `from` and whether that's flagged, or none if it loops. It
// works from the lines' text.
fn expected_target(targets: Map<Text, Text>, named: [Text], from: Text) -> (Text, Bool)? {
  var here = from, query = ""
  for _ in 0..20 {
    target = targets.get(here) else {
      end = if here.has('?') { here } else { here + query }
      return if end != here and named.has(end) { (targets[from], true) } else { (end, false) }
    }

    if here.has('?') { query = "" }
    (path, given) = target.cut('?')
    if given is some(text) { query = "?{text}" }
    here = if named.has(target) { target } else { path }
  }

  none
}

test "a rule is shortened unless its query picks the page, whatever is listed or retired" (
  pages: List<Queried>,
  hops: [Queried?; 4],
  others: List<(Queried, Queried)>,
  retired: List<(Spot, Spot?)>,
) {
  var targets = Map<Text, Text>()
  for (from, to) in others { targets[from.text()] = to.text() }
  for path, hop in hops {
    if hop is some(to) { targets[Queried { path, query: 0 }.text()] = to.text() }
  }

  listed = pages.map(page => page.text())
  named = listed + targets.keys()
  lists = Lists {
    pages: "{two_pages}\n{listed.join("\n")}",
    redirects: targets.map((from, to) => "{from} {to}").join("\n"),
  }

  site = read_lists(lists).site
  shown = site.pages.keys().reversed()
  plan = plan_of(
    retired.map(
      ((page, heir)) => (shown[page % shown.size], heir.map(spot => shown[spot % shown.size]))
    )
  )

  for page, heir in plan {
    if heir is some(to) { targets[page] = to }
  }

  planned = retire(site, plan)
  expected = targets.keys().filter_map(from => {
    (to, _) = try expected_target(targets, named, from)
    is_back_home = to.starts_with("/") and not from.starts_with("/")
    "{from} {if is_back_home { "https://example.org" } else { "" }}{to}"
  })

  held_back = targets.keys().filter(from => expected_target(targets, named, from)?.1 == true)
  expect cleaned_lines(planned) == expected
  expect CleanedList(planned).flags == Map.of(held_back, from => (from, Flag.query_picks_page))

  pasted_back = read_lists(Lists { ..lists, redirects: CleanedList(planned).write(:plain) }).site
  expect_to_clean_to_itself(planned, pasted_back)
  expect pasted_back.rules.all(
    (from, rule) => pasted_back.rules.has(rule.to) == held_back.has(from)
  )
}

// The first four are always forwarded. The lists only name the last two with a query, since one
// that's passed on isn't followed partway along a chain.
data Stop { path: Place, query: Choice }

fn Stop.text(self) -> Text {
  ["/a", "/b", "/s/a", "http://example.org/p", "/p", "/q"][@path] + ["", "?x", "?y"][@query]
}

test "a server that passes queries on ends at the same address by either list" (
  hops: [Stop; 3],
  rules_with_queries: [Stop?; 2],
) {
  var pasted: List<Text> = [
    "/a {hops[0].text()}",
    "/b {hops[1].text()}",
    "/s/* {hops[2].text()}",
    "/t/* /s/*",
    "http://example.org/* https://example.org/*",
  ]

  for at, rule in rules_with_queries {
    if rule is some(to) { pasted.push("{["/p?y", "/q?x"][at]} {to.text()}") }
  }

  lists = Lists { pages: "https://example.org/\n/p\n/p?x", redirects: pasted.join("\n") }
  cleaned = cleaned_lines(read_lists(lists).site)
  for typed in ["/a", "/b", "/s/c", "/t/c", "/p?y", "/q?x"] {
    if follow_passing_queries_on(pasted, typed) is some(end) {
      expect follow_passing_queries_on(cleaned, typed) == end
    }
  }

  // The next test shows what a rule for a query does to the visitor's own.
  if rules_with_queries.all(rule => rule is none)
      and follow_passing_queries_on(pasted, "/a?x") is some(end) {
    expect follow_passing_queries_on(cleaned, "/a?x") == end
  }
}

test "a visitor's own query gets past a hop that would have used it up, as README.md warns" {
  pasted: List<Text> = ["/x /item?id=7", "/item?id=7 /shop"]
  expect follow_passing_queries_on(pasted, "/x?id=5") == "/shop"
  expect follow_passing_queries_on(clean(["/x /item?id=7", "/item?id=7 /shop"]), "/x?id=5")
    == "/shop?id=5"
}

test "a query is passed on to a missing page or another site, but never joined to another" {
  expect clean(["/p /q?a=1", "/q /gone"])[0] == "/p /gone?a=1"
  expect clean(["/p /q?a=1", "/q https://cdn.example/"])[0] == "/p https://cdn.example/?a=1"
  expect clean(["/p /q?a=1", "/q /gone?b=2"])[0] == "/p /gone?b=2"
}

test "a query that's passed on doesn't change which hops are followed" {
  expect clean(["/p /q?a=1", "/q /r", "/r /shop", "/r?a=1 /c"])[0] == "/p /shop?a=1"
}

// The cleaned list on one line, with a ! after each rule that's flagged.
fn clean_news(redirects: Str) -> Text {
  site = news_site(redirects)
  flagged = CleanedList(site).flags
  cleaned_lines(site)
    .map(line => line + if flagged.get(line.cut(' ').0) == :more_hops { " !" } else { "" })
    .join(", ")
}

test "a pattern is shortened with its own spelling, and an exact rule through patterns" {
  expect clean_news(
    "/flyer /journal/a?utm=1#top, /journal/* /blog/* 302, /blog/* /news/:splat, /tags/* /blog/b, "
      + "https://old.example/* http://www.example.org/journal/*"
  )
    == "/flyer /news/a?utm=1#top 302, /journal/* /news/* 302, /blog/* /news/:splat, "
      + "/tags/* /news/b, https://old.example/* https://example.org/news/* 302"
}

test "a pattern is shortened only as far as all of its addresses go together" {
  rest = "/blog/team /about, /blog/* /news/*, /old/* /nws/*"
  pasted = "/log/* /journal/*, /journal/* /blog/*, {rest}"
  expect clean_news(pasted) == "/log/* /blog/* !, /journal/* /blog/* !, {rest}"
  for rules in [pasted, clean_news(pasted).replace(" !", "")] {
    expect news_site(rules).landing("/log/team") == :page("/about")
    expect news_site(rules).landing("/log/a") == :page("/news/a")
  }
}

test "a looping pattern is left out, unless one of its addresses gets somewhere" {
  pasted = "/x/* /y/*, /y/* /x/*, /docs/* /docs/v2/*, /en/* /*"
  expect clean_news(pasted) == "/en/* /* !"
  cleaned = clean_news("/y/ok /about, {pasted}")
  expect cleaned == "/y/ok /about, /x/* /y/* !, /y/* /x/* !, /en/* /* !"
  expect news_site(cleaned.replace(" !", "")).landing("/x/ok") == :page("/about")
}

test clean_news {
  "/a/* /b/c/*, /b/* /news/:splat"                => "/a/* /news/c/*, /b/* /news/:splat"
  "/a/:x/* /b/:splat, /b/* /c?x=1#top, /c /about" => "/a/:x/* /about?x=1#top, /b/* /about?x=1#top, /c /about"
  "/a/ok /about, /a/* /b/*, /b/* /news/*"         => "/a/ok /about, /a/* /news/*, /b/* /news/*"
  "/a/* /b/*, /b/c?x=1 /about, /b/* /news/*"      => "/a/* /b/* !, /b/c?x=1 /about, /b/* /news/*"
  "/a/* /b, /b /news/*"                           => "/a/* /b !, /b /news/*"
  "/a/* /en/*, /en/* /*"                          => "/a/* /* !, /en/* /* !"
  "/docs/v2/* /docs/*, /docs/* /docs/v2/*"        => ""
  "/y/a /x/b, /x/* /y/*, /y/* /x/*"               => ""
  "/b/c/* /a/c/*, /a/* /b/*"                      => "/a/* /b/* !"
  "/docs/ok /about, /docs/* /docs/v2/*"           => "/docs/ok /about, /docs/* /docs/v2/* !"
}

fn sort_news(redirects: Str) -> Text {
  cleaned_lines(news_site(redirects), is_sorted: true).join(", ")
}

test "capitals and numbers sort the same way, whichever order they were pasted in" {
  pasted = ["/page10", "/team", "/page2", "/Team", "/apply"].map(from => "{from} /about")
  for rules in [pasted, pasted.reversed()] {
    expect sort_news(rules.join(", "))
      == "/apply /about, /page2 /about, /page10 /about, /Team /about, /team /about"
  }
}

test "paths are sorted before other hosts, even if they were pasted as whole URLs" {
  expect sort_news(
    "https://old.example/a /about, /zoo /about, https://archive.example/b /news, "
      + "https://example.org/jobs /news"
  )
    == "/jobs /news, /zoo /about, https://archive.example/b https://example.org/news, "
      + "https://old.example/a https://example.org/about"
}

test "a pattern is sorted after its exceptions, so they still apply" {
  sorted = sort_news("/blog/team /about, /blog/2019/* /news, /blog/* /news/*, /a /about")
  expect sorted == "/a /about, /blog/2019/* /news, /blog/team /about, /blog/* /news/*"
  expect news_site(sorted).landing("/blog/team") == :page("/about")
  expect news_site(sorted).landing("/blog/2019/a") == :page("/news")
}

test "$1 is copied and some old addresses are escaped, with no note, as README.md warns" {
  reading = read_lists(Lists {
    pages: "https://example.org/ Home\n/about About",
    redirects: "/blog/* https://blog.example/$1\n/flyer /blog/x\n/d?x=a|b /about\n/50%-off /about",
  })

  expect reading.notes == []
  expect cleaned_lines(reading.site) == [
    "/blog/* https://blog.example/$1",
    "/flyer https://blog.example/$1",
    "/d?x=a%7Cb /about",
    "/50%25-off /about",
  ]
}

test "a site that's listed with http loses its moves to https, as README.md warns" {
  reading = read_lists(Lists {
    pages: "http://example.org/ Home\n/checkout Checkout",
    redirects: """
      http://example.org/login https://example.org/login
      /pay https://example.org/checkout
      """,
  })

  expect reading.notes == [] and reading.site.rules.keys() == ["/login", "/pay"]
  expect reading.site.landing("/login") == :looping
  expect cleaned_lines(reading.site) == ["/pay /checkout"]
}
