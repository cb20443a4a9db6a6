import ./cleaned { CleanedList, Flag }
import ./drawn_patterns { DrawnAddress, lines_of, sample_addresses, site_from }
import ./findings { Findings }
import ./helpers {
  Choice, Spot, cleaned_lines, expect_to_clean_to_itself, five_pages, news_site, plan_of, rules_of,
  two_pages,
}
import ./lists { Lists, read_lists }
import ./retirement { retire }
import ./servers { first_match, follow_passing_queries_on, follow_patterns_to_limit }
import ./survey { Survey }

test "shortening skips the hops between, and leaves out loops" {
  rules = rules_of([("/a", "/b"), ("/x", "/x"), ("/b", "/c"), ("/c", "/d"), ("/y", "/x")])
  expect shorten(rules, Set()).rules == rules_of([("/a", "/d"), ("/b", "/d"), ("/c", "/d")])
}

// Statuses.

test "a shortcut is temporary if any of its hops was" {
  var rules = rules_of([("/a", "/b"), ("/c", "/d")])
  rules["/b"] = Rule { to: "/c", status: :found }
  expect shorten(rules, Set()).rules.map((from, rule) => "{from} {rule.status.code}")
    == ["/a 302", "/c 301", "/b 302"]
}

fn status_of(code: Int) -> Status {
  Status.all.first_where(status => status.code == code) else panic("it's a redirect's status")
}

fn shortcut_code(first: Int, second: Int) -> Int {
  var rules = Rules()
  rules["/a"] = Rule { to: "/b", status: status_of(first) }
  rules["/b"] = Rule { to: "/c", status: status_of(second) }
  shorten(rules, Set()).rules["/a"].status.code
}

// A shortcut only sends a form on if every hop did.
test shortcut_code {
  307, 303 => 303
  301, 307 => 302
  307, 301 => 302
  308, 301 => 301
  308, 307 => 307
  308, 308 => 308
}

// Which query and fragment a shortened rule has.

fn clean(rules: [Str]) -> List<Text> {
  cleaned_lines(read_lists(Lists { pages: five_pages, redirects: rules.join("\n") }).site)
}

test "a shortcut keeps the latest query and fragment" {
  var rules = Rules()
  rules["/a"] = Rule { to: "/b", fragment: "#first" }
  rules["/b"] = Rule { to: "/c", fragment: "#second" }
  rules["/c"] = Rule { to: "/d", query: "?from=c" }
  expect shorten(rules, Set()).rules.get("/a")
    == Rule { to: "/d", query: "?from=c", fragment: "#second" }
}

test "a shortened rule keeps the latest query on its chain" {
  expect clean(["/flyer /sale?utm_source=flyer", "/sale /shop", "/p /q?a=1#top", "/q /sale?b=2"])
    == ["/flyer /shop?utm_source=flyer", "/sale /shop", "/p /shop?b=2#top", "/q /shop?b=2"]
}

test "a query is passed on to a missing page or another site, but never joined to another" {
  expect clean(["/p /q?a=1", "/q /gone"])[0] == "/p /gone?a=1"
  expect clean(["/p /q?a=1", "/q https://cdn.example/"])[0] == "/p https://cdn.example/?a=1"
  expect clean(["/p /q?a=1", "/q /gone?b=2"])[0] == "/p /gone?b=2"
}

test "a query is kept through the preview's forwards" {
  site = read_lists(Lists { pages: five_pages, redirects: "/flyer /b?utm_source=flyer" }).site
  plan = plan_of([("/b", "/shop"), ("/c", none)])
  expect cleaned_lines(retire(site, plan)) == ["/flyer /shop?utm_source=flyer", "/b /shop"]
}

test "a query that's passed on doesn't change which hops are followed" {
  expect clean(["/p /q?a=1", "/q /r", "/r /shop", "/r?a=1 /c"])[0] == "/p /shop?a=1"
}

// A query that picks the page.

test "a query is dropped if a hop uses it up, and stops the shortening if it leads elsewhere" {
  expect clean([
    "/x /item?id=7", "/item?id=7 /shop", "/ad /sale?id=5", "/sale /shop", "/shop?id=5 /c",
  ]) == ["/x /shop", "/item?id=7 /shop", "/ad /sale?id=5", "/sale /shop", "/shop?id=5 /c"]
}

test "a rule isn't shortened if its query picks a page that the preview retires" {
  site = read_lists(Lists {
    pages: "{five_pages}\n/shop?id=5",
    redirects: "/ad /sale?id=5\n/sale /shop",
  }).site

  plan = plan_of([("/shop?id=5", none)])
  expect cleaned_lines(retire(site, plan)) == ["/ad /sale?id=5", "/sale /shop"]
}

// There are only twelve of these, so a query on a chain is often one that the lists name.
data Queried { path: Int where 0 <= it <= 3, query: Choice }

fn Queried.text(self) -> Text {
  ["/a", "/b", "/c", "https://shop.example/d"][@path] + ["", "?x", "?y"][@query]
}

// Where the cleaned list should send `from` and whether that's flagged, or none if it loops. It
// works from the lines' text.
fn expected_target(targets: Map<Text, Text>, named: [Text], from: Text) -> (Text, Bool)? {
  var here = from, query = ""
  for _ in 0..20 {
    target = targets.get(here) else {
      end = if here.has('?') { here } else { here + query }
      return if end != here and named.has(end) { (targets[from], true) } else { (end, false) }
    }

    if here.has('?') { query = "" }
    (path, given) = target.cut('?')
    if given is some(text) { query = "?{text}" }
    here = if named.has(target) { target } else { path }
  }

  none
}

test "a rule is shortened unless its query picks the page, whatever is listed or retired" (
  pages: List<Queried>,
  hops: [Queried?; 4],
  others: List<(Queried, Queried)>,
  retired: List<(Spot, Spot?)>,
) {
  var targets = Map<Text, Text>()
  for (from, to) in others { targets[from.text()] = to.text() }
  for path, hop in hops {
    if hop is some(to) { targets[Queried { path, query: 0 }.text()] = to.text() }
  }

  listed = pages.map(page => page.text())
  named = listed + targets.keys()
  lists = Lists {
    pages: "{two_pages}\n{listed.join("\n")}",
    redirects: targets.map((from, to) => "{from} {to}").join("\n"),
  }

  site = read_lists(lists).site
  shown = site.pages.keys().reversed()
  plan = plan_of(
    retired.map(
      ((page, heir)) => (shown[page % shown.size], heir.map(spot => shown[spot % shown.size]))
    )
  )

  for page, heir in plan {
    if heir is some(to) { targets[page] = to }
  }

  planned = retire(site, plan)
  expected = targets.keys().filter_map(from => {
    (to, _) = try expected_target(targets, named, from)
    is_back_home = to.starts_with("/") and not from.starts_with("/")
    "{from} {if is_back_home { "https://example.org" } else { "" }}{to}"
  })

  held_back = targets.keys().filter(from => expected_target(targets, named, from)?.1 == true)
  expect cleaned_lines(planned) == expected
  expect CleanedList(planned).flags == Map.of(held_back, from => (from, Flag.query_picks_page))

  pasted_back = read_lists(Lists { ..lists, redirects: CleanedList(planned).write(:plain) }).site
  expect_to_clean_to_itself(planned, pasted_back)
  expect pasted_back.rules.all(
    (from, rule) => pasted_back.rules.has(rule.to) == held_back.has(from)
  )
}

// The first four are always forwarded. The lists only name the last two with a query, since one
// that's passed on isn't followed partway along a chain.
data Stop { path: Int where 0 <= it <= 5, query: Choice }

fn Stop.text(self) -> Text {
  ["/a", "/b", "/s/a", "http://example.org/p", "/p", "/q"][@path] + ["", "?x", "?y"][@query]
}

test "a server that passes queries on ends at the same address by either list" (
  hops: [Stop; 3],
  rules_with_queries: [Stop?; 2],
) {
  var pasted: List<Text> = [
    "/a {hops[0].text()}",
    "/b {hops[1].text()}",
    "/s/* {hops[2].text()}",
    "/t/* /s/*",
    "http://example.org/* https://example.org/*",
  ]

  for at, rule in rules_with_queries {
    if rule is some(to) { pasted.push("{["/p?y", "/q?x"][at]} {to.text()}") }
  }

  lists = Lists { pages: "https://example.org/\n/p\n/p?x", redirects: pasted.join("\n") }
  cleaned = cleaned_lines(read_lists(lists).site)
  for typed in ["/a", "/b", "/s/c", "/t/c", "/p?y", "/q?x"] {
    if follow_passing_queries_on(pasted, typed) is some(end) {
      expect follow_passing_queries_on(cleaned, typed) == end
    }
  }

  // The next test shows what a rule for a query does to the visitor's own.
  if rules_with_queries.all(rule => rule is none)
      and follow_passing_queries_on(pasted, "/a?x") is some(end) {
    expect follow_passing_queries_on(cleaned, "/a?x") == end
  }
}

test "a visitor's own query gets past a hop that would have used it up, as README.md warns" {
  pasted: List<Text> = ["/x /item?id=7", "/item?id=7 /shop"]
  expect follow_passing_queries_on(pasted, "/x?id=5") == "/shop"
  expect follow_passing_queries_on(clean(["/x /item?id=7", "/item?id=7 /shop"]), "/x?id=5")
    == "/shop?id=5"
}

// Patterns.

// The cleaned list on one line, with a ! after each rule that's flagged.
fn clean_news(redirects: Str) -> Text {
  site = news_site(redirects)
  flagged = CleanedList(site).flags
  cleaned_lines(site)
    .map(line => line + if flagged.get(line.cut(' ').0) == :more_hops { " !" } else { "" })
    .join(", ")
}

test clean_news {
  "/a/* /b/c/*, /b/* /news/:splat"                => "/a/* /news/c/*, /b/* /news/:splat"
  "/a/:x/* /b/:splat, /b/* /c?x=1#top, /c /about" => "/a/:x/* /about?x=1#top, /b/* /about?x=1#top, /c /about"
  "/a/ok /about, /a/* /b/*, /b/* /news/*"         => "/a/ok /about, /a/* /news/*, /b/* /news/*"
  "/a/* /b/*, /b/c?x=1 /about, /b/* /news/*"      => "/a/* /b/* !, /b/c?x=1 /about, /b/* /news/*"
  "/a/* /b, /b /news/*"                           => "/a/* /b !, /b /news/*"
  "/a/* /en/*, /en/* /*"                          => "/a/* /* !, /en/* /* !"
  "/docs/v2/* /docs/*, /docs/* /docs/v2/*"        => ""
  "/y/a /x/b, /x/* /y/*, /y/* /x/*"               => ""
  "/b/c/* /a/c/*, /a/* /b/*"                      => "/a/* /b/* !"
  "/docs/ok /about, /docs/* /docs/v2/*"           => "/docs/ok /about, /docs/* /docs/v2/* !"
}

test "a pattern is shortened with its own spelling, and an exact rule through patterns" {
  expect clean_news(
    "/flyer /journal/a?utm=1#top, /journal/* /blog/* 302, /blog/* /news/:splat, /tags/* /blog/b, "
      + "https://old.example/* http://www.example.org/journal/*"
  )
    == "/flyer /news/a?utm=1#top 302, /journal/* /news/* 302, /blog/* /news/:splat, "
      + "/tags/* /news/b, https://old.example/* https://example.org/news/* 302"
}

test "a pattern is shortened only as far as all of its addresses go together" {
  rest = "/blog/team /about, /blog/* /news/*, /old/* /nws/*"
  pasted = "/log/* /journal/*, /journal/* /blog/*, {rest}"
  expect clean_news(pasted) == "/log/* /blog/* !, /journal/* /blog/* !, {rest}"
  for rules in [pasted, clean_news(pasted).replace(" !", "")] {
    expect news_site(rules).landing("/log/team") == :page("/about")
    expect news_site(rules).landing("/log/a") == :page("/news/a")
  }
}

test "a cleaned rule that isn't flagged takes one hop, and cleans to itself" (
  rules: [(DrawnAddress, DrawnAddress); 5],
) {
  site = site_from(lines_of(rules))
  (kept, cleaned) = (CleanedList(site).rules, cleaned_lines(site))
  pasted_back = site_from(cleaned)
  expect kept.keys() == site.rules.keys().filter(from => kept.has(from))
  expect pasted_back.rules.keys() == kept.keys()
  for i, from in kept.keys() {
    if may_take_more_hops(site.rules, kept[from]) {
      expect from.ends_with("*")
      continue
    }

    expect cleaned_lines(pasted_back).has(cleaned[i])
    for address in sample_addresses() {
      if first_match(cleaned, address) == cleaned[i] {
        expect follow_patterns_to_limit(cleaned, address)?.1 == 1
      }
    }
  }
}

test "a looping pattern is left out, unless one of its addresses gets somewhere" {
  pasted = "/x/* /y/*, /y/* /x/*, /docs/* /docs/v2/*, /en/* /*"
  expect clean_news(pasted) == "/en/* /* !"
  cleaned = clean_news("/y/ok /about, {pasted}")
  expect cleaned == "/y/ok /about, /x/* /y/* !, /y/* /x/* !, /en/* /* !"
  expect news_site(cleaned.replace(" !", "")).landing("/x/ok") == :page("/about")
}

test "a pattern loops if a made-up address does, and is then left out or kept as written" (
  rules: [(DrawnAddress, DrawnAddress); 5],
) {
  pasted = lines_of(rules)
  site = site_from(pasted)
  (reported, kept) =
    (Findings(Survey(site)).loops.values().flat_map(all => all), CleanedList(site).rules)
  for from, rule in site.rules {
    is_looping = follow_patterns_to_limit(pasted, from.replace("*", "made-up")) is none
    expect reported.count(other => other == from) == Int(is_looping)
    if not kept.has(from) {
      under = sample_addresses().filter(address => first_match(["{from} /"], address) is not none)
      expect is_looping and under.all(address => follow_patterns_to_limit(pasted, address) is none)
    } else if is_looping {
      expect kept[from] == rule and may_take_more_hops(site.rules, rule)
    }
  }
}
