import ./addresses
import ./connections { Journey }
import ./drawn_patterns { DrawnAddress, lines_of, sample_addresses, site_from }
import ./findings { Findings }
import ./helpers { cleaned_lines, news_lists, news_pages, news_site, notes_of }
import ./lists { Lists, read_lists }
import ./redirects
import ./servers { follow_patterns_to_limit }
import ./survey { Survey }
import ./website { Landing }

// The addresses that a link from home goes by.
fn hops_of(redirects: Str, link: Str) -> Text {
  site = news_site(redirects, "/ {link}")
  journey = Journey(site, site.links[0].to)
  ([journey.start] + journey.hops).join(" ")
}

// Reading a pattern.

const mixed_rules =
  "/blog/a /about, /blog/* /news/*, /blog/b /about, /blog/2019/* /about, /tag/* /news?tag=:splat"

const misplaced_mark =
  "Skipped. A pattern's new address can only have * or :splat at its very end, after a /."

test "the first rule that matches wins, and a pattern wins over a page" {
  lists = news_lists(mixed_rules, "/ /blog/a, / /blog/b, /blog/z /")
  site = read_lists(lists).site
  expect site.links.map(link => site.landing(link.to)) == [Landing.page("/about"), :page("/news/b")]
  expect notes_of(Lists { ..lists, pages: "{news_pages}\n/blog/z Z\n/blog/?page=2 More" }) == [
    "redirects 3: Skipped. An earlier pattern, /blog/*, already forwards /blog/b.",
    "redirects 4: Skipped. An earlier pattern, /blog/*, already forwards /blog/2019/*.",
    "redirects 5: {misplaced_mark}",
    "pages 7: Skipped. A pattern, /blog/*, forwards /blog/z, so nobody sees this page.",
    "pages 8: Skipped. A pattern, /blog/*, forwards /blog/?page=2, so nobody sees this page.",
    "links 3: Skipped. A pattern, /blog/*, forwards /blog/z, so nobody sees its links.",
  ]
}

test "a * or :splat anywhere but at the end of a pattern's new address has it skipped" {
  to = each("/news*", "/*/a", "/*/:splat", "/:splat.html", "/*?a=1", "/*#top", "/?a=/*", "/#/*")
  expect notes_of(news_lists("/blog/* {to}")) == ["redirects 1: {misplaced_mark}"]
}

test "any other * is part of an address, even at the end of one of Apache's" {
  rule = each("/blog* /news/*", "/blog/*?a=1 /news/*", "Redirect 301 /blog/* /news/*")
  expect notes_of(news_lists(rule)).last()
    == "redirects 1: The * is read as part of the address, and not as a pattern."
  for rules in [Text(rule), cleaned_lines(news_site(rule))[0]] {
    expect news_site(rules).rules.size == 1 and hops_of(rules, "/blog/a") == "/blog/a"
  }
}

// Following one.

test "a pattern forwards a whole section, and adds no clicks" {
  lists = news_lists(
    "/blog/* /news/:splat",
    "/ /blog/a, /news/a /blog/2019/c, / /blog/gone, / /blog, / /blogroll",
  )
  survey = Survey(read_lists(lists).site)
  findings = Findings(survey)
  expect survey.clicks("/news/a") == 1 and survey.clicks("/news/2019/c") == 2
  expect findings.forwarded_links == survey.site.links[..2]
  expect findings.broken_links == survey.site.links[2..]
  expect notes_of(lists) == [] and survey.site.rules.size == 1
  expect cleaned_lines(survey.site) == ["/blog/* /news/:splat"]
}

test hops_of {
  "/blog/* /news/*", "/blog/"                                 => "/blog/ /news/"
  "/blog/* /news/*", "/Blog/a"                                => "/Blog/a"
  "/blog/* /news/*", "/blog/a?x=/1#top"                       => "/blog/a /news/a"
  "/blog/* /about?x=1#top", "/blog/a/b"                       => "/blog/a/b /about"
  "/blog/a /about, /blog/* /news/*", "/blog/a?x=1"            => "/blog/a /about"
  "/blog/a?x=1 /about, /blog/* /news/*", "/blog/a?x=1"        => "/blog/a?x=1 /about"
  "/blog/* /news/*, /blog/a?x=1 /about", "/blog/a?x=1"        => "/blog/a /news/a"
  "/blog/2019/* /about, /blog/* /news/*", "/blog/2019/c"      => "/blog/2019/c /about"
  "/blog/* /news/*", "http://www.example.org/blog/a"          => "/blog/a /news/a"
  "/blog/* /news/*", "https://shop.example.org/blog/a"        => "https://shop.example.org/blog/a"
  "/blog/* http://www.example.org/news/*", "/blog/a"          => "/blog/a /news/a"
  "/blog/* /news/* 302 Country=nz, /blog/* /about", "/blog/a" => "/blog/a /about"
  "/en/* /*", "/en//a"                                        => "/en//a https://example.org//a"
  "/s?q=/* /about", "/s?q=/a"                                 => "/s?q=/a"
}

test "a pattern's new address keeps http or www just where the lists name it so" {
  (www, rule) = ("http://www.example.org", "/blog/* http://www.example.org/news/*")
  expect hops_of("{rule}, {www}/* https://example.org/*", "/blog/a")
    == "/blog/a {www}/news/a /news/a"
  expect hops_of("{rule}, {www}/news/b /about", "/blog/a") == "/blog/a /news/a"
  expect hops_of("{rule}, {www}/news/b /about", "/blog/b") == "/blog/b {www}/news/b /about"
  expect cleaned_lines(news_site("{rule}, {www}/news/b /about"))[0] == rule
}

test "patterns may forward a visitor 20 times, however many exact hops there are" {
  rules = "/en/* /*, " + List.filled_by(30, n => "/{n} /{n + 1}, ").join("")
  expect news_site("{rules}/30 {"/en".repeat(20)}/about").landing("/0") == :page("/about")
  expect news_site("{rules}/30 {"/en".repeat(21)}/about").landing("/0") == :looping
}

test "home is followed through a pattern, whatever its query" {
  site = read_lists(Lists { pages: "/blog/a?x=1\n/news/a", redirects: "/blog/* /news/*" }).site
  expect Survey(site).home_page() == "/news/a"
}

test "every address ends where a server would send it, by the pasted list or the cleaned one" (
  rules: [(DrawnAddress, DrawnAddress); 5],
) {
  pasted = lines_of(rules)
  site = site_from(pasted)
  cleaned = cleaned_lines(site)
  for address in sample_addresses() {
    end = follow_patterns_to_limit(pasted, address)?.0
    linked = site.names().destination(addresses.parse(address) else panic("it's an address"))
    expect redirects.follow(site.rules, linked).end == end
    if end is not none { expect follow_patterns_to_limit(cleaned, address)?.0 == end }
  }
}
