import ./helpers {
  Choice, Spelling, Spot, cleaned_lines, expect_to_clean_to_itself, pasted_pages, pasted_rules,
  two_pages,
}
import ./lists { Lists, read_lists }
import ./servers { follow_exact_rules }
import ./website { Landing }

fn site_with(redirects: Str) -> Website { read_lists(Lists { pages: two_pages, redirects }).site }

// How an address is written.

test "a rule for another host names the site's own" {
  site = site_with("http://old.example/a https://example.org/b\n/b /new?from=b#top 302")
  expect CleanedList(site).write(:plain)
    == "http://old.example/a\thttps://example.org/new?from=b#top\t302\n/b\t/new?from=b#top\t302\n"
}

test "a destination with http or www is written as any other on the site" {
  (rule, cleaned) = each(
    ("/old https://www.example.org/new?from=old#prices 302", "/old\t/new?from=old#prices\t302\n"),
    ("/old http://example.org/gone", "/old\t/gone\t301\n"),
    ("/old http://example.org/gone?from=old#top", "/old\t/gone?from=old#top\t301\n"),
    ("/old http://example.org/old", ""),
  )
  expect CleanedList(site_with(rule)).write(:plain) == cleaned
}

test "a site that's listed with http loses its moves to https, as README.md warns" {
  reading = read_lists(Lists {
    pages: "http://example.org/ Home\n/checkout Checkout",
    redirects: """
      http://example.org/login https://example.org/login
      /pay https://example.org/checkout
      """,
  })

  expect reading.notes == [] and reading.site.rules.keys() == ["/login", "/pay"]
  expect reading.site.landing("/login") == :looping
  expect cleaned_lines(reading.site) == ["/pay /checkout"]
}

test "a stray % or a second # in a destination is left as it is" {
  to = each("/new?code=50%off", "/new#50%off", "https://app.example/#/help#fees")
  expect CleanedList(site_with("/old {to}")).write(:plain) == "/old\t{to}\t301\n"
}

test "$1 is copied and some old addresses are escaped, with no note, as README.md warns" {
  reading = read_lists(Lists {
    pages: "https://example.org/ Home\n/about About",
    redirects: "/blog/* https://blog.example/$1\n/flyer /blog/x\n/d?x=a|b /about\n/50%-off /about",
  })

  expect reading.notes == []
  expect cleaned_lines(reading.site) == [
    "/blog/* https://blog.example/$1",
    "/flyer https://blog.example/$1",
    "/d?x=a%7Cb /about",
    "/50%25-off /about",
  ]
}

// Pieces of a query or a fragment. Only those that can't be sent as they are may change.
table Piece | pasted: Str | sent: Str {
  word      | "off"       | "off"
  half_hex  | "aZ"        | "aZ"
  percent   | "%"         | "%"
  escape    | "%2F%41"    | "%2F%41"
  question  | "?"         | "?"
  hash      | "#"         | "#"
  marks     | "&=+,;'@[]" | "&=+,;'@[]"
  dots      | "/../"      | "/../"
  host      | "//A.b:443" | "//A.b:443"
  space     | "x y"       | "x%20y"
  accent    | "é"         | "%C3%A9"
}

test "a rule with one hop is written as it was pasted, or has a note" (
  place: Choice,
  has_login: Bool,
  has_query: Bool,
  pieces: List<Piece>,
) {
  address = ["/new", "/Gone/", "http://www.other.example:8080/A%2Fb;c"][place]
  mark = if has_query { "?" } else { "#" }
  pasted = address.replace("//", if has_login { "//guest@" } else { "//" })
  tail = pieces.map(piece => piece.pasted).join("")
  reading = read_lists(Lists { pages: two_pages, redirects: "/old\t{pasted}{mark}{tail}" })
  sent = pieces.map(piece => piece.sent).join("")
  expect CleanedList(reading.site).write(:plain) == "/old\t{address}{mark}{sent}\t301\n"
  expect reading.notes.size == Int(pasted != address)
}

// Pasting the list back in.

const spellings: List<Text> = [
  "/", "/new", "/new?x=1", "/a,", "/a b", "/c#top", "https://example.org/c", "http://example.org/c",
  "https://example.org//d", "/é",
]

// An address with no page is shown with the query that was passed on to it, but is the same place.
fn without_unlisted_query(landing: Landing) -> Landing {
  match landing {
    :missing(end) => :missing(end.cut('?').0)
    :off_site(end) => :off_site(end.cut('?').0)
    else => landing
  }
}

fn expect_to_read_back(lists: Lists, format: Format) {
  before = read_lists(lists).site
  after = read_lists(Lists { ..lists, redirects: CleanedList(before).write(format) }).site
  flagged = CleanedList(before).flags
  for from, _ in before.rules {
    if before.landing(from) == :looping {
      expect not after.rules.has(from)
    } else {
      landing = after.landing(from)
      expect [landing, without_unlisted_query(landing)].has(before.landing(from))
      expect (redirects.follow(after.rules, from).hops.size == 1) == not flagged.has(from)
    }
  }

  expect_to_clean_to_itself(before, after)
}

test "the written list, read back in, sends everyone to the same place in one hop" (
  pairs: List<(Spot, Spot)>,
  format: Format,
) {
  rules = pairs.map(((from, to)) => "{spellings[from]}\t{spellings[to]}").join("\n")
  expect_to_read_back(Lists { pages: two_pages, redirects: rules }, format)
}

test "it reads back however the lists spell the site's name" (
  pages: [Spelling; 3],
  rules: List<(Spelling, Spelling)>,
  format: Format,
) {
  expect_to_read_back(Lists { pages: pasted_pages(pages), redirects: pasted_rules(rules) }, format)
}

// What a browser gets from the list.

type Place = Int where 0 <= it <= 5
type CodeChoice = Int where 0 <= it <= 4

// The rule for one of /0 to /4, which between them make chains of every length, and loops.
data Hop { to: Place, query: Choice, fragment: Choice, code: CodeChoice }

fn line_for(from: Int, hop: Hop) -> List<Text> {
  query = ["", "?from={from}", "?ids=1,2"][hop.query]
  fragment = ["", "#part{from}", "#"][hop.fragment]
  ["/{from}", "/{hop.to}{query}{fragment}", ["301", "302", "303", "307", "308"][hop.code]]
}

test "a browser gets the same from the written list as from the pasted one" (
  hops: [Hop; 5],
  format: Format,
) {
  pasted = List.filled_by(5, from => line_for(from, hops[from]))
  text = CleanedList(site_with(pasted.map(line => line.join(" ")).join("\n"))).write(format)
  written: List<List<Text>> = match format {
    :plain => csv.rows(text, '\t')
    :csv => csv.rows(text, ',')[1..]
  }

  working = pasted.map(line => line[0]).filter(from => follow_exact_rules(pasted, from) is not none)
  expect written.map(line => line[0]) == working
  for line in written {
    for typed in [line[0], "{line[0]}#bookmark", "{line[0]}?typed"] {
      expect follow_exact_rules([line], typed) == follow_exact_rules(pasted, typed)
    }
  }
}
