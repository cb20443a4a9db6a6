import ./helpers {
  Host, Spelling, Spot, Tail, cleaned_lines, five_pages, lines_noted, notes_of, pasted_pages,
  pasted_rules, plan_of,
}
import ./redirects { Rule, Status }
import ./retirement { retire }
import ./survey { Survey }

test "three lists make a site" {
  reading = read_lists(Lists {
    pages: "/a  Tea and cake\n/,Home,200",
    links: "/ /a Footer\n/a /old\n/a /old#again\n/a mailto:ann@example.org",
    redirects: "/old / 302",
  })

  expect reading.notes == [] and reading.site.home == "/"
  expect reading.site.pages.values() == ["Tea and cake", "Home"]
  expect reading.site.links
    == [Link { from: "/", to: "/a", placement: :menu }, Link { from: "/a", to: "/old" }]
  expect reading.site.rules.values() == [Rule { to: "/", status: :found }]
}

test "the first page is home if nothing is at /" {
  expect read_lists(Lists { pages: "/start\n/a" }).site.home == "/start"
  expect read_lists(Lists { pages: "/start\n/a", redirects: "/ /a" }).site.home == "/"
}

test "the first page is still home if it's forwarded" {
  expect read_lists(Lists { pages: "/start\n/a\n/b", redirects: "/start /b" }).site.home == "/start"
}

test "a whole URL for the first page says which site the paths are on" {
  site = read_lists(Lists {
    pages: "https://example.org/\n/a\n/b",
    redirects: "/old https://example.org/a",
  }).site

  expect site.pages.keys() == ["/", "/a", "/b"] and site.landing("/old") == :page("/a")
}

test "a skipped line isn't the first page" {
  expect read_lists(Lists { pages: "Our site\nhttps://example.org/\n/a\n/b" }).site.pages.keys()
    == ["/", "/a", "/b"]
}

test "a rule's conditions aren't dropped in silence" {
  expect notes_of(Lists { redirects: "/a /b 302 Country=nz" }) == ["redirects 1: {condition_note}"]
}

test "conditions get their note after an empty cell, or in Apache's order" {
  redirects = each("/a,/b,302,,Country=nz", "Redirect 302 /a /b Country=nz")
  expect notes_of(Lists { redirects }) == ["redirects 1: {condition_note}"]
}

test "a first line that only begins like a heading, or a lone arrow, gets a note" {
  expect notes_of(Lists { redirects: "old-shop new-shop\n->" }) == [
    "redirects 1: Skipped. “old-shop” isn't an address such as /about or https://example.org/about.",
    "redirects 2: Skipped. An address is missing.",
  ]
}

test "whole URLs and paths can be mixed" {
  site = read_lists(Lists {
    pages: "https://shop.example.org/\nhttps://example.org/\nhttps://example.org/a",
    links: "/ http://www.example.org/a?utm=1\n/ https://other.example/a\n/ http://example.org/b",
    redirects: "http://example.org/b https://example.org/a",
  }).site

  expect site.pages.keys() == ["https://shop.example.org/", "/", "/a"]
  expect site.links.map(link => link.to)
    == ["/a", "https://other.example/a", "http://example.org/b"]
  expect site.landing("http://example.org/b") == :page("/a")
}

test "a query only makes another page if it's listed as one" {
  site = read_lists(Lists {
    pages: "/news\n/news?page=2",
    redirects: "/a /news?page=2\n/b /news?from=b",
  }).site

  expect site.landing("/a") == :page("/news?page=2") and site.landing("/b") == :page("/news")
}

test "a query doesn't hide the next hop of a chain or a loop" {
  site = read_lists(Lists { pages: "/c", redirects: "/a /b?x=1\n/b /c\n/y /z?x=1\n/z /y" }).site
  expect site.landing("/a") == :page("/c") and site.landing("/y") == :looping
}

test "Apache's rules are read too" {
  rules = read_lists(Lists {
    redirects: "Redirect 308 /a /b\nRedirect /c /d\nredirect permanent /e /f",
  }).site.rules

  expect rules.map((from, rule) => "{from} {rule.to} {rule.status.code}")
    == ["/a /b 308", "/c /d 302", "/e /f 301"]
}

test "each line that can't be taken as it is gets a note" {
  expect notes_of(Lists {
    pages: "/\nabout\n/\n/old",
    links: "/\n/nowhere /\n/old /\n/ / banner",
    redirects: "/old /\n/old /other\n/a /b 200\n/#top /a\n/blog/*.html /",
  })
    == [
      "redirects 2: Skipped. An earlier rule already forwards /old.",
      "redirects 3: Skipped. “200” isn't a status such as 301 or 302.",
      "redirects 4: Skipped. A server never sees the part after #.",
      "redirects 5: The * is read as part of the address, and not as a pattern.",
      "pages 2: Skipped. “about” isn't an address such as /about or https://example.org/about.",
      "pages 3: Skipped. / is already listed.",
      "pages 4: Skipped. A redirect forwards /old, so nobody sees this page.",
      "links 1: Skipped. An address is missing.",
      "links 2: Skipped. /nowhere isn't in the list of pages.",
      "links 3: Skipped. A redirect forwards /old, so nobody sees its links.",
      "links 4: “banner” isn't menu or text, so this counts as text.",
    ]
}

test "whatever is pasted, links start on pages, and no page is forwarded" (lists: Lists) {
  site = read_lists(lists).site
  expect site.links.all(link => site.pages.has(link.from))
  expect site.rules.all((from, _) => not site.pages.has(from))
}

test "an address leads to the same place from a link and from a redirect" (
  pages: [Spelling; 3],
  rules: List<(Spelling, Spelling)>,
  to: Spelling,
) {
  site = read_lists(Lists {
    pages: pasted_pages(pages),
    links: "/ {to.text()}",
    redirects: "/old {to.text()}\n{pasted_rules(rules)}",
  }).site

  expect site.landing("/old") == site.landing(site.links[0].to)
}

test "how the hops spell the site's name doesn't change where they end, or whether they loop" (
  hops: List<(Tail, Spelling)>,
) {
  var spelled = "", plain = ""
  for (from, to) in hops {
    spelled.add("{from.on_site()} {to.text()}\n")
    plain.add("{from.on_site()} {if to.host.is_own { to.tail.on_site() } else { to.text() }}\n")
  }

  pages = "https://example.org/\n/b"
  site = read_lists(Lists { pages, redirects: spelled }).site
  plain_site = read_lists(Lists { pages, redirects: plain }).site
  for from in Tail.all {
    expect site.landing(from.on_site()) == plain_site.landing(from.on_site())
  }
}

test "a doubled slash doesn't put an address on another site" {
  site = read_lists(Lists {
    pages: "https://example.org/",
    redirects: "https://example.org//a http://example.org//a\n/old http://example.org//gone",
  }).site

  expect site.landing("https://example.org//a") == :looping
  expect site.landing("/old") == :missing("https://example.org//gone")
}

test "just another host is another site, even once pages are retired" (
  pages: [Spelling; 3],
  unlisted: Spelling,
) {
  targets = [pages[0], pages[1], pages[2], unlisted]
  for to in targets {
    site = read_lists(Lists { pages: pasted_pages(pages), links: "/ {to.text()}" }).site
    plan = plan_of(site.pages.map((page, _) => (page, none)))
    expect (retire(site, plan).landing(site.links[0].to) is :off_site(_)) == not to.host.is_own
  }
}

test "among bare paths, the note is on the first line that naming the site would bring home" (
  pages: List<Tail>,
  old_address: Tail,
  destinations: List<Spelling>,
) {
  lists = Lists {
    pages: "/\n/c\n" + pages.map(page => page.on_site()).join("\n"),
    redirects: "{old_address.on_site()} /",
  }

  var links = "", redirects = "", lines = List<Int>()
  for index, to in destinations {
    link = "/ {to.text()}\n"
    links.add(link)
    redirects.add("/{index} {to.text()}\n")
    unnamed = read_lists(Lists { ..lists, links: link })
    named = read_lists(Lists { ..lists, links: link, pages: "{to.host.origin}{lists.pages}" })
    if named.site.names().knows(named.site.links[0].to)
        and not unnamed.site.names().knows(unnamed.site.links[0].to) {
      lines.push(index + 1)
    }
  }

  expect doubted_lines(Lists { ..lists, links, redirects: redirects + lists.redirects })
    == if lines.first() is some(line) { "redirects {line}, links {line}" } else { "" }
}

fn doubted_lines(lists: Lists) -> Text { lines_noted(lists, "another site") }

test "a whole URL gets no note if it's a front page, unlisted, listed whole, or on a skipped line" {
  pages = "/\n/a\n/b\nhttps://example.org/b"
  expect doubted_lines(Lists { pages, links: "/ https://example.org/a" }) == "links 1"
  links = each(
    "/ https://example.org/?x=1",
    "/ https://example.org/c",
    "/ https://example.org/b",
    "/nowhere https://example.org/a",
  )
  expect doubted_lines(Lists { pages, links }) == ""
}

test "a whole URL gets a note for / if that's an old address" {
  expect doubted_lines(Lists { pages: "/a", links: "/a https://example.org", redirects: "/ /a" })
    == "links 1"
}

// A spreadsheet pads its short rows, and some programs quote every cell.
table Style     | separator: Str | padding: Str {
  spaces        | " "            | ""
  tabs          | "\t"           | ""
  padded_tabs   | "\t"           | "\t\t"
  commas        | ","            | ""
  padded_commas | ","            | ",,"
  quoted        | ","            | ""
}

fn Style.line(self, cells: [Text]) -> Text {
  written = cells.map(cell => {
    has_to_be = cell.has(',') or cell.has('"') or (cell.starts_with("/") and cell.has(' '))
    if self == :quoted or (@separator == "," and has_to_be) {
      `"` + cell.replace(`"`, `""`) + `"`
    } else {
      cell
    }
  })

  "{written.join(@separator)}{@padding}\n"
}

// README.md asks for quotes where spaces would give a line two meanings.
fn Style.unless_unclear(self, is_unclear: Bool) -> Style {
  if self == :spaces and is_unclear { :quoted } else { self }
}

table Pasted | text: Str               | address: Str {
  plain      | "/a"                    | "/a"
  whole      | "https://example.org/b" | "/b"
  accented   | "/café"                 | "/caf%C3%A9"
  with_query | "/a?page=2"             | "/a?page=2"
  with_comma | "/c,d"                  | "/c,d"
  with_space | "/e f.pdf"              | "/e%20f.pdf"
}

const title_words: List<Text> = [
  "Tea",
  "cake,",
  "/",
  "→",
  "->",
  `12"`,
  `"Hi"`,
  "#1",
  "https://a.example",
  "",
]

fn page_lines(pages: [(Pasted, List<Spot>)], style: Style) -> Text {
  var lines = style.line(["https://example.org/", "Home"])
  for (page, words) in pages {
    title = words.map(word => title_words[word]).join(" ")
    is_unclear = page is :with_comma | :with_space or title.trim().cut(' ').0 is "→" | "->"
    lines.add(style.unless_unclear(is_unclear).line([page.text, title]))
  }

  lines
}

test "pages and their titles are the same however they're split" (
  pages: [(Pasted, List<Spot>); 3],
  style: Style,
) {
  var titles = Map<Address, Text>()
  titles["/"] = "Home"
  for (page, words) in pages {
    title = words.map(word => title_words[word]).filter(word => not word.is_empty()).join(" ")
    if not titles.has(page.address) { titles[page.address] = title }
  }

  expect read_lists(Lists { pages: page_lines(pages, style) }).site.pages == titles
}

test "links are the same however they're split" (
  links: List<(Pasted, Pasted?, Placement?)>,
  style: Style,
) {
  var lines = "", expected = Set<Link>()
  for (from, to, placement) in links {
    cells: List<Text> = [from.text, to?.text else "mailto:ann@example.org", placement?.name else ""]
    lines.add(style.unless_unclear(from == :with_space or to == :with_space).line(cells))
    if to is some(page) {
      expected.add(Link { from: from.address, to: page.address, placement: placement else :text })
    }
  }

  pages = "https://example.org/\n" + Pasted.all.map(page => "{page.address}\tA page\n").join("")
  reading = read_lists(Lists { pages, links: lines })
  expect reading.site.links == expected.keys() and reading.notes == []
}

test "redirects are the same however they're split" (
  rules: List<(Pasted, Pasted, Status?)>,
  style: Style,
  is_apache: Bool,
) {
  var lines = "", expected = Map<Address, Rule>()
  for (from, to, status) in rules {
    ends: List<Text> = [from.text, to.text]
    code: List<Text> = if status is some(given) { ["{given.code}"] } else { [] }
    cells = if is_apache { [Text("Redirect")] + code + ends } else { ends + code }
    lines.add(style.unless_unclear(from == :with_space or to == :with_space).line(cells))
    usual = if is_apache { Status.found } else { :moved_permanently }
    if not expected.has(from.address) {
      expected[from.address] = Rule { to: to.address, status: status else usual }
    }
  }

  pages = "https://example.org/\n/x\n/y\n/a?page=2"
  expect read_lists(Lists { pages, redirects: lines }).site.rules == expected
}

// These make good lines and bad ones, but no blank line, comment, heading or mailto: link.
table Scrap | text: Str {
  a         | "/a"
  b         | "/b"
  c         | "/c"
  whole     | "https://example.org/c#top"
  mistyped  | "old-shop"
  numbered  | "page2"
  arrow     | "->"
  quote     | `"/a`
  status    | "302"
  menu      | "menu"
  apache    | "Redirect"
}

table Ending | text: Str {
  unix       | "\n"
  windows    | "\r\n"
  old_mac    | "\r"
}

type Scraps = List<Scrap> where 1 <= it.size <= 5

fn read_as(list: ListName, lines: [Text]) -> Reading {
  var lists = Lists { pages: "https://example.org/a\n/b" }
  lists.text_of(list) = lines.join("")
  read_lists(lists)
}

fn Reading.count_of(self, list: ListName) -> Int {
  match list {
    :pages => @site.pages.size
    :links => @site.links.size
    :redirects => @site.rules.size
  }
}

test "each line adds to the site, or has one note that it was skipped" (
  drawn: [(Scraps, Style); 5],
  list: ListName,
  ending: Ending,
  has_preface: Bool,
) {
  var lines: List<Text> = if has_preface {
    ["# Exported today{ending.text}", ending.text]
  } else {
    []
  }

  var skipped_lines = List<Int>()
  for (scraps, style) in drawn {
    before = read_as(list, lines)
    line = style.line(scraps.map(scrap => Text(scrap.text))).replace("\n", ending.text)
    lines.push(line)
    after = read_as(list, lines)
    is_repeat = read_as(list, [line]).site.links.any(link => before.site.links.has(link))
    if after.count_of(list) == before.count_of(list) and not is_repeat {
      skipped_lines.push(lines.size)
    }

    skips = after.notes.filter(note => note.list == list and note.message.starts_with("Skipped."))
    expect skips.map(note => Int(note.line)) == skipped_lines
  }
}

test "a rule has a note just when a remark follows its status, and another if it's Apache's" (
  more: List<Bool>,
  style: Style,
  is_apache: Bool,
) {
  rule: List<Text> = if is_apache { ["Redirect", "302", "/c", "/a"] } else { ["/c", "/a", "302"] }
  cells = rule + more.map(is_filled => Text(if is_filled { "moved" } else { "" }))
  reading = read_as(:redirects, [style.line(cells)])
  expect reading.site.rules.get("/c") == Rule { to: "/a", status: :found }
  expect reading.notes.count(note => note.message == remark_note) == Int(more.has(true))
  expect reading.notes.size == Int(more.has(true)) + Int(is_apache)
}

test "the usual port, a dot segment or a needless escape doesn't hide a loop or a page" {
  to = each("https://example.org:443/~ann", "http://example.org:80/~ann", "/a/../~ann", "/%7Eann")
  looped = read_lists(Lists { pages: "https://example.org/", redirects: "/~ann {to}" }).site
  expect looped.landing("/~ann") == :looping
  linked = read_lists(Lists { pages: "https://example.org/\n/~ann", links: "/ {to}" }).site
  expect linked.landing(linked.links[0].to) == :page("/~ann")
}

table Neighbor | origin: Str {
  blog         | "https://blog.example.org"
  files        | "https://cdn.example"
  lookalike    | "https://ample.org"
}

test "however many pages other hosts have, they leave the site's own as they were" (
  others: List<(Neighbor, Spot)>,
  is_named_by_page: Bool,
  is_named_by_link: Bool,
) {
  whole = "https://example.org/"
  var lists = Lists {
    pages: "{if is_named_by_page { whole } else { "/" }}\n/1\n",
    links: "{if is_named_by_link { whole } else { "/" }} /1\n",
  }

  var pages = Set<Address>()
  for (host, spot) in others {
    page = host.origin + helpers.address_of(spot)
    pages.add(page)
    lists.pages.add("{page}\n")
    lists.links.add("{page} {page}\n")
  }

  site = read_lists(lists).site
  expect site.origin
    == if is_named_by_page or is_named_by_link { "https://example.org" } else { "" }
  expect site.home == "/" and site.pages.keys() == [Text("/"), "/1"] + pages.keys()
}

test "a path above a list of whole URLs gets a note, until the site is named" {
  rest = "https://example.org/a\nhttps://example.org/b"
  expect doubted_lines(Lists { pages: "/\n{rest}" }) == "pages 1"
  expect doubted_lines(Lists { pages: "https://example.org/\n{rest}" }) == ""
}

test "the site has http or www if most of its own pages do" {
  own = "http://example.org/\nhttps://www.example.org/\nhttps://www.example.org/a\n"
  files = List.filled_by(3, n => "https://cdn.example/{n}.pdf\n").join("")
  expect read_lists(Lists { pages: own + files }).site.origin == "https://www.example.org"
}

test "a page's address keeps its comma if a link points to it" {
  site = read_lists(Lists { pages: "/ Home\n/a,b Tea\n/c?x=1,2", links: "/ /a,b\n/ /c?x=1,2" }).site
  expect site.pages.map((page, title) => "{page}|{title}") == ["/|Home", "/a,b|Tea", "/c?x=1,2|"]
}

type Mention = link_from | link_to | tracked_link_to | redirect_to

test "a page that the other lists mention is read whole, however the lists are split" (
  page_style: Style,
  other_style: Style,
  mention: Mention,
  is_whole_url: Bool,
  word: Spot,
) {
  title = if word == 0 { "" } else { "Tea {title_words[word]}".trim() }
  for page in ["/c", "/c,d", "/c,d,1.html", "/c?x=1,2", "/@51.5,-0.1/é"] {
    listed = "{if is_whole_url { "https://example.org" } else { "" }}{page}"
    var lists = Lists { pages: "https://example.org/\n{page_style.line([listed, title])}" }
    tracked = if page.has('?') { "{page}#top" } else { "{page}?from=c,d" }
    match mention {
      :link_from => lists.links = other_style.line([page, "/"])
      :link_to => lists.links = other_style.line(["/", page])
      :tracked_link_to => lists.links = other_style.line(["/", tracked])
      :redirect_to => lists.redirects = other_style.line(["/old", page])
    }

    reading = read_lists(lists)
    expect reading.site.pages.get(page.replace("é", "%C3%A9")) == title and reading.notes == []
  }
}

test "a link to “tel” isn't dropped in silence, and nor is a “menu” after two tabs" {
  expect notes_of(Lists { pages: "/\n/a", links: "/\ttel\n/\t/a\t\tmenu" }) == [
    "links 1: Skipped. “tel” isn't an address such as /about or https://example.org/about.",
    "links 2: “menu” isn't in the third column, so this counts as text.",
  ]
}

type Gap = Int where 1 <= it <= 3

test "a link is read as it was meant or has a note, unless it's a mailto:, tel: or javascript:" (
  placement: Placement,
  gaps: (Gap, Gap),
  style: Style,
) {
  (first, second) = (style.separator.repeat(gaps.0), style.separator.repeat(gaps.1))
  for word in ["mailto", "tel", "JavaScript"] {
    for to in ["{word}:1", "{word}", "{word}.html", "x{word}:1", "/{word}", "/{word}:1"] {
      reading = read_as(:links, ["/a{first}{to}{second}{placement.name}"])
      if to == "{word}:1" and (gaps.0 == 1 or style == :spaces) {
        expect reading.site.links == [] and reading.notes == []
      } else {
        expect (reading.site.links == [Link { from: "/a", to, placement }]) == (reading.notes == [])
      }
    }
  }
}

const condition_note = "Skipped. This rule has a condition, so it's only for some visitors. "
  + "It isn't in the cleaned list, and has to be put back on the server by hand."

const remark_note = "What follows the status is ignored, and isn't in the cleaned list."

test "a rule with a condition is skipped, and a later rule for its address applies" {
  lists = Lists {
    pages: five_pages,
    links: "/ /a",
    redirects: "/ /nz 302 Language=mi\n/a /nz 302 Country=au,nz\n/a /b 302\n/d /b 301 moved in 2019",
  }

  survey = Survey(read_lists(lists).site)
  expect cleaned_lines(survey.site) == ["/a /b 302", "/d /b"]
  expect survey.clicks("/") == 0 and survey.clicks("/b") == 1 and survey.clicks("/nz") is none
  expect notes_of(lists) == [
    "redirects 1: {condition_note}",
    "redirects 2: {condition_note}",
    "redirects 4: {remark_note}",
  ]
}

// What may follow a rule's status.
table Extra | text: Str        | is_condition: Bool {
  country   | "Country=nz"     | true
  several   | "language=mi,en" | true
  no_value  | "X="             | true
  accented  | "Région=sud"     | true
  blank     | ""               | false
  word      | "moved"          | false
  no_name   | "=nz"            | false
  sum       | "a+1=2"          | false
  address   | "/a?x=1"         | false
}

test "a rule with a condition changes nothing about the site, and always has a note" (
  rules: List<(Pasted, Pasted, [Extra; 2], Bool)>,
  style: Style,
) {
  var all = "", for_everyone = "", lines = List<Int>()
  for index, (from, to, extras, is_apache) in rules {
    ends: List<Text> = [from.text, to.text]
    rule = if is_apache { [Text("Redirect"), "302"] + ends } else { ends + [Text("302")] }
    cells = rule + extras.map(extra => Text(extra.text))
    line = style.unless_unclear(from == :with_space or to == :with_space).line(cells)
    all.add(line)
    if extras.any(extra => extra.is_condition) {
      lines.push(index + 1)
    } else {
      for_everyone.add(line)
    }
  }

  // The last page is /c, unless a redirect mentions /c,d.
  lists = Lists { pages: "https://example.org/\n/a\n/b\n/c,d Tea", links: "/ /a\n/a /b\n/b /c" }
  reading = read_lists(Lists { ..lists, redirects: all })
  expected = read_lists(Lists { ..lists, redirects: for_everyone }).site
  expect reading.site.pages == expected.pages
  expect reading.site == expected and cleaned_lines(reading.site) == cleaned_lines(expected)
  noted = reading.notes.filter(note => note.message == condition_note)
  expect noted.map(note => Int(note.line)) == lines
}

test "a spreadsheet's remark isn't taken for a rule's destination" {
  lists = Lists {
    pages: five_pages,
    redirects: """
      /a,/b,301,was /c
      https://example.org/d,https://example.org/b,302,was /c
      /map/@1,2,3z /b
      """,
  }

  expect cleaned_lines(read_lists(lists).site) == ["/a /b", "/d /b 302", "/map/@1,2,3z /b"]
  expect notes_of(lists) == ["redirects 1: {remark_note}", "redirects 2: {remark_note}"]
}

test "a spreadsheet's link may have a slash in its wording" {
  reading = read_lists(Lists { pages: five_pages, links: "/,/shop,menu,Food / Drink" })
  expect reading.site.links == [Link { from: "/", to: "/shop", placement: :menu }]
  expect reading.notes == []
}

const remark_words: List<Text> = [
  "was",
  "/",
  "/c",
  "https://a.example",
  "->",
  "→",
  "tel:1",
  "cake,",
  `"Hi"`,
  "302",
]

test "a link or a rule is the same whatever remark follows it, however it's split" (
  from: Pasted,
  to: Pasted?,
  words: List<Spot>,
  style: Style,
) {
  pages = "https://example.org/\n" + Pasted.all.map(page => "{page.address}\tA page\n").join("")
  clear = style.unless_unclear(from == :with_space or to == :with_space)
  remark = words.map(word => remark_words[word]).join(" ")
  for (list, third) in [(ListName.links, "menu"), (:redirects, "302")] {
    cells: List<Text> = [from.text, to?.text else "mailto:ann@example.org", third]
    var plain = Lists { pages }, remarked = Lists { pages }
    plain.text_of(list) = cells.join("\t")
    remarked.text_of(list) = clear.line(cells + [remark])
    (site, expected) = (read_lists(remarked).site, read_lists(plain).site)
    expect site.links == expected.links
    expect site.rules == expected.rules
  }
}

test "the first of Apache's rules gets a note, and so does the first path from another host" {
  lists = Lists {
    pages: five_pages,
    redirects: """
      Redirect 301 /old /b
      Redirect 301 /older /c
      http://www.example.org/x /b
      https://shop.example.org/a /b
      """,
  }

  expect notes_of(lists) == [
    "redirects 1: Apache's Redirect also forwards everything under /old. This page and the cleaned list don't, since they take each Redirect for one address.",
    "redirects 4: /b was taken for a path on your own site, example.org. A whole URL, such as https://shop.example.org/b, would stay on the other host.",
  ]
  expect cleaned_lines(read_lists(lists).site) == [
    "/old /b",
    "/older /c",
    "http://www.example.org/x https://example.org/b",
    "https://shop.example.org/a https://example.org/b",
  ]
}

test "a skipped line doesn't use up a list's one note, and nor does a note of another kind" {
  lists = Lists {
    pages: "/\n/b",
    redirects: """
      Redirect 200 https://shop.example/a /b
      redirect https://shop.example/a /b
      /c https://example.org/b
      """,
  }

  expect lines_noted(lists, "Apache") == "redirects 2"
  expect lines_noted(lists, "/b was taken for a path on your own site. A whole") == "redirects 2"
  expect doubted_lines(lists) == "redirects 3"
}

test "each list has a note on just its first line from another host to a path" (
  lines: List<(Host, Host)>,
) {
  var lists = Lists { pages: "https://example.org/\n" }, expected = ""
  for index, (from, to) in lines {
    lists.pages.add("https://example.org/own{index}\n{from.origin}/{index}\n")
    lists.links.add("{from.origin}/{index} {to.origin}/b\n")
    lists.redirects.add("{from.origin}/old{index} {to.origin}/b\n")
    if expected.is_empty() and not from.is_own and to == :unsaid {
      expected = "redirects {index + 1}, links {index + 1}"
    }
  }

  expect lines_noted(lists, "") == expected
}

test "a first page that names the wrong site gets a note, until it's moved" {
  (file, own) = ("https://cdn.example/1.pdf", "https://example.org/\nhttps://example.org/a")
  expect notes_of(Lists { pages: "{file}\n{own}" }) == [
    "pages 1: cdn.example was taken for your site, but most of the pages are on example.org. If that's wrong, put one of your own pages first, as a whole URL.",
  ]
  expect read_lists(Lists { pages: "{file}\n{own}" }).site.origin == "https://cdn.example"
  expect notes_of(Lists { pages: "{own}\n{file}" }) == []
  expect lines_noted(Lists { pages: "# All\nOur site\n{file}\n{own}" }, "for your site")
    == "pages 3"
}

test "that note comes just when more than half of the pages are on one other host" (
  own: List<Host>,
  others: List<(Neighbor, Bool)>,
) {
  var pages = "https://example.org/\n"
  for index, host in own { pages.add("{host.origin}/{index}\n") }
  for index, (host, has_www) in others {
    origin = host.origin.replace("https://", if has_www { "http://www." } else { "https://" })
    pages.add("{origin}/{index}\n{origin}/{index}#again\n")
  }

  counts = Neighbor.all.map(host => others.count(other => other.0 == host))
    + [own.count(host => not host.is_own)]
  is_outnumbered = counts.any(count => count > 1 + own.size + others.size - count)
  expect lines_noted(Lists { pages }, "taken for") == if is_outnumbered { "pages 1" } else { "" }
}

test "a rule's notes come in order, and the one on its remark hides the one on its *" {
  lists = Lists {
    pages: "https://example.org/ Home\n/about About",
    redirects: "Redirect 301 https://shop.example.org/a /about moved\n/b* /about 301 moved",
  }

  expect notes_of(lists) == [
    "redirects 1: /about was taken for a path on your own site, example.org. A whole URL, such as https://shop.example.org/about, would stay on the other host.",
    "redirects 1: Apache's Redirect also forwards everything under https://shop.example.org/a. This page and the cleaned list don't, since they take each Redirect for one address.",
    "redirects 1: {remark_note}",
    "redirects 2: {remark_note}",
  ]
  expect cleaned_lines(read_lists(lists).site)
    == ["https://shop.example.org/a https://example.org/about", "/b* /about"]
}

test "a placement or a status may be given by another word" {
  reading = read_lists(Lists {
    pages: "/ Home\n/a A",
    links: "/ /a Sidebar\n/a / body",
    redirects: "/x /a temp\n/y /x permanent\n/z /a 303",
  })

  expect reading.notes == []
  expect reading.site.links
    == [Link { from: "/", to: "/a", placement: :menu }, Link { from: "/a", to: "/" }]
  expect cleaned_lines(reading.site) == ["/x /a 302", "/y /a 302", "/z /a 303"]
}
