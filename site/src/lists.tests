import ./helpers { Spot, cleaned_lines, five_pages, lines_noted, notes_of }
import ./pasting { Pasted, Style, read_as, remark_note }
import ./redirects { Rule, Status }

test "three lists make a site" {
  reading = read_lists(Lists {
    pages: "/a  Tea and cake\n/,Home,200",
    links: "/ /a Footer\n/a /old\n/a /old#again\n/a mailto:ann@example.org",
    redirects: "/old / 302",
  })

  expect reading.notes == [] and reading.site.home == "/"
  expect reading.site.pages.values() == ["Tea and cake", "Home"]
  expect reading.site.links
    == [Link { from: "/", to: "/a", placement: :menu }, Link { from: "/a", to: "/old" }]
  expect reading.site.rules.values() == [Rule { to: "/", status: :found }]
}

test "a placement or a status may be given by another word" {
  reading = read_lists(Lists {
    pages: "/ Home\n/a A",
    links: "/ /a Sidebar\n/a / body",
    redirects: "/x /a temp\n/y /x permanent\n/z /a 303",
  })

  expect reading.notes == []
  expect reading.site.links
    == [Link { from: "/", to: "/a", placement: :menu }, Link { from: "/a", to: "/" }]
  expect cleaned_lines(reading.site) == ["/x /a 302", "/y /a 302", "/z /a 303"]
}

test "whatever is pasted, links start on pages, and no page is forwarded" (lists: Lists) {
  site = read_lists(lists).site
  expect site.links.all(link => site.pages.has(link.from))
  expect site.rules.all((from, _) => not site.pages.has(from))
}

// Home.

test "the first page is home if nothing is at /" {
  expect read_lists(Lists { pages: "/start\n/a" }).site.home == "/start"
  expect read_lists(Lists { pages: "/start\n/a", redirects: "/ /a" }).site.home == "/"
}

test "the first page is still home if it's forwarded" {
  expect read_lists(Lists { pages: "/start\n/a\n/b", redirects: "/start /b" }).site.home == "/start"
}

// Lines that are skipped, or may not be read as they were meant.

test "each line that can't be taken as it is gets a note" {
  expect notes_of(Lists {
    pages: "/\nabout\n/\n/old",
    links: "/\n/nowhere /\n/old /\n/ / banner",
    redirects: "/old /\n/old /other\n/a /b 200\n/#top /a\n/blog/*.html /",
  })
    == [
      "redirects 2: Skipped. An earlier rule already forwards /old.",
      "redirects 3: Skipped. “200” isn't a status such as 301 or 302.",
      "redirects 4: Skipped. A server never sees the part after #.",
      "redirects 5: The * is read as part of the address, and not as a pattern.",
      "pages 2: Skipped. “about” isn't an address such as /about or https://example.org/about.",
      "pages 3: Skipped. / is already listed.",
      "pages 4: Skipped. A redirect forwards /old, so nobody sees this page.",
      "links 1: Skipped. An address is missing.",
      "links 2: Skipped. /nowhere isn't in the list of pages.",
      "links 3: Skipped. A redirect forwards /old, so nobody sees its links.",
      "links 4: “banner” isn't menu or text, so this counts as text.",
    ]
}

test "a first line that only begins like a heading, or a lone arrow, gets a note" {
  expect notes_of(Lists { redirects: "old-shop new-shop\n->" }) == [
    "redirects 1: Skipped. “old-shop” isn't an address such as /about or https://example.org/about.",
    "redirects 2: Skipped. An address is missing.",
  ]
}

test "a skipped line doesn't use up a list's one note, and nor does a note of another kind" {
  lists = Lists {
    pages: "/\n/b",
    redirects: """
      Redirect 200 https://shop.example/a /b
      redirect https://shop.example/a /b
      /c https://example.org/b
      """,
  }

  expect lines_noted(lists, "Apache") == "redirects 2"
  expect lines_noted(lists, "/b was taken for a path on your own site. A whole") == "redirects 2"
  expect lines_noted(lists, "another site") == "redirects 3"
}

// These make good lines and bad ones, but no blank line, comment, heading or mailto: link.
table Scrap | text: Str {
  a         | "/a"
  b         | "/b"
  c         | "/c"
  whole     | "https://example.org/c#top"
  mistyped  | "old-shop"
  numbered  | "page2"
  arrow     | "->"
  quote     | `"/a`
  status    | "302"
  menu      | "menu"
  apache    | "Redirect"
}

table Ending | text: Str {
  unix       | "\n"
  windows    | "\r\n"
  old_mac    | "\r"
}

type Scraps = List<Scrap> where 1 <= it.size <= 5

fn Reading.count_of(self, list: ListName) -> Int {
  match list {
    :pages => @site.pages.size
    :links => @site.links.size
    :redirects => @site.rules.size
  }
}

test "each line adds to the site, or has one note that it was skipped" (
  drawn: [(Scraps, Style); 5],
  list: ListName,
  ending: Ending,
  has_preface: Bool,
) {
  var lines: List<Text> = if has_preface {
    ["# Exported today{ending.text}", ending.text]
  } else {
    []
  }

  var skipped_lines = List<Int>()
  for (scraps, style) in drawn {
    before = read_as(list, lines)
    line = style.line(scraps.map(scrap => Text(scrap.text))).replace("\n", ending.text)
    lines.push(line)
    after = read_as(list, lines)
    is_repeat = read_as(list, [line]).site.links.any(link => before.site.links.has(link))
    if after.count_of(list) == before.count_of(list) and not is_repeat {
      skipped_lines.push(lines.size)
    }

    skips = after.notes.filter(note => note.list == list and note.message.starts_with("Skipped."))
    expect skips.map(note => Int(note.line)) == skipped_lines
  }
}

test "a link to “tel” isn't dropped in silence, and nor is a “menu” after two tabs" {
  expect notes_of(Lists { pages: "/\n/a", links: "/\ttel\n/\t/a\t\tmenu" }) == [
    "links 1: Skipped. “tel” isn't an address such as /about or https://example.org/about.",
    "links 2: “menu” isn't in the third column, so this counts as text.",
  ]
}

type Gap = Int where 1 <= it <= 3

test "a link is read as it was meant or has a note, unless it's a mailto:, tel: or javascript:" (
  placement: Placement,
  gaps: (Gap, Gap),
  style: Style,
) {
  (first, second) = (style.separator.repeat(gaps.0), style.separator.repeat(gaps.1))
  for word in ["mailto", "tel", "JavaScript"] {
    for to in ["{word}:1", "{word}", "{word}.html", "x{word}:1", "/{word}", "/{word}:1"] {
      reading = read_as(:links, ["/a{first}{to}{second}{placement.name}"])
      if to == "{word}:1" and (gaps.0 == 1 or style == :spaces) {
        expect reading.site.links == [] and reading.notes == []
      } else {
        expect (reading.site.links == [Link { from: "/a", to, placement }]) == (reading.notes == [])
      }
    }
  }
}

// Spaces, tabs and commas.

const title_words: List<Text> = [
  "Tea",
  "cake,",
  "/",
  "→",
  "->",
  `12"`,
  `"Hi"`,
  "#1",
  "https://a.example",
  "",
]

fn page_lines(pages: [(Pasted, List<Spot>)], style: Style) -> Text {
  var lines = style.line(["https://example.org/", "Home"])
  for (page, words) in pages {
    title = words.map(word => title_words[word]).join(" ")
    is_unclear = page is :with_comma | :with_space or title.trim().cut(' ').0 is "→" | "->"
    lines.add(style.unless_unclear(is_unclear).line([page.text, title]))
  }

  lines
}

test "pages and their titles are the same however they're split" (
  pages: [(Pasted, List<Spot>); 3],
  style: Style,
) {
  var titles = Map<Address, Text>()
  titles["/"] = "Home"
  for (page, words) in pages {
    title = words.map(word => title_words[word]).filter(word => not word.is_empty()).join(" ")
    if not titles.has(page.address) { titles[page.address] = title }
  }

  expect read_lists(Lists { pages: page_lines(pages, style) }).site.pages == titles
}

test "links are the same however they're split" (
  links: List<(Pasted, Pasted?, Placement?)>,
  style: Style,
) {
  var lines = "", expected = Set<Link>()
  for (from, to, placement) in links {
    cells: List<Text> = [from.text, to?.text else "mailto:ann@example.org", placement?.name else ""]
    lines.add(style.unless_unclear(from == :with_space or to == :with_space).line(cells))
    if to is some(page) {
      expected.add(Link { from: from.address, to: page.address, placement: placement else :text })
    }
  }

  pages = "https://example.org/\n" + Pasted.all.map(page => "{page.address}\tA page\n").join("")
  reading = read_lists(Lists { pages, links: lines })
  expect reading.site.links == expected.keys() and reading.notes == []
}

test "redirects are the same however they're split" (
  rules: List<(Pasted, Pasted, Status?)>,
  style: Style,
  is_apache: Bool,
) {
  var lines = "", expected = Map<Address, Rule>()
  for (from, to, status) in rules {
    ends: List<Text> = [from.text, to.text]
    code: List<Text> = if status is some(given) { ["{given.code}"] } else { [] }
    cells = if is_apache { [Text("Redirect")] + code + ends } else { ends + code }
    lines.add(style.unless_unclear(from == :with_space or to == :with_space).line(cells))
    usual = if is_apache { Status.found } else { :moved_permanently }
    if not expected.has(from.address) {
      expected[from.address] = Rule { to: to.address, status: status else usual }
    }
  }

  pages = "https://example.org/\n/x\n/y\n/a?page=2"
  expect read_lists(Lists { pages, redirects: lines }).site.rules == expected
}

test "a page's address keeps its comma if a link points to it" {
  site = read_lists(Lists { pages: "/ Home\n/a,b Tea\n/c?x=1,2", links: "/ /a,b\n/ /c?x=1,2" }).site
  expect site.pages.map((page, title) => "{page}|{title}") == ["/|Home", "/a,b|Tea", "/c?x=1,2|"]
}

type Mention = link_from | link_to | tracked_link_to | redirect_to

test "a page that the other lists mention is read whole, however the lists are split" (
  page_style: Style,
  other_style: Style,
  mention: Mention,
  is_whole_url: Bool,
  word: Spot,
) {
  title = if word == 0 { "" } else { "Tea {title_words[word]}".trim() }
  for page in ["/c", "/c,d", "/c,d,1.html", "/c?x=1,2", "/@51.5,-0.1/é"] {
    listed = "{if is_whole_url { "https://example.org" } else { "" }}{page}"
    var lists = Lists { pages: "https://example.org/\n{page_style.line([listed, title])}" }
    tracked = if page.has('?') { "{page}#top" } else { "{page}?from=c,d" }
    match mention {
      :link_from => lists.links = other_style.line([page, "/"])
      :link_to => lists.links = other_style.line(["/", page])
      :tracked_link_to => lists.links = other_style.line(["/", tracked])
      :redirect_to => lists.redirects = other_style.line(["/old", page])
    }

    reading = read_lists(lists)
    expect reading.site.pages.get(page.replace("é", "%C3%A9")) == title and reading.notes == []
  }
}

// Remarks after a link or a rule.

test "a spreadsheet's remark isn't taken for a rule's destination" {
  lists = Lists {
    pages: five_pages,
    redirects: """
      /a,/b,301,was /c
      https://example.org/d,https://example.org/b,302,was /c
      /map/@1,2,3z /b
      """,
  }

  expect cleaned_lines(read_lists(lists).site) == ["/a /b", "/d /b 302", "/map/@1,2,3z /b"]
  expect notes_of(lists) == ["redirects 1: {remark_note}", "redirects 2: {remark_note}"]
}

test "a spreadsheet's link may have a slash in its wording" {
  reading = read_lists(Lists { pages: five_pages, links: "/,/shop,menu,Food / Drink" })
  expect reading.site.links == [Link { from: "/", to: "/shop", placement: :menu }]
  expect reading.notes == []
}

const remark_words: List<Text> = [
  "was",
  "/",
  "/c",
  "https://a.example",
  "->",
  "→",
  "tel:1",
  "cake,",
  `"Hi"`,
  "302",
]

test "a link or a rule is the same whatever remark follows it, however it's split" (
  from: Pasted,
  to: Pasted?,
  words: List<Spot>,
  style: Style,
) {
  pages = "https://example.org/\n" + Pasted.all.map(page => "{page.address}\tA page\n").join("")
  clear = style.unless_unclear(from == :with_space or to == :with_space)
  remark = words.map(word => remark_words[word]).join(" ")
  for (list, third) in [(ListName.links, "menu"), (:redirects, "302")] {
    cells: List<Text> = [from.text, to?.text else "mailto:ann@example.org", third]
    var plain = Lists { pages }, remarked = Lists { pages }
    plain.text_of(list) = cells.join("\t")
    remarked.text_of(list) = clear.line(cells + [remark])
    (site, expected) = (read_lists(remarked).site, read_lists(plain).site)
    expect site.links == expected.links
    expect site.rules == expected.rules
  }
}
