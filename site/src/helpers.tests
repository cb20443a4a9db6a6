// Small sites and lists for the rules' tests, and ways to read the answers.
import ./cleaned { CleanedList }
import ./lists { Lists, read_lists }
import ./redirects { Rule, Rules }
import ./retirement { Plan }
import ./website { Link, Website }

// Sites and plans that are built without reading any text.

// Builds a site from lists such as "/ /a /b" for its pages, and "/>/a /a>/b" for links or rules.
pub fn site_of(pages: Str, links: Str, rules: Str = "") -> Website {
  var site = Website {}
  for page in pages.words() { site.pages[page] = "" }
  for (from, to) in pairs(links) { site.links.push(Link { from, to }) }
  for (from, to) in pairs(rules) { site.rules[from] = Rule { to } }
  site
}

fn pairs(list: Str) -> List<(Text, Text)> {
  var found = List<(Text, Text)>()
  for pair in list.words() {
    (from, some(to)) = pair.cut('>') else panic("a pair has a >")
    found.push((from, to))
  }

  found
}

pub fn rules_of(pairs: [(Str, Str)]) -> Rules {
  var rules = Rules()
  for (from, to) in pairs { rules[from] = Rule { to } }
  rules
}

pub fn plan_of(entries: [(Text, Text?)]) -> Plan { Map.of(entries, entry => entry) }

// Lists to paste.

pub const two_pages = "https://example.org/\nhttps://example.org/new"

pub const five_pages = "https://example.org/ Home\n/shop Shop\n/b B\n/c C\n/nz NZ"

pub const shop_pages = "https://example.org/ Home\n/shop Shop\n/shop?id=5 Five\n/b B"

pub const news_pages = """
  https://example.org/ Home
  /about About
  /news News
  /news/a A
  /news/b B
  /news/2019/c C
  """

// Those pages, with redirects and links whose lines are split by commas.
pub fn news_lists(redirects: Str, links: Str = "") -> Lists {
  Lists {
    pages: news_pages,
    links: links.replace(", ", "\n"),
    redirects: redirects.replace(", ", "\n"),
  }
}

pub fn news_site(redirects: Str, links: Str = "") -> Website {
  read_lists(news_lists(redirects, links)).site
}

// Generated sites and lists.

// One of three, such as no query and two others.
pub type Choice = Int where 0 <= it <= 2

// With so few addresses, generated links and rules often meet. The first six are pages.
pub type Spot = Int where 0 <= it <= 9

pub fn address_of(spot: Int) -> Text {
  if spot == 0 { "/" } else { "/{spot}" }
}

pub fn generated_site(links: [(Spot, Spot)], rules: [(Spot, Spot)]) -> Website {
  site_of(
    "/ /1 /2 /3 /4 /5",
    links.map(((from, to)) => "{address_of(from % 6)}>{address_of(to)}").join(" "),
    rules.map(((from, to)) => "{address_of(6 + from % 4)}>{address_of(to)}").join(" "),
  )
}

// The first six are ways to write the site https://example.org.
pub table Host | origin: Str                | is_own: Bool {
  unsaid       | ""                         | true
  usual        | "https://example.org"      | true
  http         | "http://example.org"       | true
  www          | "https://www.example.org"  | true
  http_www     | "http://www.example.org"   | true
  with_port    | "https://example.org:443"  | true
  shop         | "https://shop.example.org" | false
}

pub table Tail | text: Str {
  a            | "/a"
  a_with_query | "/a?x=1"
  b            | "/b"
  b_with_query | "/b?x=1"
  doubled      | "//a"
}

// An address as someone might paste it. There are few, so that generated lines often meet.
pub data Spelling { host: Host, tail: Tail }

pub fn Spelling.text(self) -> Text {
  // Without a host before it, a doubled slash would begin one.
  host = if @host == :unsaid and @tail == :doubled { Host.usual } else { @host }
  "{host.origin}{@tail.text}"
}

pub fn Tail.on_site(self) -> Text { Spelling { host: :unsaid, tail: self }.text() }

// The first three pages settle which site the lists are on.
pub fn pasted_pages(pages: [Spelling; 3]) -> Text {
  "https://example.org/\nhttps://example.org/c\nhttps://example.org/d\n"
    + pages.map(page => page.text()).join("\n")
}

pub fn pasted_rules(rules: [(Spelling, Spelling)]) -> Text {
  rules.map(((from, to)) => "{from.text()} {to.text()}\n").join("")
}

// The answers, as text.

pub fn notes_of(lists: Lists) -> List<Text> {
  read_lists(lists).notes.map(note => "{note.list.name} {note.line}: {note.message}")
}

pub fn lines_noted(lists: Lists, words: Str) -> Text {
  notes = read_lists(lists).notes.filter(note => note.message.contains(words))
  notes.map(note => "{note.list.name} {note.line}").join(", ")
}

// The cleaned list, with spaces for its tabs and without the status 301.
pub fn cleaned_lines(site: Website, is_sorted: Bool = false) -> List<Text> {
  text = CleanedList(site).write(:plain, is_sorted)
  text.lines().map(line => line.trim_suffix("\t301").replace("\t", " "))
}

// A flagged rule's query may have picked a looping rule, which isn't there the second time.
pub fn expect_to_clean_to_itself(before: Website, after: Website) {
  (first, second) = (cleaned_lines(before), cleaned_lines(after))
  flagged = CleanedList(before).flags
  expect second.size == first.size
  for at, line in first {
    may_change = flagged.has(line.cut(' ').0) and first.size < before.rules.size
    expect second[at] == line or may_change
  }
}
