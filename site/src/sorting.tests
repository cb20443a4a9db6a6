import ./drawn_patterns { DrawnAddress, lines_of, sample_addresses, site_from }
import ./helpers { cleaned_lines, news_site }
import ./servers { first_match, forgive_host }

fn in_order(addresses: [Text]) -> List<Text> {
  a_to_z(addresses.map(from => [from, "/about", "301"])).map(row => row[0])
}

fn sort_news(redirects: Str) -> Text {
  cleaned_lines(news_site(redirects), is_sorted: true).join(", ")
}

// The order.

test "addresses come out in this order, whichever way round they went in" {
  listed = each(
    "/apply /page2 /page10 /Team /team",
    "/jobs /zoo http://zoo.example/a https://archive.example/b https://old.example/a",
    "https://a2.example/B https://a10.example/a https://a10.example/B",
    "/ /a /B /c /Team/a /team/b /Team/c",
    "/TEam /TeAM /Team /tEAM",
    "/p /p0 /p00 /p1 /P2 /p02 /p2 /p2a /p02b /p003 /p10 /p100 /pa",
    "/a2B /a02b",
    "/v1.9 /v1.10 /v2.1",
    "/9 /99999999999999999999998 /99999999999999999999999 /100000000000000000000000",
    "/a?p=2 /a?p=10 /a /a/ /a/z /a%20b /a* /a-b /a.b /a_b /a~ /a1 /ab",
    "/blog /blog/ /blog/*?a=1 /blog/*/* /blog/~z /blog/2019/c /blog/2019/* /blog/z /blog/* /blogs /*",
    "/blog/z /Blog/* /blog/*",
    "/s?q=/* /s?q=/a",
    "",
  )
  expected: List<Text> = listed.words().list().map(word => Text(word))
  expect in_order(expected) == expected and in_order(expected.reversed()) == expected
}

test "capitals and numbers sort the same way, whichever order they were pasted in" {
  pasted = ["/page10", "/team", "/page2", "/Team", "/apply"].map(from => "{from} /about")
  for rules in [pasted, pasted.reversed()] {
    expect sort_news(rules.join(", "))
      == "/apply /about, /page2 /about, /page10 /about, /Team /about, /team /about"
  }
}

test "paths are sorted before other hosts, even if they were pasted as whole URLs" {
  expect sort_news(
    "https://old.example/a /about, /zoo /about, https://archive.example/b /news, "
      + "https://example.org/jobs /news"
  )
    == "/jobs /news, /zoo /about, https://archive.example/b https://example.org/news, "
      + "https://old.example/a https://example.org/about"
}

// There are few of these, so that generated addresses often tie or begin alike.
const parts: List<Text> = ["a", "A", "b", "B", "0", "1", "9", "/", "?", "-", "~", "*", "/*"]

type Part = Int where 0 <= it <= 12
type Parts = List<Part> where it.size <= 6
data Drawn { is_whole: Bool, parts: Parts }

fn Drawn.text(self) -> Text {
  (if @is_whole { "https://old.example/" } else { "/" }) + @parts.map(at => parts[at]).join("")
}

// README.md's order, as a weight for each character or number. It shares no code with the page.
fn model_key(address: Str) -> List<Int> {
  var found = List<Int>(), at = 0
  while at < address.size {
    after = address.bytes.skip(at, ascii_set("0123456789"))
    byte = address[at]
    found.push(match byte {
      '?' => 0
      '/' => 2
      '*' if at == address.size - 1 and address[at - 1] == '/' and not address.has('?') => 1 << 40
      '0'..='9' => 1000 + (address[at..after].to_int() else panic("they're digits"))
      'a'..='z' | 'A'..='Z' => (1 << 30) + Int(byte)
      else => Int(byte)
    })

    at = max(after, at + 1)
  }

  found + [1]
}

test "the order is the one that README.md gives" (drawn: List<Drawn>) {
  addresses = drawn.map(address => address.text())
  expect in_order(addresses) == addresses.sorted_by(
    from => (from.starts_with("http"), model_key(from.lower_ascii()), model_key(from), from)
  )
}

// Sorting hides no rule.

test "a pattern is sorted after its exceptions, so they still apply" {
  sorted = sort_news("/blog/team /about, /blog/2019/* /news, /blog/* /news/*, /a /about")
  expect sorted == "/a /about, /blog/2019/* /news, /blog/team /about, /blog/* /news/*"
  expect news_site(sorted).landing("/blog/team") == :page("/about")
  expect news_site(sorted).landing("/blog/2019/a") == :page("/news")
}

test "a server takes each address by the same line, whether or not the list is sorted" (
  rules: [(DrawnAddress, DrawnAddress); 5],
) {
  site = site_from(lines_of(rules))
  (cleaned, sorted) = (cleaned_lines(site), cleaned_lines(site, is_sorted: true))
  expect sorted.sorted() == cleaned.sorted()
  expect site_from(sorted).rules.size == sorted.size
  for address in sample_addresses() {
    asked = forgive_host(cleaned, address)
    expect first_match(sorted, asked) == first_match(cleaned, asked)
  }
}
