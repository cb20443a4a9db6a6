fn in_order(addresses: [Text]) -> List<Text> {
  a_to_z(addresses.map(from => [from, "/about", "301"])).map(row => row[0])
}

test "addresses come out in this order, whichever way round they went in" {
  listed = each(
    "/apply /page2 /page10 /Team /team",
    "/jobs /zoo http://zoo.example/a https://archive.example/b https://old.example/a",
    "https://a2.example/B https://a10.example/a https://a10.example/B",
    "/ /a /B /c /Team/a /team/b /Team/c",
    "/TEam /TeAM /Team /tEAM",
    "/p /p0 /p00 /p1 /P2 /p02 /p2 /p2a /p02b /p003 /p10 /p100 /pa",
    "/a2B /a02b",
    "/v1.9 /v1.10 /v2.1",
    "/9 /99999999999999999999998 /99999999999999999999999 /100000000000000000000000",
    "/a?p=2 /a?p=10 /a /a/ /a/z /a%20b /a* /a-b /a.b /a_b /a~ /a1 /ab",
    "/blog /blog/ /blog/*?a=1 /blog/*/* /blog/~z /blog/2019/c /blog/2019/* /blog/z /blog/* /blogs /*",
    "/blog/z /Blog/* /blog/*",
    "/s?q=/* /s?q=/a",
    "",
  )
  expected: List<Text> = listed.words().list().map(word => Text(word))
  expect in_order(expected) == expected and in_order(expected.reversed()) == expected
}

// There are few of these, so that generated addresses often tie or begin alike.
const parts: List<Text> = ["a", "A", "b", "B", "0", "1", "9", "/", "?", "-", "~", "*", "/*"]

type Part = Int where 0 <= it <= 12
type Parts = List<Part> where it.size <= 6
data Drawn { is_whole: Bool, parts: Parts }

fn Drawn.text(self) -> Text {
  (if @is_whole { "https://old.example/" } else { "/" }) + @parts.map(at => parts[at]).join("")
}

// README.md's order, as a weight for each character or number. It shares no code with the page.
fn model_key(address: Str) -> List<Int> {
  var found = List<Int>(), at = 0
  while at < address.size {
    after = address.bytes.skip(at, ascii_set("0123456789"))
    byte = address[at]
    found.push(match byte {
      '?' => 0
      '/' => 2
      '*' if at == address.size - 1 and address[at - 1] == '/' and not address.has('?') => 1 << 40
      '0'..='9' => 1000 + (address[at..after].to_int() else panic("they're digits"))
      'a'..='z' | 'A'..='Z' => (1 << 30) + Int(byte)
      else => Int(byte)
    })

    at = max(after, at + 1)
  }

  found + [1]
}

test "the order is the one that README.md gives" (drawn: List<Drawn>) {
  addresses = drawn.map(address => address.text())
  expect in_order(addresses) == addresses.sorted_by(
    from => (from.starts_with("http"), model_key(from.lower_ascii()), model_key(from), from)
  )
}
