fn address_in(text: Str) -> Text? { (try parse(text)).address("https://example.org") }

test "the site's own origin and any fragment are dropped" {
  expect address_in("HTTPS://Example.org/Visit/?day=1#hours") == "/Visit/?day=1"
  expect address_in("https://example.org") == "/"
  expect address_in("//example.org/a") == "/a"
}

test "another origin is kept, so that a redirect to https isn't a loop" {
  expect address_in("http://example.org/a") == "http://example.org/a"
}

test "a doubled slash isn't turned into a host" {
  expect address_in("https://example.org//a") == "https://example.org//a"
}

test "an address is the same whether or not it's escaped" {
  expect address_in(each("/café menu", "/caf%c3%a9%20menu")) == "/caf%C3%A9%20menu"
}

test "only paths and web URLs are addresses" {
  expect address_in(each("", "about", "www.example.org/a", "https://", "ftp://example.org/a"))
    is none
}

test "an address reads back as itself" (text: Text) {
  if address_in("/{text}") is some(address) { expect address_in(address) == address }
}

test "an address has a domain and a path, whatever its query" {
  whole = each("https://example.org/a/b", "http://www.example.org/a/b?to=https://other.example/c")
  expect not is_path(whole) and domain_of(whole) == "example.org" and path_of(whole) == "/a/b"
  expect domain_of("https://shop.example.org:8443") == "shop.example.org:8443"
  expect is_path("/a?b=/c") and path_of("/a?b=/c") == "/a"
}

// These are the ways that RFC 3986 gives, in section 6.2, to write one address differently.
type Escape = plain | upper | lower

table Detour | text: Str {
  direct     | ""
  here       | "/."
  and_back   | "/x/.."
  escaped    | "/x/%2e%2E"
}

data Respelling { is_shouted: Bool, has_port: Bool, detour: Detour, escapes: [Escape; 5] }

table Server | origin: Str                | implied_port: Str {
  secure     | "https://example.org"      | ":443"
  plain      | "http://example.org"       | ":80"
  secure_80  | "https://example.org:80"   | ""
  plain_443  | "http://example.org:443"   | ""
  staging    | "https://example.org:8443" | ""
}

// A server can tell any of these from the others.
const paths: List<Text> = [
  "/", "/a", "/A", "/a/", "//a", "/a/b", "/a%2Fb", "/%2561", "/~a-1_.b", "/é",
]

fn respell(server: Server, path: Str, how: Respelling) -> Text {
  var text: Text = if how.is_shouted { server.origin.upper_ascii() } else { server.origin }
  if how.has_port { text.add(server.implied_port) }
  for letter in path.chars {
    if letter == '/' { text.add(how.detour.text) }
    escape = if letter == '/' or path.has('%') { Escape.plain } else { how.escapes[text.size % 5] }
    escaped = "{letter}".bytes.map(byte => "%{Int(byte).hex(2)}").join("")
    text.add(match escape {
      :plain => "{letter}"
      :upper => escaped.upper_ascii()
      :lower => escaped.lower_ascii()
    })
  }

  text
}

test "every spelling of an address is read as that address, and no other" (
  server: Server,
  how: Respelling,
) {
  for path in paths {
    address = server.origin + path.replace("é", "%C3%A9")
    expect parse(respell(server, path, how))?.address("") == address
  }
}
