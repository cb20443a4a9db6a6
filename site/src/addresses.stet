// Reads an address as it was pasted, so that two spellings of one are the same, and takes it apart.
import url

// A path on the site, such as /visit, or the whole URL of something elsewhere.
pub type Address = Text

// The origin is empty for a bare path. The query and the fragment have their ? and #.
pub data Written { origin: Text, path: Text, query: Text, fragment: Text, has_login: Bool }

// Accepts a path or a web URL. Case and a final slash are kept, since servers tell those apart, and
// many redirects exist only to correct them.
pub fn parse(text: Str) -> Written? {
  escaped = upper_escapes(try url.repair(text))
  parts = try url.parse(escaped)
  origin = try origin_of(parts)
  if origin.is_empty() and not is_path(parts.path) { return none }
  path = url.remove_dot_segments(without_needless_escapes(parts.path))
  if origin.is_empty() and path.starts_with("//") { return none }

  Written {
    origin,
    path: if path.is_empty() { "/" } else { path },
    query: parts.query.map(query => "?{query}") else "",
    fragment: text.cut('#').1.map(fragment => "#{escape_fragment(fragment)}") else "",
    has_login: parts.userinfo is not none,
  }
}

// A crawler lists these links with the rest, but they don't lead to a page.
pub fn is_not_a_page(text: Str) -> Bool {
  text.has(':') and text.lower_ascii().cut(':').0 is "mailto" | "tel" | "javascript"
}

fn origin_of(parts: url.Parts) -> Text? {
  if parts.raw_scheme is none and parts.raw_host is none { return "" }
  scheme = parts.normalized_scheme() else "https"
  if scheme != "http" and scheme != "https" { return none }
  usual_port: u16 = if scheme == "http" { 80 } else { 443 }
  port = if parts.port is some(number) and number != usual_port { ":{number}" } else { "" }
  "{scheme}://{try parts.normalized_host()}{port}"
}

// These mean the same whether or not they're escaped. Others may not, as %2F and a slash don't.
const unreserved =
  ascii_set_where(c => c is 'a'..='z' | 'A'..='Z' | '0'..='9' | '-' | '.' | '_' | '~')

fn without_needless_escapes(path: Str) -> Text {
  pieces = path.split('%').list()
  var plain = Text(pieces[0])
  for piece in pieces[1..] {
    if escaped_byte(piece) is some(byte) and unreserved.has(byte) {
      plain.add("{Char(byte)}{piece[2..]}")
    } else {
      plain.add("%{piece}")
    }
  }

  plain
}

// What an escape stands for, given the text after its %.
fn escaped_byte(text: Str) -> u8? {
  digits = text.first_bytes(2)
  if digits.size < 2 { none } else { u8.of(try digits.parse_digits(16)) }
}

fn upper_escapes(text: Str) -> Text {
  pieces = text.split('%').list()
  var upper = Text(pieces[0])
  for piece in pieces[1..] {
    digits = if escaped_byte(piece) is none { "" } else { piece[..2] }
    upper.add("%{digits.upper_ascii()}{piece[digits.size..]}")
  }

  upper
}

// A browser escapes only these, and a page's script would notice a %23 in place of a second #.
fn escape_fragment(fragment: Str) -> Text {
  var escaped = ""
  for byte in fragment.bytes {
    if byte is '!'..='~' and byte is not '"' | '<' | '>' | '`' {
      escaped.push(byte)
    } else {
      escaped.add("%{byte.hex(2).upper_ascii()}")
    }
  }

  escaped
}

// The address with no query. It's a path if it's on the site whose origin is given.
pub fn Written.bare_address(self, site_origin: Str) -> Address {
  // A path that begins with two slashes would be taken for a host if it stood alone.
  if @origin == site_origin and not @path.starts_with("//") { @path } else { @origin + @path }
}

pub fn Written.address(self, site_origin: Str) -> Address { @bare_address(site_origin) + @query }

// The address without any http or www that the site itself doesn't have.
pub fn Written.forgiven(self, site_origin: Str) -> Written {
  // Most links are bare paths, which have nothing to forgive.
  is_own_url = not @origin.is_empty() and is_same_site(@origin, site_origin)
  if is_own_url { Written { ..self, origin: site_origin } } else { self }
}

// Any other address is a whole URL.
pub fn is_path(address: Str) -> Bool { address.starts_with("/") }

// A whole URL's host, and whatever follows it. It may be just an origin.
fn cut_host(whole: Str) -> (Str, Str) {
  after_scheme = whole.cut_text("://").1 else whole
  host = after_scheme.cut('/').0
  (host, after_scheme[host.size..])
}

// The host of a whole URL or an origin, without any www.
pub fn domain_of(whole: Str) -> Str {
  host = cut_host(whole).0
  host.strip_prefix("www.") else host
}

// An address without its origin or its query.
pub fn path_of(address: Str) -> Str {
  bare = address.cut('?').0
  if is_path(bare) { bare } else { cut_host(bare).1 }
}

// Whether two origins differ by no more than http or https, and www.
pub fn is_same_site(origin: Str, other: Str) -> Bool { domain_of(origin) == domain_of(other) }

pub fn is_same_site_or_subdomain(origin: Str, main: Str) -> Bool {
  is_same_site(origin, main) or domain_of(origin).ends_with(".{domain_of(main)}")
}

// One of the site's own addresses is a whole URL if it's listed with http or www, or has a doubled
// slash.
pub fn is_on_site(address: Str, site_origin: Str) -> Bool {
  is_path(address) or domain_of(address) == domain_of(site_origin)
}
