fn address_in(text: Str) -> Text? { (try parse(text)).address("https://example.org") }

test "the site's own origin and any fragment are dropped" {
  expect address_in("HTTPS://Example.org/Visit/?day=1#hours") == "/Visit/?day=1"
  expect address_in("https://example.org") == "/"
  expect address_in("//example.org/a") == "/a"
}

test "another origin is kept, so that a redirect to https isn't a loop" {
  expect address_in("http://example.org/a") == "http://example.org/a"
}

test "a doubled slash isn't turned into a host" {
  expect address_in("https://example.org//a") == "https://example.org//a"
}

test "an address is the same whether or not it's escaped" {
  expect address_in(each("/café menu", "/caf%c3%a9%20menu")) == "/caf%C3%A9%20menu"
}

test "only paths and web URLs are addresses" {
  expect address_in(each("", "about", "www.example.org/a", "https://", "ftp://example.org/a"))
    is none
}

test "an address reads back as itself" (text: Text) {
  if address_in("/{text}") is some(address) { expect address_in(address) == address }
}
