import ./cleaned { CleanedList }
import ./lists { Lists, read_lists }

// Each of the old addresses, which are split by commas, goes to another site.
fn named_among(old_addresses: Str, home: Str = "https://example.org/") -> Text? {
  redirects = old_addresses.split(',').list().map(from => "{from} https://cdn.example/\n").join("")
  named_in(Lists { pages: home, redirects })
}

fn named_in(lists: Lists) -> Text? {
  reading = read_lists(lists)
  first_to_need_it(CleanedList(reading.site).rules, reading.from_apache, reading.site.origin)
}

test "a : counts at the start of a path's segment, and a * anywhere in a path but a pattern's end" {
  for from in ["/:a", "/a/:b/*", "/a*", "/*/a", "/a/*/*", "/a/*?b=1", "https://old.example/:a"] {
    expect named_among(from) == from
  }

  for from in ["/a:b", "/a?b=/:c", "/a?b=*", "/a/*", "/%3Aa", "https://old.example:8080/*"] {
    expect named_among(from) is none
  }
}

test named_among {
  "/z,/z/:b,/a/:b"                                  => "/z/:b"
  "Redirect /blog,/blog/team"                       => "/blog"
  "Redirect /blog,/blog/"                           => "/blog"
  "Redirect /blog,/blog/*"                          => "/blog"
  "Redirect /blog/,/blog/a/b?c=1"                   => "/blog/"
  "/a,Redirect /"                                   => "/"
  "Redirect /blog/,/blog"                           => none
  "Redirect /blog,/blog?a=/b"                       => none
  "Redirect /blog/team,/blog"                       => none
  "Redirect /blog,https://old.example/blog/team"    => none
  "/blog,Redirect /blog,/blog/team"                 => none
  "Redirect /blog/*"                                => none
  "/blog/*,http://example.org/blog/a?b=1"           => "http://example.org/blog/a?b=1"
  "http://example.org/blog/*,/*"                    => "http://example.org/blog/*"
  "http://example.org/blog/a,/blog/a,https://example.org/blog/*" => "http://example.org/blog/a"
  "http://example.org/blog/a,/blog/a"               => none
  "http://example.org/blog,/blog/*"                 => none
  "http://example.org/*,/blog/*"                    => none
  "http://example.org/a,http://example.org/*"       => none
  "https://shop.example.org/a,/*"                   => none
  "https://example.org//a,http://example.org//a,/*" => none
}

test "a host is the site's own with or without www, but only if the lists name the site" {
  expect named_among("https://example.org/a,/*", home: "https://www.example.org/")
    == "https://example.org/a"
  expect named_among("https://www.example.org/a,/*", home: "/") is none
}

test "a rule that's left out as a loop doesn't count" {
  redirects =
    each("/:a /:a", "Redirect /blog /\n/blog/a /blog/a", "http://example.org/a/b /\n/a/* /a/*")
  expect named_in(Lists { pages: "https://example.org/", redirects }) is none
}
