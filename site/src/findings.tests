import ./helpers { Spot, address_of, news_site, site_of }

// The addresses that a visitor is still going round after more hops than there are rules.
fn ring_from(rules: Rules, start: Address) -> Set<Address> {
  var here = start, ring = Set<Address>()
  for hop in 0..2 * rules.size {
    if hop >= rules.size { ring.add(here) }
    here = rules[here].to
  }

  ring
}

test "each loop is one entry, named for its ring's first address" (targets: [Spot; 9]) {
  rules = List.filled_by(9, from => "{address_of(from)}>{address_of(targets[from])}")
  site = site_of("/9", "", rules.join(" "))
  for name, caught in Findings(Survey(site)).loops {
    expect Set.of(caught).size == caught.size
    for address in caught { expect ring_from(site.rules, address).keys().min() == name }
  }
}

fn loops_of(redirects: Str) -> Text {
  Findings(Survey(news_site(redirects))).loops.map((_, caught) => caught.join(" ")).join(", ")
}

test loops_of {
  "/x/* /y/*, /y/* /x/*, /docs/* /docs/v2/*, /en/* /*" => "/x/* /y/*, /docs/*"
  "/y/ok /about, /x/* /y/*, /y/* /x/*"             => "/x/* /y/*"
  "/in /y/a, /x/* /y/*, /y/* /x/*, /too /x/b"      => "/in /x/* /y/* /too"
  "/blog/* /old/*, /old/a /blog/a, /old/b /blog/b" => "/old/a, /old/b"
  "/a/* /b/*, /b/c/* /a/c/*"                       => "/b/c/*"
  "/a/* /a/b"                                      => "/a/*"
}

test "a ring or a chain of more than 20 patterns is one loop" {
  chain = List.filled_by(23, n => "/{n}/* /{n + 1}/*, ").join("")
  expect loops_of(chain) == "/0/* /1/* /2/*"
  expect loops_of("{chain}/23/* /0/*") == List.filled_by(24, n => "/{n}/*").join(" ")
}

fn lost_in(redirects: Str) -> Text {
  Findings(Survey(news_site(redirects))).lost_redirects.join(" ")
}

test lost_in {
  "/blog/* /news/:splat"                   => ""
  "/log/* /journal/*, /journal/* /blog/*, /blog/team /about, /blog/* /news/*, /old/* /nws/*" => "/old/*"
  "/a/* /b/*, /b/* /about/*"               => "/a/* /b/*"
  "/a/* /gone, /b/* /about, /c /a/c"       => "/a/* /c"
  "/a/* /gone/*, /gone/b /about"           => ""
  "/a/* https://shop.example/*, /b/* /b/*" => ""
}
