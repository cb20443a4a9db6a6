import ./helpers { Spot, generated_site, site_of }

fn routes_of(site: Website) -> List<Text> {
  shortest_routes(site).map((_, route) => route.join(" "))
}

test "the shortest route wins, whichever link is listed first" {
  site = site_of("/ /a /b /c", "/>/a /a>/b /b>/c />/b")
  expect routes_of(site) == ["/", "/ /a", "/ /b", "/ /b /c"]
}

test "redirects add no clicks" {
  expect routes_of(site_of("/ /a", "/>/x", "/x>/y /y>/z /z>/a")) == ["/", "/ /a"]
}

test "a loop isn't a way in, even if it passes through a page's address" {
  expect routes_of(site_of("/ /a /b", "/>/x /a>/b", "/x>/a /a>/x")) == ["/"]
}

test "pages that only link to each other can't be reached" {
  expect routes_of(site_of("/ /a /b", "/a>/b /b>/a /a>/")) == ["/"]
}

test "clicks are counted from wherever the home address forwards" {
  expect routes_of(site_of("/en /a", "/en>/a", "/>/en")) == ["/en", "/en /a"]
  expect routes_of(site_of("/en /a", "/en>/a", "/>/")).is_empty()
}

// A slow model, which tries every link again and again, and gives up on a redirect as a browser
// does.
fn model_depths(site: Website) -> Map<Text, Int> {
  var depths = Map<Text, Int>()
  depths["/"] = 0
  for _ in 0..site.pages.size {
    for link in site.links {
      var to = link.to
      for _ in 0..20 { to = site.rules.get(to)?.to else to }
      clicks = 1 + (depths.get(link.from) else continue)
      if site.pages.has(to) { depths[to] = min(clicks, depths.get(to) else clicks) }
    }
  }

  depths
}

test "depths match a slow model" (links: List<(Spot, Spot)>, rules: List<(Spot, Spot)>) {
  site = generated_site(links, rules)
  found = shortest_routes(site).map((page, route) => "{page} {route.size - 1}")
  expect found.sorted() == model_depths(site).map((page, clicks) => "{page} {clicks}").sorted()
}
