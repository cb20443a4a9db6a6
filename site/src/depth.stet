// Click depth, which is the fewest working links from the home page.
import ./addresses { Address }
import ./website { Exits, Website, is_click, leads_to }

// A shortest route to each page that can be reached. It lists every page on the way, from the home
// page to that one, so it takes one click fewer than it has pages.
pub type Routes = Map<Address, List<Address>>

// Whether a visitor could start at home and get to `page` by clicking through these pages.
pub spec fn is_route(site: Website, route: [Address], page: Address) -> Bool {
  route.size > 0
    and leads_to(site, site.home, route[0])
    and route[route.size - 1] == page
    and every i in 1..route.size { is_click(site, route[i - 1], route[i]) }
}

// Each route works, no page that can be reached is left out, and there's no shorter way to any.
pub spec fn are_shortest(site: Website, routes: Routes) -> Bool {
  (every page, route in routes { is_route(site, route, page) }) and every page: Address {
    every other: List<Address> {
      if is_route(site, other, page) {
        routes.get(page) is some(route) and route.size <= other.size
      }
    }
  }
}

pub spec fn are_in_order_of_depth(routes: Routes) -> Bool {
  every later in 0..routes.size {
    every earlier in 0..later { routes.value_at(earlier).size <= routes.value_at(later).size }
  }
}

// Spreads out from home a ring of pages at a time, so the routes come out in order of depth.
pub fn shortest_routes(site: Website) -> Routes {
  claim terminates
  claim are_shortest(site, result)
  claim are_in_order_of_depth(result)

  :page(home) = site.landing(site.home) else return Routes()
  exits = site.exits()
  var ring = Routes()
  ring[home] = [home]
  var routes = copy ring
  spec var size = 1
  while not ring.is_empty() {
    decreases site.pages.keys().count(page => not routes.has(page)) + Int(not ring.is_empty())
    invariant routes.get(home) is some(first) and first.size == 1
    invariant every page, route in ring { routes.get(page) == route and route.size == size }
    invariant every page, route in routes { is_route(site, route, page) and route.size <= size }
    invariant every page, _ in routes { ring.has(page) or is_explored(site, routes, page) }
    invariant are_in_order_of_depth(routes)

    spec last_ring = ring
    ring = next_ring(exits, ring, routes)

    // Each new route is one that works, and then a click.
    prove every page, route in ring { is_route(site, route, page) and route.size == size + 1 }
    spec known = routes
    add_all(edit routes, ring)

    // The last ring's links have now been tried, and the new routes undo no earlier page's.
    prove every page, _ in last_ring { is_explored(site, routes, page) }
    prove every page, _ in known { last_ring.has(page) or is_explored(site, routes, page) }

    // Each new ring takes at least one page from those that are left.
    prove ring.is_empty() or site.pages.has(ring.key_at(0))
    proof fewer_are_left(site.pages.keys(), known, routes)
    spec size += 1
  }

  prove every page: Address {
    every other: List<Address> {
      if is_route(site, other, page) {
        routes.get(page) is some(route) and route.size <= other.size
      }
    }
  } by {
    none_is_shorter(site, routes, other, other.size - 1)
  }

  routes
}

// The routes to the new pages that are one click beyond a ring of pages.
fn next_ring(exits: Exits, ring: Routes, known: Routes) -> Routes {
  claim every page, route in result {
    not known.has(page) and any from, start in ring {
      route == start + [page] and exits.get(from) is some(pages) and pages.has(page)
    }
  }

  claim every from, _ in ring {
    if exits.get(from) is some(pages) {
      every page in pages { known.has(page) or result.has(page) }
    }
  }

  var next = Routes()
  for from, route in ring {
    pages = exits.get(from) else continue
    for page in pages {
      if not known.has(page) and not next.has(page) { next[page] = route + [page] }
    }
  }

  next
}

fn add_all(edit routes: Routes, more: Routes) {
  proved require every page, _ in more { not routes.has(page) }

  claim routes.values() == (old routes).values() + more.values()
  claim every page: Address {
    routes.get(page) == if more.has(page) { more.get(page) } else { (old routes).get(page) }
  }

  for at in 0..more.size {
    invariant every page: Address {
      routes.get(page)
        == if more.position(page) is some(i) and i < at {
          more.get(page)
        } else {
          (old routes).get(page)
        }
    }

    routes[more.key_at(at)] = more.value_at(at)
  }
}

// Whether every link from a page has been tried.
spec fn is_explored(site: Website, routes: Routes, from: Address) -> Bool {
  routes.get(from) is some(start) and every to: Address {
    if is_click(site, from, to) {
      routes.get(to) is some(route) and route.size <= start.size + 1
    }
  }
}

// Once every link has been tried, the known routes keep up with any other, page by page.
proof fn none_is_shorter(site: Website, routes: Routes, other: [Address], at: Int) {
  require 0 <= at < other.size and routes.get(other[0]) is some(first) and first.size == 1
  require every i in 1..other.size { is_click(site, other[i - 1], other[i]) }
  require every page, _ in routes { is_explored(site, routes, page) }
  claim routes.get(other[at]) is some(route) and route.size <= at + 1

  if at > 0 { none_is_shorter(site, routes, other, at - 1) }
}

proof fn fewer_are_left(pages: [Address], known: Routes, more: Routes) {
  require every page, _ in known { more.has(page) }

  spec has_grown = pages.any(page => more.has(page) and not known.has(page))
  claim pages.count(page => not more.has(page)) + Int(has_grown)
    <= pages.count(page => not known.has(page))

  if pages.size > 0 { fewer_are_left(pages[..pages.size - 1], known, more) }
}
