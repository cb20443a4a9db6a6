// A site with its measurements, which are taken once and then shared by every view.
import ./addresses { Address }
import ./depth { Routes, is_route }
import ./website { Website, is_dead_end, leads_to }

pub spec fn can_reach(site: Website, page: Address) -> Bool {
  any route: List<Address> { is_route(site, route, page) }
}

// Whether a page can be reached in this many clicks, and no fewer.
pub spec fn is_depth(site: Website, page: Address, clicks: Int) -> Bool {
  (any route: List<Address> { is_route(site, route, page) and route.size - 1 == clicks })
    and every route: List<Address> {
      if is_route(site, route, page) { route.size - 1 >= clicks }
    }
}

pub type Survey {
  pub readonly site: Website,
  pub readonly routes: Routes,
  pub readonly dead_ends: Set<Address>,
}
  claim depth.are_shortest(@site, @routes)
  claim depth.are_in_order_of_depth(@routes)
  claim every page: Address { @dead_ends.has(page) == is_dead_end(@site, page) }

pub fn Survey.new(take site: Website) -> Survey {
  claim identical(result.site, site)

  Survey { routes: depth.shortest_routes(site), dead_ends: site.dead_ends(), site }
}

// A page's click depth, or none if it can't be reached.
pub fn Survey.clicks(self, page: Address) -> Int? {
  claim (result is none) == not can_reach(@site, page)
  claim every clicks: Int { (result == clicks) == is_depth(@site, page, clicks) }

  (try @routes.get(page)).size - 1
}

pub fn Survey.unreachable(self) -> List<Address> {
  claim every page: Address {
    result.has(page) == (@site.pages.has(page) and not can_reach(@site, page))
  }

  claim result.all_distinct(page => page)

  @site.pages.keys().filter(page => not @routes.has(page))
}

// The page that the home address shows, which may be by a redirect.
pub fn Survey.home_page(self) -> Address? {
  claim every page: Address { (result == page) == leads_to(@site, @site.home, page) }

  if @site.landing(@site.home) is :page(page) { page } else { none }
}

// The page that a shortest route makes its last click on.
pub fn Survey.page_before(self, page: Address) -> Address? {
  route = try @routes.get(page)
  route.get(route.size - 2)
}
