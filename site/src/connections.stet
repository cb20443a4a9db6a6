// The links into and out of a page, each with the redirects that it goes through.
import ./addresses { Address }
import ./redirects
import ./website { Landing, Link, Website, leads_to }

// The links on other pages that end up at this one, directly or by redirects.
pub fn incoming(site: Website, page: Address) -> List<Link> {
  claim result == site.links.filter(link => link.from != page and leads_to(site, link.to, page))

  landings = site.landings()
  site.links.filter(link => link.from != page and landings[link.to] == :page(page))
}

pub fn outgoing(site: Website, page: Address) -> List<Link> {
  claim every link: Link {
    result.has(link) == (site.links.has(link) and link.from == page)
  }

  site.links.filter(link => link.from == page)
}

// What happens to a visitor who asks for an address.
pub data Journey { key start: Address, hops: List<Address>, landing: Landing }

pub fn Journey.new(site: Website, start: Address) -> Journey {
  Journey { start, hops: redirects.follow(site.rules, start).hops, landing: site.landing(start) }
}

// Whether the browser gives up before any address comes round again.
pub fn Journey.is_runaway(self) -> Bool {
  @landing == :looping and Set.of([@start] + @hops).size > @hops.size
}

// A runaway's addresses may only get longer, so its first few are enough.
pub fn Journey.shown_hops(self) -> List<Address> {
  if @is_runaway() { @hops[..3] } else { @hops }
}
