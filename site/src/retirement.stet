// What the site would be like without some of its pages.
import ./redirects { Address, Rule }
import ./survey { Survey, can_reach }
import ./website { Link, Website }

// The pages to retire, each with the page that its address would forward to, if there's one.
pub type Plan = Map<Address, Address?>

// A plan may outlast the lists that it was made for, so what isn't a page any more is ignored.
pub fn retire(site: Website, plan: Plan) -> Website {
  claim result.home == site.home
  claim every page: Address {
    result.pages.has(page) == (site.pages.has(page) and not plan.has(page))
  }

  claim result.links == site.links.filter(link => not plan.has(link.from))
  claim every address: Address {
    result.rules.get(address)
      == if site.pages.has(address) and plan.get(address) is some(some(heir)) {
        some(Rule { to: heir })
      } else {
        site.rules.get(address)
      }
  }

  var pages = copy site.pages, rules = copy site.rules
  pages.retain((page, _) => not plan.has(page))
  for page, heir in plan {
    if site.pages.has(page) and heir is some(to) { rules[page] = Rule { to } }
  }

  links = site.links.filter(link => not plan.has(link.from))
  Website { origin: site.origin, home: site.home, pages, links, rules }
}

// A page that could still be reached, but by more clicks.
pub data Setback { page: Address, before: Int, after: Int }

// The harm that a change does. Whatever was wrong before it is left out.
pub data Impact {
  stranded: List<Address>,
  deeper: List<Setback>,
  dead_ends: List<Address>,
  broken_links: List<Link>,
  broken_redirects: List<Address>,
}

pub fn Impact.new(before: Survey, after: Survey) -> Impact {
  claim every page: Address {
    result.stranded.has(page)
      == (after.site.pages.has(page)
        and can_reach(before.site, page)
        and not can_reach(after.site, page))
  }

  pages = after.site.pages.keys()
  Impact {
    stranded: after.unreachable().filter(page => before.routes.has(page)),
    deeper: pages.filter_map(page => setback(before, after, page)),
    dead_ends: pages.filter(page => after.dead_ends.has(page) and not before.dead_ends.has(page)),
    broken_links: after.site.links.filter(link => breaks(before.site, after.site, link.to)),
    broken_redirects: after.site.rules.keys().filter(from => breaks(before.site, after.site, from)),
  }
}

fn setback(before: Survey, after: Survey, page: Address) -> Setback? {
  change = Setback { page, before: try before.clicks(page), after: try after.clicks(page) }
  if change.after > change.before { change } else { none }
}

fn breaks(before: Website, after: Website, address: Address) -> Bool {
  after.landing(address).is_broken() and not before.landing(address).is_broken()
}
