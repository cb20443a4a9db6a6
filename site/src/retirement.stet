// What the site would be like without some of its pages.
import ./addresses { Address }
import ./patterns { is_pattern }
import ./redirects { Rule, ends_at, loops }
import ./survey { Survey, can_reach, is_depth }
import ./website { Link, Website, is_broken, is_dead_end, is_lost }

// Pages or sections to retire, each with the page that it would forward to, if there's one.
pub type Retirees = Map<Address, Address?>

// The pages to retire.
pub type Plan = Retirees

// Retires whatever either does. If both forward a page or a section, the later one says where.
pub fn combine(earlier: Retirees, later: Retirees) -> Retirees {
  claim every retiree: Address {
    result.has(retiree) == (earlier.has(retiree) or later.has(retiree))
  }

  claim every retiree, heir in later {
    if heir is not none or not earlier.has(retiree) { result.get(retiree) == some(heir) }
  }

  claim every retiree, heir in earlier {
    if later.get(retiree) is not some(some(_)) { result.get(retiree) == some(heir) }
  }

  var both = copy earlier
  for retiree, heir in later {
    if heir is not none or not earlier.has(retiree) { both[retiree] = heir }
  }

  both
}

// A plan may outlast the lists that it was made for, so what isn't a page any more is ignored.
pub fn retire(site: Website, plan: Plan) -> Website {
  claim result.home == site.home and result.origin == site.origin
  claim every page: Address {
    result.pages.has(page) == (site.pages.has(page) and not plan.has(page))
  }

  claim result.links == site.links.filter(link => not plan.has(link.from))
  claim every address: Address {
    result.rules.get(address)
      == if site.pages.has(address) and plan.get(address) is some(some(heir)) {
        some(Rule { to: heir })
      } else {
        site.rules.get(address)
      }
  }

  claim if plan.all((_, heir) => heir is none) { identical(result.rules, site.rules) }
  claim every page: Address {
    result.retired.has(page)
      == (site.retired.has(page) or (site.pages.has(page) and plan.has(page)))
  }

  var pages = copy site.pages, rules = copy site.rules, retired = copy site.retired
  pages.retain((page, _) => not plan.has(page))
  for page, heir in plan {
    if not site.pages.has(page) { continue }
    retired.add(page)
    if heir is some(to) { rules[page] = Rule { to } }
  }

  links = site.links.filter(link => not plan.has(link.from))
  Website { origin: site.origin, home: site.home, pages, links, rules, retired }
}

// A page that could still be reached, but by more clicks.
pub data Setback { page: Address, before: Int, after: Int }

// The harm that a change does. Whatever was wrong before it is left out.
pub data Impact {
  stranded: List<Address>,
  deeper: List<Setback>,
  dead_ends: List<Address>,
  broken_links: List<Link>,
  broken_redirects: List<Address>,
}

pub spec fn is_stranded(before: Website, after: Website, page: Address) -> Bool {
  after.pages.has(page) and can_reach(before, page) and not can_reach(after, page)
}

spec fn is_setback(before: Website, after: Website, change: Setback) -> Bool {
  opaque
  is_depth(before, change.page, change.before)
    and is_depth(after, change.page, change.after)
    and change.after > change.before
}

// Whether an address that worked would end where a page used to be, on whichever host.
spec fn is_left_dangling(before: Website, after: Website, address: Address) -> Bool {
  opaque
  not is_broken(before, address) and any end: Address {
    ends_at(after.rules, address, end) and before.pages.has(end) and not after.pages.has(end)
  }
}

spec fn is_newly_broken(before: Website, after: Website, address: Address) -> Bool {
  (is_broken(after, address) and not is_broken(before, address))
    or is_left_dangling(before, after, address)
}

// Whether a pattern that worked would loop or lead to nothing, or would send all of its visitors to
// where a page used to be.
spec fn is_newly_broken_pattern(before: Website, after: Website, from: Address) -> Bool {
  opaque
  not loops(before.rules, from)
    and not is_lost(before, from)
    and (loops(after.rules, from)
      or is_lost(after, from)
      or (after.rules.has(from)
        and after.rule_landing(from) is some(:off_site(end))
        and before.pages.has(end)))
}

pub fn Impact.new(before: Survey, after: Survey) -> Impact {
  claim every page: Address {
    result.stranded.has(page) == is_stranded(before.site, after.site, page)
  }

  claim every change: Setback {
    result.deeper.has(change)
      == (after.site.pages.has(change.page) and is_setback(before.site, after.site, change))
  }

  claim every page: Address {
    result.dead_ends.has(page)
      == (is_dead_end(after.site, page) and not is_dead_end(before.site, page))
  }

  claim result.broken_links
    == after.site.links.filter(link => is_newly_broken(before.site, after.site, link.to))
  claim result.broken_redirects == after.site.rules.keys().filter(from => if is_pattern(from) {
    is_newly_broken_pattern(before.site, after.site, from)
  } else {
    is_newly_broken(before.site, after.site, from)
  })

  // The editor is told of each link and redirect that's left pointing at a page that has gone.
  claim every link in after.site.links {
    if is_left_dangling(before.site, after.site, link.to) { result.broken_links.has(link) }
  }

  claim every from, _ in after.site.rules {
    if not is_pattern(from) and is_left_dangling(before.site, after.site, from) {
      result.broken_redirects.has(from)
    }
  }

  // No page is listed twice, so the lists' sizes are true counts.
  claim result.stranded.all_distinct(page => page)
    and result.deeper.all_distinct(change => change.page)
    and result.dead_ends.all_distinct(page => page)

  pages = after.site.pages.keys()
  Impact {
    stranded: after.unreachable().filter(page => before.routes.has(page)),
    deeper: pages.filter_map(page => setback(before, after, page)),
    dead_ends: pages.filter(page => after.dead_ends.has(page) and not before.dead_ends.has(page)),
    broken_links: links_that_break(before.site, after.site),
    broken_redirects: after.site.rules.keys()
      .filter(from => rule_breaks(before.site, after.site, from)),
  }
}

fn setback(before: Survey, after: Survey, page: Address) -> Setback? {
  claim every change: Setback {
    (result == change) == (change.page == page and is_setback(before.site, after.site, change))
  }

  change = Setback { page, before: try before.clicks(page), after: try after.clicks(page) }
  if change.after > change.before { change } else { none }
}

// Many links point to the same address, which is judged just once.
fn links_that_break(before: Website, after: Website) -> List<Link> {
  claim result == after.links.filter(link => is_newly_broken(before, after, link.to))

  var verdicts = Map<Address, Bool>()
  for at, link in after.links {
    invariant every done in after.links[..at] { verdicts.has(done.to) }
    invariant every to, verdict in verdicts { verdict == is_newly_broken(before, after, to) }

    if not verdicts.has(link.to) { verdicts[link.to] = breaks(before, after, link.to) }
  }

  after.links.filter(link => verdicts[link.to])
}

fn breaks(before: Website, after: Website, address: Address) -> Bool {
  claim result == is_newly_broken(before, after, address)

  landing = after.landing(address)
  has_gone = landing is :off_site(end) and before.pages.has(end)
  (landing.is_broken() or has_gone) and not before.landing(address).is_broken()
}

fn rule_breaks(before: Website, after: Website, from: Address) -> Bool {
  require after.rules.has(from)
  claim result
    == if is_pattern(from) {
      is_newly_broken_pattern(before, after, from)
    } else {
      is_newly_broken(before, after, from)
    }

  if not is_pattern(from) { return breaks(before, after, from) }
  landing = after.rule_landing(from) else return false
  has_gone = landing is :off_site(end) and before.pages.has(end)
  (landing.is_broken() or has_gone) and before.rule_landing(from)?.is_broken() != true
}
