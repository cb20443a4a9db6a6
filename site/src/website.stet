// A site's pages, links and redirects, and what makes a link work.
import ./addresses { Address }
import ./names { Names }
import ./patterns { is_pattern, matches }
import ./redirects { Rule, Rules, ends_at, loops }
import ./shortening { may_take_more_hops, shortcut }

// Where on its page a link is.
pub type Placement = menu | text

pub data Link { from: Address, to: Address, placement: Placement = :text }

pub data Website {
  // What comes before each path, such as https://example.org, if the lists say.
  origin: Text = "",
  home: Address = "/",
  // Each page's title, in the order that the pages were listed.
  pages: Map<Address, Text> = Map(),
  links: List<Link> = [],
  rules: Rules = Map(),
  // The listed pages that a preview has taken away.
  retired: Set<Address> = Set(),
}

pub fn Website.names(self) -> Names<Rule> {
  Names { origin: @origin, pages: @pages, rules: @rules }
}

pub fn Website.forwards(self, address: Address) -> Bool { redirects.is_forwarded(@rules, address) }

// In a preview, these include the pages that have gone.
pub fn Website.listed_pages(self) -> Set<Address> {
  claim every page: Address { result.has(page) == (@pages.has(page) or @retired.has(page)) }

  Set.of(@pages.keys() + @retired.keys())
}

// What a visitor gets for asking for an address, once its redirects have been followed.
pub type Landing = page(Address) | missing(Address) | off_site(Address) | looping

pub fn Landing.is_broken(self) -> Bool { self is :missing(_) | :looping }

pub spec fn leads_to(site: Website, address: Address, page: Address) -> Bool {
  site.pages.has(page) and ends_at(site.rules, address, page)
}

// Whether one click gets from one page to another, however many redirects it goes through.
pub spec fn is_click(site: Website, from: Address, to: Address) -> Bool {
  any link in site.links { link.from == from and leads_to(site, link.to, to) }
}

// Whether a visitor ends up at an address of the site's own that has no page.
pub spec fn leads_nowhere(site: Website, address: Address) -> Bool {
  any end: Address {
    ends_at(site.rules, address, end)
      and not site.pages.has(end)
      and addresses.is_on_site(end, site.origin)
  }
}

pub spec fn is_broken(site: Website, address: Address) -> Bool {
  loops(site.rules, address) or leads_nowhere(site, address)
}

pub fn Website.landing(self, address: Address) -> Landing {
  claim (result == :looping) == loops(@rules, address)
  claim every page: Address { (result == :page(page)) == leads_to(self, address, page) }
  claim (result is :missing(_)) == leads_nowhere(self, address)
  claim if result is :missing(end) | :off_site(end) { ends_at(@rules, address, end) }

  // A path with no page is never let off as another site's.
  claim if result is :off_site(end) { not end.starts_with("/") }

  end = redirects.follow(@rules, address).end else return :looping
  if @pages.has(end) { return :page(end) }
  if addresses.is_on_site(end, @origin) { :missing(end) } else { :off_site(end) }
}

pub spec fn is_landing(site: Website, address: Address, landing: Landing) -> Bool {
  (landing == :looping) == loops(site.rules, address)
    and (every page: Address { (landing == :page(page)) == leads_to(site, address, page) })
    and (landing is :missing(_)) == leads_nowhere(site, address)
}

// Where each link lands. Many links point to the same address, which is followed just once.
pub fn Website.landings(self) -> Map<Address, Landing> {
  claim every link in @links {
    result.has(link.to) and is_landing(self, link.to, result[link.to])
  }

  var landings = Map<Address, Landing>()
  for at, link in @links {
    invariant every done in @links[..at] { landings.has(done.to) }
    invariant every address, landing in landings { is_landing(self, address, landing) }

    if not landings.has(link.to) { landings[link.to] = @landing(link.to) }
  }

  landings
}

// Whether a rule is a redirect to nothing. A pattern is judged by its cleaned new address, and only
// if that's the last hop.
pub spec fn is_lost(site: Website, from: Address) -> Bool {
  opaque
  if not site.rules.has(from) { return false }
  if not is_pattern(from) { return leads_nowhere(site, from) }
  rule = shortcut(site.rules, from) else return false
  if may_take_more_hops(site.rules, rule) { return false }
  splat = rule.splat else return leads_nowhere(site, from)
  addresses.is_on_site(rule.to, site.origin) and every to in splat.targets(rule.to) {
    every page, _ in site.pages { not matches(to, page) }
  }
}

// What a rule's visitors get. For a pattern that passes the rest of the path on, any page that it
// leads to will do. It's none for one that may take more hops, since its visitors part ways.
pub fn Website.rule_landing(self, from: Address) -> Landing? {
  require @rules.has(from)
  claim (result == :looping) == loops(@rules, from)
  claim (result is some(:missing(_))) == is_lost(self, from)
  claim if not is_pattern(from) { result == @landing(from) }

  if not is_pattern(from) { return @landing(from) }
  rule = shortcut(@rules, from) else return :looping
  if may_take_more_hops(@rules, rule) { return none }
  splat = rule.splat else return @landing(from)
  for to in splat.targets(rule.to) {
    for page, _ in @pages {
      if matches(to, page) { return :page(page) }
    }
  }

  if addresses.is_on_site(rule.to, @origin) { :missing(rule.to) } else { :off_site(rule.to) }
}

// The pages that are one click from each page.
pub type Exits = Map<Address, Set<Address>>

pub spec fn are_exits(site: Website, exits: Exits) -> Bool {
  every from: Address {
    every to: Address {
      (exits.get(from) is some(pages) and pages.has(to)) == is_click(site, from, to)
    }
  }
}

pub fn Website.exits(self) -> Exits {
  claim are_exits(self, result)

  landings = @landings()
  var exits = Exits()
  for at, link in @links {
    invariant every from: Address {
      every to: Address {
        (exits.get(from) is some(pages) and pages.has(to))
          == any done in @links[..at] { done.from == from and leads_to(self, done.to, to) }
      }
    }

    if landings[link.to] is :page(page) { exits.get_or_insert(link.from, Set()).add(page) }
  }

  exits
}

// An address that loops is a link to no page at all.
pub proof fn a_loop_never_works(site: Website, address: Address, page: Address) {
  claim if loops(site.rules, address) { not leads_to(site, address, page) }
}

// Whether a page has no working link to any other page of the site.
pub spec fn is_dead_end(site: Website, page: Address) -> Bool {
  site.pages.has(page) and every to: Address { to == page or not is_click(site, page, to) }
}

pub fn Website.dead_ends(self) -> Set<Address> {
  claim every page: Address { result.has(page) == is_dead_end(self, page) }

  exits = @exits()
  var dead_ends = Set<Address>()
  for page, _ in @pages {
    has_way_on = exits.get(page) is some(pages) and pages.any(to => to != page)
    if not has_way_on { dead_ends.add(page) }
  }

  dead_ends
}

// A page that has no title goes by its address.
pub fn Website.title(self, address: Str) -> Text {
  if @pages.get(address) is some(title) and not title.is_empty() { title } else { address }
}
