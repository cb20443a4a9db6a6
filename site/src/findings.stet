// Everything that's wrong with a site.
import ./addresses { Address }
import ./redirects { Rules, follow, forwarder, has_rule, loops }
import ./survey { Survey, can_reach }
import ./website { Link, is_broken, is_dead_end, is_lost, leads_to }

pub data Findings {
  // The old addresses and patterns that each loop catches, under one that's on its ring.
  loops: Map<Address, List<Address>>,
  unreachable: List<Address>,
  dead_ends: List<Address>,
  broken_links: List<Link>,
  lost_redirects: List<Address>,
  // These work, so they aren't counted as problems, but each costs a visitor some time.
  forwarded_links: List<Link>,
}

pub fn Findings.new(survey: Survey) -> Findings {
  // Every rule that loops is reported, and no other is said to. A pattern is reported once.
  claim every address: Address {
    (survey.site.rules.has(address) and loops(survey.site.rules, address))
      == any _, caught in result.loops { caught.has(address) }
  }

  claim every page: Address {
    result.unreachable.has(page)
      == (survey.site.pages.has(page) and not can_reach(survey.site, page))
  }

  claim every page: Address { result.dead_ends.has(page) == is_dead_end(survey.site, page) }

  // No page is listed twice, so the lists' sizes are true counts.
  claim result.unreachable.all_distinct(page => page)
    and result.dead_ends.all_distinct(page => page)

  claim result.broken_links == survey.site.links.filter(link => is_broken(survey.site, link.to))
  claim result.lost_redirects == survey.site.rules.keys().filter(from => is_lost(survey.site, from))
  claim result.forwarded_links == survey.site.links.filter(
    link => has_rule(survey.site.rules, link.to) and not is_broken(survey.site, link.to)
  )

  // The editor is never told that a looping link works, or sent to mend one that gets to a page.
  claim every link in survey.site.links {
    if loops(survey.site.rules, link.to) {
      result.broken_links.has(link) and not result.forwarded_links.has(link)
    }
  }

  claim every link in result.broken_links {
    every page: Address { not leads_to(survey.site, link.to, page) }
  }

  site = survey.site
  landings = site.landings()
  Findings {
    loops: find_loops(site.rules),
    unreachable: survey.unreachable(),
    dead_ends: survey.dead_ends.map(page => page),
    broken_links: site.links.filter(link => landings[link.to].is_broken()),
    lost_redirects: site.rules.keys().filter(from => site.rule_landing(from) is some(:missing(_))),
    forwarded_links: site.links.filter(
      link => not landings[link.to].is_broken() and site.forwards(link.to)
    ),
  }
}

fn find_loops(rules: Rules) -> Map<Address, List<Address>> {
  claim every address: Address {
    (rules.has(address) and loops(rules, address))
      == any _, caught in result { caught.has(address) }
  }

  onward = next_looping_rules(rules)
  var found = Map<Address, List<Address>>()
  for address, _ in rules {
    invariant every _, caught in found {
      every other in caught { rules.has(other) and loops(rules, other) }
    }

    invariant every other, _ in rules {
      _rest.has(other) or not loops(rules, other) or any _, caught in found { caught.has(other) }
    }

    if follow(rules, address).end is none {
      found.get_or_insert(ring_name(onward, address), []).push(address)
    }
  }

  found
}

// Each looping rule, with the next that its visitors meet. One that meets no other is its own next.
// A pattern that's on a ring needn't loop itself, since the ring may be for just one address.
fn next_looping_rules(rules: Rules) -> Map<Address, Address> {
  looping = Set.of(rules.keys().filter(from => follow(rules, from).end is none))
  Map.of(looping.keys(), from => {
    met = follow(rules, from).hops.filter_map(hop => forwarder(rules, hop))
    (from, met.first_where(next => looping.has(next)) else from)
  })
}

// A loop goes by whichever rule on its ring sorts first, wherever a visitor comes into it.
fn ring_name(onward: Map<Address, Address>, start: Address) -> Address {
  var passed = Set<Address>(), here = start
  while not passed.has(here) {
    passed.add(here)
    here = onward[here]
  }

  ring = passed.keys()[(passed.position(here) else panic("it has come round"))..]
  ring.min() else panic("a ring has a rule")
}
