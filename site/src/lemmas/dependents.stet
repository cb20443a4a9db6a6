part of dependents

proof fn only_home_is_first(survey: Survey, page: Int) {
  require 0 <= page < survey.routes.size
  claim (page == 0) == (survey.routes.value_at(page).size == 1)

  route = survey.routes.value_at(page)
  first = survey.routes.value_at(0)
  prove is_route(survey.site, route[..1], route[0])
  redirects.has_one_end(survey.site.rules, survey.site.home, route[0], first[0])
}

proof fn last_click_goes_deeper(survey: Survey, page: Int) {
  require 0 <= page < survey.routes.size

  spec route = survey.routes.value_at(page)

  require route.size > 1

  claim survey.routes.position(route[route.size - 2]) is some(from)
    and from < page
    and is_numbered_click(survey, from, page)

  prove is_route(survey.site, route[..route.size - 1], route[route.size - 2])
}

// Whether every route to one numbered page goes through another.
spec fn needs(survey: Survey, page: Int, gate: Int) -> Bool {
  opaque
  0 <= page < survey.routes.size
    and 0 <= gate < survey.routes.size
    and not can_avoid(survey.site, survey.routes.key_at(gate), survey.routes.key_at(page))
}

// No guess has been moved past a page that can't be got round.
spec fn are_fair_guesses(survey: Survey, gates: [Int]) -> Bool {
  is_tree(gates)
    and gates.size == survey.routes.size
    and every page, guess in gates { is_fair(survey, page, guess) }
}

spec fn is_fair(survey: Survey, page: Int, guess: Int) -> Bool {
  opaque
  every gate in 0..survey.routes.size {
    if gate != page and needs(survey, page, gate) { needs(survey, guess, gate) }
  }
}

// No link gets round the gate of the page that it leads to.
spec fn are_settled(survey: Survey, gates: [Int]) -> Bool {
  every from in 0..gates.size {
    every to in 0..gates.size {
      if is_numbered_click(survey, from, to) { passes(gates, from, gates[to]) }
    }
  }
}

proof fn shows_way_round(site: Website, gate: Address, route: List<Address>, page: Address) {
  require is_route(site, route, page) and not route.has(gate)
  claim can_avoid(site, gate, page)
}

// A way round a gate can take one more click. A list's size has a limit, so this first cuts out any
// detours, which leaves a route no longer than the list of pages.
proof fn goes_on(site: Website, gate: Address, route: [Address], from: Address, to: Address) {
  require is_route(site, route, from) and not route.has(gate)
  require is_click(site, from, to) and to != gate
  claim can_avoid(site, gate, to)
  decreases route.size

  prove every later in 0..route.size {
    every earlier in 0..later {
      if route[earlier] == route[later] { can_avoid(site, gate, to) }
    }
  } by {
    cuts_detour(site, route, from, earlier, later)
    goes_on(site, gate, route[..earlier] + route[later..], from, to)
  }

  if not can_avoid(site, gate, to) {
    pigeonhole(route, page => page, site.pages.keys())
    shows_way_round(site, gate, route + [to], to)
  }
}

proof fn cuts_detour(site: Website, route: [Address], page: Address, earlier: Int, later: Int) {
  require is_route(site, route, page)
  require 0 <= earlier < later < route.size and route[earlier] == route[later]
  claim is_route(site, route[..earlier] + route[later..], page)
}

// Whatever a page needs, so does each page that links to it.
proof fn a_click_is_fair(survey: Survey, from: Int, to: Int) {
  require is_numbered_click(survey, from, to)
  claim is_fair(survey, to, from)

  (site, start, end) = (survey.site, survey.routes.key_at(from), survey.routes.key_at(to))
  prove every gate: Address {
    every route: List<Address> {
      if gate != end and is_route(site, route, start) and not route.has(gate) {
        can_avoid(site, gate, end)
      }
    }
  } by {
    goes_on(site, gate, route, start, end)
  }
}

proof fn home_needs_no_other(survey: Survey, gate: Int) {
  require needs(survey, 0, gate)
  claim gate == 0

  only_home_is_first(survey, 0)
}

// A page passes each gate that it needs, and the pages that it passes first need that gate too.
proof fn passes_what_it_needs(survey: Survey, gates: [Int], page: Int, gate: Int, between: Int) {
  require are_fair_guesses(survey, gates) and needs(survey, page, gate)
  claim passes(gates, page, gate)
  claim if passes(gates, page, between) and between >= gate { needs(survey, between, gate) }
  decreases max(page, 0)

  if page == 0 { home_needs_no_other(survey, gate) }
  if page != gate {
    passes_what_it_needs(survey, gates, gates[page], gate, between)
  }
}

proof fn moved_guess_is_fair(survey: Survey, gates: [Int], from: Int, to: Int, moved: Int) {
  require are_fair_guesses(survey, gates) and is_numbered_click(survey, from, to)
  require passes(gates, from, moved)
  require every gate in 0..gates.size {
    if passes(gates, from, gate) and passes(gates, gates[to], gate) { gate <= moved }
  }

  claim is_fair(survey, to, moved)

  a_click_is_fair(survey, from, to)
  prove every gate in 0..gates.size {
    if gate != to and needs(survey, to, gate) { needs(survey, moved, gate) }
  } by {
    passes_what_it_needs(survey, gates, from, gate, moved)
    passes_what_it_needs(survey, gates, gates[to], gate, moved)
  }
}

// Once no link gets round a gate, nor does any route.
proof fn no_way_round(survey: Survey, gates: [Int], route: [Address], page: Int, gate: Int) {
  require is_tree(gates) and gates.size == survey.routes.size and are_settled(survey, gates)
  require 0 <= page < gates.size and 0 <= gate and passes(gates, page, gate)
  require is_route(survey.site, route, survey.routes.key_at(page))
  require every step in route { survey.routes.has(step) }
  claim route.has(survey.routes.key_at(gate))
  decreases route.size

  if route.size == 1 {
    only_home_is_first(survey, page)
  } else if page != gate and survey.routes.position(route[route.size - 2]) is some(from) {
    passes_on(gates, from, gates[page], gate)
    no_way_round(survey, gates, route[..route.size - 1], from, gate)
  }
}

proof fn reaches_each_step(survey: Survey, route: List<Address>, page: Address) {
  require is_route(survey.site, route, page)
  claim every step in route { survey.routes.has(step) }

  prove every i, step in route { survey.routes.has(step) } by {
    prove is_route(survey.site, route[..i + 1], step)
  }
}

// So in the end a page passes just the pages that it needs.
proof fn gates_are_exact(survey: Survey, gates: [Int], page: Int, gate: Int) {
  require are_fair_guesses(survey, gates) and are_settled(survey, gates)
  require 0 <= page < gates.size and 0 <= gate < gates.size
  claim (page != gate and passes(gates, page, gate))
    == depends_on(survey.site, survey.routes.key_at(page), survey.routes.key_at(gate))

  if needs(survey, page, gate) { passes_what_it_needs(survey, gates, page, gate, gate) }
  prove every route: List<Address> {
    if passes(gates, page, gate) and is_route(survey.site, route, survey.routes.key_at(page)) {
      route.has(survey.routes.key_at(gate))
    }
  } by {
    reaches_each_step(survey, route, survey.routes.key_at(page))
    no_way_round(survey, gates, route, page, gate)
  }
}

proof fn counts_dependents(
  survey: Survey,
  gates: [Int],
  gate: Int,
  address: Address,
  pages: [Address],
) {
  require are_fair_guesses(survey, gates) and are_settled(survey, gates)
  require 0 <= gate < gates.size and pages.size <= gates.size
  require every i, page in pages { page == survey.routes.key_at(i) }
  require address == survey.routes.key_at(gate)
  claim range_list(0, pages.size).count(page => page != gate and passes(gates, page, gate))
    == pages.count(page => depends_on(survey.site, page, address))

  if pages.size > 0 {
    counts_dependents(survey, gates, gate, address, pages[..pages.size - 1])
    gates_are_exact(survey, gates, pages.size - 1, gate)
  }
}

proof fn unreached_has_none(survey: Survey, gate: Address) {
  require not survey.routes.has(gate)
  claim survey.routes.keys().count(page => depends_on(survey.site, page, gate)) == 0

  prove every page, route in survey.routes { can_avoid(survey.site, gate, page) } by {
    reaches_each_step(survey, route, page)
  }
}

spec fn is_without(before: Website, after: Website, gate: Address) -> Bool {
  after.home == before.home
    and identical(after.rules, before.rules)
    and (every page: Address {
      after.pages.has(page) == (before.pages.has(page) and page != gate)
    })
    and every link: Link {
      after.links.has(link) == (before.links.has(link) and link.from != gate)
    }
}

// The routes that outlast a page are just those that went round it.
proof fn keeps_ways_round(
  before: Website,
  after: Website,
  gate: Address,
  route: [Address],
  page: Address,
) {
  require is_without(before, after, gate)
  claim is_route(after, route, page) == (is_route(before, route, page) and not route.has(gate))

  prove every i in 1..route.size {
    is_click(after, route[i - 1], route[i])
      == (is_click(before, route[i - 1], route[i]) and route[i - 1] != gate and route[i] != gate)
  }
}

proof fn is_stranded_if_dependent(before: Website, after: Website, gate: Address, page: Address) {
  require is_without(before, after, gate)
  claim is_stranded(before, after, page) == depends_on(before, page, gate)

  prove every route: List<Address> {
    is_route(after, route, page) == (is_route(before, route, page) and not route.has(gate))
  } by {
    keeps_ways_round(before, after, gate, route, page)
  }
}

proof fn strands_its_dependents(
  before: Survey,
  after: Website,
  gate: Address,
  stranded: [Address],
) {
  require is_without(before.site, after, gate) and stranded.all_distinct(page => page)
  require every page: Address { stranded.has(page) == is_stranded(before.site, after, page) }
  claim stranded.size == before.routes.keys().count(page => depends_on(before.site, page, gate))

  dependents = before.routes.keys().filter(page => depends_on(before.site, page, gate))
  prove every page: Address { stranded.has(page) == dependents.has(page) } by {
    is_stranded_if_dependent(before.site, after, gate, page)
  }

  pigeonhole(stranded, page => page, dependents)
  pigeonhole(dependents, page => page, stranded)
}
