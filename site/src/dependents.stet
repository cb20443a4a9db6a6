// How many pages each page would strand if it alone were retired. Trying each in turn is too slow
// for a large site, so this builds the tree of dominators instead.
import ./addresses { Address }
import ./depth { is_route }
import ./gates { count_behind, is_tree, passes, passes_on, shared_gate }
import ./redirects
import ./retirement { Impact, Plan, is_stranded, retire }
import ./survey { Survey, can_reach }
import ./website { Link, Website, is_click }

part lemmas/dependents

spec fn can_avoid(site: Website, gate: Address, page: Address) -> Bool {
  opaque
  any route: List<Address> { is_route(site, route, page) and not route.has(gate) }
}

// Whether a page can be reached, but only by way of another.
spec fn depends_on(site: Website, page: Address, gate: Address) -> Bool {
  page != gate and can_reach(site, page) and not can_avoid(site, gate, page)
}

// A page that can't be reached strands nothing, and is left out.
pub fn count_dependents(survey: Survey) -> Map<Address, Int> {
  claim every gate: Address {
    (result.get(gate) else 0)
      == survey.routes.keys().count(page => depends_on(survey.site, page, gate))
  }

  gates = find_gates(survey)
  counts = count_behind(gates)
  prove every gate: Address {
    survey.routes.keys().count(page => depends_on(survey.site, page, gate))
      == if survey.routes.position(gate) is some(number) { counts[number] } else { 0 }
  } by {
    if survey.routes.position(gate) is some(number) {
      counts_dependents(survey, gates, number, gate, survey.routes.keys())
    } else {
      unreached_has_none(survey, gate)
    }
  }

  Map.of(survey.routes.keys(), page => (page, counts[number_of(survey, page)]))
}

// The count beside a page is the number that the preview strands if just that page is retired.
pub proof fn agrees_with_the_preview(before: Survey, after: Survey, plan: Plan, gate: Address) {
  require plan.has(gate) and every page, heir in plan { page == gate and heir is none }
  require identical(after.site, retire(before.site, plan))
  claim if count_dependents(before) returns counts and Impact(before, after) returns impact {
    (counts.get(gate) else 0) == impact.stranded.size
  }

  if Impact(before, after) returns impact {
    strands_its_dependents(before, after.site, gate, impact.stranded)
  }
}

// The routes are in order of depth, so a page's number is higher than that of any on its route.
fn number_of(survey: Survey, page: Address) -> Int {
  survey.routes.position(page) else panic("the page can be reached")
}

spec fn is_numbered_click(survey: Survey, from: Int, to: Int) -> Bool {
  0 <= from < survey.routes.size
    and 0 <= to < survey.routes.size
    and is_click(survey.site, survey.routes.key_at(from), survey.routes.key_at(to))
}

// A page's gate is the last page that every route to it passes through. The first guess is the one
// before it on its shortest route, and each link that gets round that moves the guess toward home.
fn find_gates(survey: Survey) -> List<Int> {
  claim terminates
  claim are_fair_guesses(survey, result) and are_settled(survey, result)

  clicks = numbered_clicks(survey)
  var gates = List.filled_by(survey.routes.size, page => first_guess(survey, page))
  loop {
    decreases gates.sum()

    // A guess never goes too far, so once no link gets round any, they're all right.
    invariant are_fair_guesses(survey, gates)

    guesses = copy gates
    for at, (from, to) in clicks {
      invariant gates.sum() < guesses.sum()
        or (gates == guesses
          and every click in clicks[..at] { passes(guesses, click.0, guesses[click.1]) })

      gate = shared_gate(gates, from, gates[to])
      proof moved_guess_is_fair(survey, gates, from, to, gate)
      gates[to] = gate
    }

    if gates == guesses { return gates }
  }
}

fn first_guess(survey: Survey, page: Int) -> Int {
  require 0 <= page < survey.routes.size
  claim if page == 0 {
    result == 0
  } else {
    result < page and is_numbered_click(survey, result, page)
  }

  proof only_home_is_first(survey, page)
  route = survey.routes.value_at(page)
  if route.size == 1 { return 0 }
  proof last_click_goes_deeper(survey, page)
  number_of(survey, route[route.size - 2])
}

spec fn are_numbered_clicks(survey: Survey, clicks: [(Int, Int)]) -> Bool {
  (every click in clicks { is_numbered_click(survey, click.0, click.1) })
    and every from in 0..survey.routes.size {
      every to in 0..survey.routes.size {
        if is_numbered_click(survey, from, to) { clicks.has((from, to)) }
      }
    }
}

fn numbered_clicks(survey: Survey) -> List<(Int, Int)> {
  claim are_numbered_clicks(survey, result)

  exits = survey.site.exits()
  var clicks = List<(Int, Int)>()
  for from in 0..survey.routes.size {
    invariant every click in clicks { is_numbered_click(survey, click.0, click.1) }
    invariant every done in 0..from {
      every to in 0..survey.routes.size {
        if is_numbered_click(survey, done, to) { clicks.has((done, to)) }
      }
    }

    pages = exits.get(survey.routes.key_at(from)) else continue
    clicks.append(pages.map(to => (from, number_of(survey, to))))
  }

  clicks
}

// The pages with the most dependents. The first count is home's, which is left out as no surprise.
pub fn most_relied_on(counts: Map<Address, Int>, most: Size) -> List<Address> {
  pages = counts.keys()[min(1, counts.size)..].filter(page => counts[page] > 0)
  pages.sorted_by(page => -counts[page])[..min(most, pages.size)]
}
