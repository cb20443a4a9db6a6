// How many pages each page would strand if it alone were retired. Trying each in turn is too slow
// for a large site, so this builds the tree of dominators instead.
import ./redirects { Address }
import ./survey { Survey }

// A page that can't be reached strands nothing, and is left out.
pub fn count_dependents(survey: Survey) -> Map<Address, Int> {
  // The routes are in order of depth, so a page's number is higher than that of any on its route.
  var numbers = Map<Address, Int>()
  for page, _ in survey.routes { numbers[page] = numbers.size }

  gates = find_gates(survey, numbers)
  var counts = List.filled(gates.size, 0)
  for page in reverse 1..gates.size { counts[gates[page]] += counts[page] + 1 }
  Map.of(numbers.keys(), page => (page, counts[numbers[page]]))
}

// A page's gate is the last page that every route to it passes through. The first guess is the one
// before it on its shortest route, and each link that gets round that moves the guess toward home.
fn find_gates(survey: Survey, numbers: Map<Address, Int>) -> List<Int> {
  clicks = numbered_clicks(survey, numbers)
  var gates = survey.routes.map((_, route) => numbers[route[max(route.size - 2, 0)]])
  loop {
    guesses = copy gates
    for (from, to) in clicks { gates[to] = shared_gate(gates, from, gates[to]) }
    if gates == guesses { return gates }
  }
}

fn numbered_clicks(survey: Survey, numbers: Map<Address, Int>) -> List<(Int, Int)> {
  var clicks = List<(Int, Int)>()
  for page, exits in survey.site.exits() {
    from = numbers.get(page) else continue
    for to in exits { clicks.push((from, numbers[to])) }
  }

  clicks
}

fn shared_gate(gates: [Int], first: Int, second: Int) -> Int {
  var a = first, b = second
  while a != b {
    if a > b { a = gates[a] } else { b = gates[b] }
  }

  a
}

// The pages with the most dependents. The first count is home's, which is left out as no surprise.
pub fn most_relied_on(counts: Map<Address, Int>, most: Size) -> List<Address> {
  pages = counts.keys()[min(1, counts.size)..].filter(page => counts[page] > 0)
  pages.sorted_by(page => -counts[page])[..min(most, pages.size)]
}
