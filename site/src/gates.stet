// A tree of numbered pages, with home as 0. Each page's parent is called its gate.
part lemmas/gates

pub spec fn is_tree(gates: [Int]) -> Bool {
  every page, gate in gates { 0 <= gate < max(page, 1) }
}

// Whether going from gate to gate, starting at `page`, passes `other`. A page passes itself.
pub spec fn passes(gates: [Int], page: Int, other: Int) -> Bool {
  claim if result { other <= page }
  decreases max(page, 0)

  page == other
    or (0 < page < gates.size and 0 <= gates[page] < page and passes(gates, gates[page], other))
}

pub proof fn passes_on(gates: [Int], page: Int, between: Int, other: Int) {
  require passes(gates, page, between) and passes(gates, between, other)
  claim passes(gates, page, other)
  decreases max(page, 0)

  if page != between { passes_on(gates, gates[page], between, other) }
}

// The first page that two pages both pass on their way home.
pub fn shared_gate(gates: [Int], first: Int, second: Int) -> Int {
  proved require is_tree(gates) and 0 <= first < gates.size and 0 <= second < gates.size

  claim terminates
  claim 0 <= result and passes(gates, first, result) and passes(gates, second, result)
  claim every other: Int {
    passes(gates, result, other) == (passes(gates, first, other) and passes(gates, second, other))
  }

  var a = first, b = second
  while a != b {
    decreases a + b
    invariant 0 <= a < gates.size and 0 <= b < gates.size
    invariant every other: Int {
      (passes(gates, a, other) and passes(gates, b, other))
        == (passes(gates, first, other) and passes(gates, second, other))
    }

    if a > b { a = gates[a] } else { b = gates[b] }
  }

  prove passes(gates, a, a)
  a
}

// How many other pages pass each page.
pub fn count_behind(gates: [Int]) -> List<Int> {
  proved require is_tree(gates)

  claim result.size == gates.size
  claim every gate, count in result {
    count == range_list(0, gates.size).count(page => page != gate and passes(gates, page, gate))
  }

  var counts = List.filled(gates.size, 0)
  prove every gate in 0..gates.size {
    carried(gates, max(gates.size, 1), gate, gates.size) == 0
  } by {
    none_is_carried(gates, gate, gates.size)
  }

  for page in reverse 1..gates.size {
    counts[gates[page]] += counts[page] + 1
    prove every gate, count in counts { count == carried(gates, page, gate, gates.size) } by {
      carries_on(gates, page, gate, gates.size)
    }
  }

  prove every gate, count in counts {
    count == range_list(0, gates.size).count(page => page != gate and passes(gates, page, gate))
  } by {
    all_are_carried(gates, gate, gates.size)
  }

  counts
}
