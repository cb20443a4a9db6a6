part of gates

// Whether a page is in a gate's count, once those from `done` up have handed their counts on.
spec fn is_carried(gates: [Int], done: Int, gate: Int, page: Int) -> Bool {
  claim if result { gate < page }
  decreases max(page, 0)

  done <= page
    and 0 < page < gates.size
    and 0 <= gates[page] < page
    and (gates[page] == gate or is_carried(gates, done, gate, gates[page]))
}

// How many of the pages below `end` are.
spec fn carried(gates: [Int], done: Int, gate: Int, end: Int) -> Int {
  if end <= 0 { return 0 }
  carried(gates, done, gate, end - 1) + Int(is_carried(gates, done, gate, end - 1))
}

proof fn none_is_carried(gates: [Int], gate: Int, end: Int) {
  claim carried(gates, max(gates.size, 1), gate, end) == 0

  if end > 0 { none_is_carried(gates, gate, end - 1) }
}

// When `next` hands its count on, its gate gains it and the pages that it had, and had none of
// them.
proof fn carries_one(gates: [Int], next: Int, gate: Int, page: Int) {
  require is_tree(gates) and 0 < next < gates.size
  claim Int(is_carried(gates, next, gate, page))
    == Int(is_carried(gates, next + 1, gate, page))
      + if gate == gates[next] {
        Int(page == next) + Int(is_carried(gates, next + 1, next, page))
      } else {
        0
      }

  decreases max(page, 0)

  if 0 < page < gates.size { carries_one(gates, next, gate, gates[page]) }
}

proof fn carries_on(gates: [Int], next: Int, gate: Int, end: Int) {
  require is_tree(gates) and 0 < next < gates.size
  claim carried(gates, next, gate, end)
    == carried(gates, next + 1, gate, end)
      + if gate == gates[next] { Int(next < end) + carried(gates, next + 1, next, end) } else { 0 }

  if end > 0 {
    carries_on(gates, next, gate, end - 1)
    carries_one(gates, next, gate, end - 1)
  }
}

// In the end, a page is in the count of each other page that it passes.
proof fn is_carried_home(gates: [Int], gate: Int, page: Int) {
  claim is_carried(gates, 1, gate, page) == (page != gate and passes(gates, page, gate))
  decreases max(page, 0)

  if 0 < page < gates.size and 0 <= gates[page] < page { is_carried_home(gates, gate, gates[page]) }
}

proof fn all_are_carried(gates: [Int], gate: Int, end: Int) {
  require end >= 0
  claim carried(gates, 1, gate, end)
    == range_list(0, end).count(page => page != gate and passes(gates, page, gate))

  if end > 0 {
    all_are_carried(gates, gate, end - 1)
    is_carried_home(gates, gate, end - 1)
  }
}
