part of redirects

// More hops make no difference to a visitor who has arrived.
proof fn stays_put(rules: Rules, start: Address, hops: Int, later: Int) {
  require hops <= later and not rules.has(after_hops(rules, start, hops))
  claim after_hops(rules, start, later) == after_hops(rules, start, hops)
  decreases later - hops

  if later > hops { stays_put(rules, start, hops, later - 1) }
}

// An address that has no rule is the one and only end of a chain that gets there.
proof fn arrives(rules: Rules, start: Address, hops: Hops) {
  spec last = after_hops(rules, start, hops.count)

  require not rules.has(last)

  claim not loops(rules, start)
  claim every end: Address { ends_at(rules, start, end) == (end == last) }

  prove every other: Hops {
    if not rules.has(after_hops(rules, start, other.count)) {
      after_hops(rules, start, other.count) == last
    }
  } by {
    stays_put(rules, start, min(hops.count, other.count), max(hops.count, other.count))
  }
}

pub proof fn has_one_end(rules: Rules, start: Address, end: Address, other: Address) {
  require ends_at(rules, start, end) and ends_at(rules, start, other)
  claim end == other

  prove every hops: Hops {
    if after_hops(rules, start, hops.count) == end { end == other }
  } by {
    arrives(rules, start, hops)
  }
}

// Nobody gets out of a set of addresses that all forward to each other.
proof fn never_escapes(rules: Rules, start: Address, ring: Set<Address>, hops: Int) {
  require ring.has(start)
  require every address in ring { rules.get(address) is some(rule) and ring.has(rule.to) }
  claim ring.has(after_hops(rules, start, hops))

  if hops > 0 { never_escapes(rules, start, ring, hops - 1) }
}

// One hop by the shortened rules ends where the whole chain did.
proof fn keeps_destination(rules: Rules, shortened: Rules, start: Address, end: Address) {
  require ends_at(rules, start, end)
  require every from, shortcut in shortened {
    rules.has(from) and ends_at(rules, from, shortcut.to)
  }

  require every from, _ in rules { shortened.has(from) or loops(rules, from) }
  claim ends_at(shortened, start, end)

  prove every hops: Hops {
    if after_hops(rules, start, hops.count) == end {
      not loops(rules, start)
        and every other: Address { ends_at(rules, start, other) == (other == end) }
    }
  } by {
    arrives(rules, start, hops)
  }

  if not rules.has(start) { arrives(rules, start, Hops { count: 0 }) }
  prove after_hops(shortened, start, 1) == end
}
