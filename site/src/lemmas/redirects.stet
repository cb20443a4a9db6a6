part of redirects

internal proof fn has_one_winner(rules: Rules, address: Address, from: Address, other: Address) {
  require wins(rules, from, address) and wins(rules, other, address)
  claim from == other
}

// A visitor who's forwarded arrives just where the next address does.
internal proof fn takes_hop(
  rules: Rules,
  from: Address,
  address: Address,
  next: Address,
  end: Address,
  hops: Int,
  spare: Int,
) {
  require is_hop(rules, from, address, next)
  claim arrives(rules, address, end, hops, spare)
    == (hops > 0 and arrives(rules, next, end, hops - 1, spare - Int(is_pattern(from))))
}

internal proof fn shows_way(rules: Rules, start: Address, end: Address, hops: Hops, spare: Int) {
  require arrives(rules, start, end, hops.count, spare)
  claim gets_to(rules, start, end, spare)
}

proof fn keeps_ends(rules: Rules, from: Address, address: Address, next: Address, spare: Int) {
  require is_hop(rules, from, address, next)

  spec left = spare - Int(is_pattern(from))
  claim every end: Address {
    gets_to(rules, address, end, spare) == gets_to(rules, next, end, left)
  }

  prove every end: Address {
    every hops: Hops {
      if arrives(rules, address, end, hops.count, spare) { gets_to(rules, next, end, left) }
    }
  } by {
    takes_hop(rules, from, address, next, end, hops.count, spare)
    shows_way(rules, next, end, Hops { count: hops.count - 1 }, left)
  }

  prove every end: Address {
    every hops: Hops {
      if arrives(rules, next, end, hops.count, left) { gets_to(rules, address, end, spare) }
    }
  } by {
    has_room(rules, next, end, hops.count, left, max(hops.count, 0), left)
    takes_hop(rules, from, address, next, end, max(hops.count, 0) + 1, spare)
    shows_way(rules, address, end, Hops { count: max(hops.count, 0) + 1 }, spare)
  }
}

// Allowing more hops makes no difference to a visitor who arrives.
internal proof fn has_room(
  rules: Rules,
  start: Address,
  end: Address,
  hops: Int,
  spare: Int,
  more_hops: Int,
  more_spare: Int,
) {
  require arrives(rules, start, end, hops, spare) and hops <= more_hops and spare <= more_spare
  claim arrives(rules, start, end, more_hops, more_spare)
  decreases max(hops, 0)

  prove every from, _ in rules {
    every next: Address {
      if is_hop(rules, from, start, next) { arrives(rules, start, end, more_hops, more_spare) }
    }
  } by {
    cost = Int(is_pattern(from))
    has_room(rules, next, end, hops - 1, spare - cost, more_hops - 1, more_spare - cost)
  }
}

// An address that has no rule is its own one and only end.
proof fn has_arrived(rules: Rules, address: Address, spare: Int) {
  require not has_rule(rules, address) and spare >= 0
  claim every end: Address { gets_to(rules, address, end, spare) == (end == address) }
}

pub proof fn has_one_end(rules: Rules, start: Address, end: Address, other: Address) {
  require ends_at(rules, start, end) and ends_at(rules, start, other)
  claim end == other

  prove every hops: Hops {
    every others: Hops {
      if arrives(rules, start, end, hops.count, most_pattern_hops)
          and arrives(rules, start, other, others.count, most_pattern_hops) {
        end == other
      }
    }
  } by {
    arrives_once(rules, start, end, other, hops.count, others.count, most_pattern_hops)
  }
}

proof fn arrives_once(
  rules: Rules,
  start: Address,
  end: Address,
  other: Address,
  hops: Int,
  others: Int,
  spare: Int,
) {
  require arrives(rules, start, end, hops, spare) and arrives(rules, start, other, others, spare)
  claim end == other
  decreases max(hops, 0)

  prove every from, _ in rules {
    every next: Address {
      if is_hop(rules, from, start, next) { end == other }
    }
  } by {
    takes_hop(rules, from, start, next, end, hops, spare)
    arrives_once(rules, next, end, other, hops - 1, others - 1, spare - Int(is_pattern(from)))
  }
}

// Whether an address is forwarded to one of a set, or to `last`.
spec fn goes_into(rules: Rules, address: Address, ring: Set<Address>, last: Address) -> Bool {
  any from, _ in rules {
    any next: Address {
      is_hop(rules, from, address, next) and (next == last or ring.has(next))
    }
  }
}

// Nobody gets out of a set of addresses that all forward to each other.
proof fn never_escapes(
  rules: Rules,
  start: Address,
  ring: Set<Address>,
  last: Address,
  end: Address,
  hops: Int,
  spare: Int,
) {
  require ring.has(start) and ring.has(last)
  require every address in ring { goes_into(rules, address, ring, last) }
  claim not arrives(rules, start, end, hops, spare)
  decreases max(hops, 0)

  prove every from, _ in rules {
    every next: Address {
      if is_hop(rules, from, start, next) and ring.has(next) {
        not arrives(rules, start, end, hops, spare)
      }
    }
  } by {
    if hops > 0 {
      never_escapes(rules, next, ring, last, end, hops - 1, spare - Int(is_pattern(from)))
    }
  }
}

proof fn never_gets_there(rules: Rules, start: Address, ring: Set<Address>, spare: Int) {
  require spare < 0 or ring.has(start)
  require every address in ring { goes_into(rules, address, ring, start) }
  claim every end: Address { not gets_to(rules, start, end, spare) }

  prove every end: Address {
    every hops: Hops { not arrives(rules, start, end, hops.count, spare) }
  } by {
    if spare >= 0 {
      never_escapes(rules, start, ring, start, end, hops.count, spare)
    }
  }
}
