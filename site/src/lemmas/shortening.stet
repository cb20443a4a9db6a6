part of shortening

// Whether a rule is for just a part of what a pattern matches.
spec fn is_part_of(from: Address, pattern: Address) -> Bool {
  from.starts_with(folder_of(pattern)) and from != pattern
}

// Whether an address is a pattern's folder, and then `rest`.
spec fn is_under(address: Address, pattern: Address, rest: [u8]) -> Bool {
  opaque
  is_pattern(pattern) and address.bytes == folder_of(pattern).bytes + rest
}

// An address meets the same rule as the made-up one beside it, unless another singles it out.
proof fn meets_the_same(
  rules: Rules,
  pattern: Address,
  address: Address,
  rest: [u8],
  from: Address,
  other: Address,
) {
  require is_under(address, pattern, rest)
  require wins(rules, from, pattern) and wins(rules, other, address)
  claim other == from or is_part_of(other, pattern)
}

// That rule then keeps them side by side.
proof fn moves_alike(
  from: Address,
  rule: Rule,
  splat: Splat,
  pattern: Address,
  address: Address,
  rest: [u8],
  next_pattern: Address,
  next: Address,
) {
  require is_under(address, pattern, rest) and matches(from, pattern)
  require rule.splat == splat and splat.named.is_empty()
  require sends(from, rule, pattern, next_pattern) and sends(from, rule, address, next)
  claim patterns.is_filled(splat, next_pattern, rest, next)
}

proof fn stays_under(splat: Splat, pattern: Address, rest: [u8], address: Address) {
  require splat.is_plain(pattern) and patterns.is_filled(splat, pattern, rest, address)
  claim is_under(address, pattern, rest)
}

spec fn passes_rest_on(met: [Rule], count: Int) -> Bool {
  every i, rule in met { i >= count or rule.splat is not none }
}

// Whether nothing parts a pattern's addresses between one hop and the next.
spec fn is_shared(rules: Rules, before: Rule, next: Rule) -> Bool {
  opaque
  (before.splat is some(splat) and splat.is_plain(before.to))
    and (next.splat is none or (next.splat is some(its) and its.named.is_empty()))
    and every from, _ in rules { not is_part_of(from, before.to) }
}

spec fn are_shared(rules: Rules, met: [Rule], count: Int) -> Bool {
  every i in 1..met.size {
    if i < count and passes_rest_on(met, i) { is_shared(rules, met[i - 1], met[i]) }
  }
}

spec fn fills_alike(splat: Splat, rule: Rule) -> Bool {
  rule.splat is some(its) and splat == Splat { ..its, mark: splat.mark }
}

// Whether a visitor is where a hop puts the rest of their path, if that's still being passed on.
spec fn is_beside(hop: Rule, has_rest: Bool, rest: [u8], address: Address) -> Bool {
  opaque
  if has_rest and hop.splat is some(splat) {
    patterns.is_filled(splat, hop.to, rest, address)
  } else {
    address == hop.to
  }
}

// A visitor who's at the made-up address, or beside it with the same rule, takes its next hop too.
proof fn follows_hop(
  rules: Rules,
  here: Address,
  hop: Rule,
  has_rest: Bool,
  rest: [u8],
  visitor: Address,
  end: Address,
  hops: Int,
  spare: Int,
) {
  require is_met(rules, here, hop) and arrives(rules, visitor, end, hops, spare)
  require has_rest or visitor == here
  require if has_rest {
    is_under(visitor, here, rest)
      and (hop.splat is none or (hop.splat is some(its) and its.named.is_empty()))
      and every from, _ in rules {
        if wins(rules, from, visitor) { not is_part_of(from, here) }
      }
  }

  spec left = spare - Int(is_pattern(here) and rules.has(here))
  spec goes_on = any next: Address {
    is_beside(hop, has_rest, rest, next) and arrives(rules, next, end, hops - 1, left)
  }

  claim goes_on

  prove every from, rule in rules {
    if is_hop(rules, from, here, hop.to) and hop.splat == rule.splat { goes_on }
  } by {
    prove matches(from, visitor)
    prove every other, _ in rules {
      every next: Address {
        if is_hop(rules, other, visitor, next) { goes_on }
      }
    } by {
      if has_rest {
        meets_the_same(rules, here, visitor, rest, from, other)
        if rule.splat is some(splat) {
          moves_alike(from, rule, splat, here, visitor, rest, hop.to, next)
        }
      }

      takes_hop(rules, other, visitor, next, end, hops, spare)
      has_room(rules, next, end, hops - 1, spare - Int(is_pattern(other)), hops - 1, left)
    }
  }
}

// So each visitor who arrives gets as far as the made-up address does by its shared hops.
proof fn follows_chain(
  rules: Rules,
  start: Address,
  met: [Rule],
  count: Int,
  rest: [u8],
  visitor: Address,
  end: Address,
  hops: Int,
  spare: Int,
) {
  require is_chain(rules, start, met) and 1 <= count <= met.size and wins(rules, start, visitor)
  require arrives(rules, visitor, end, hops, spare)
  require if is_pattern(start) {
    is_under(visitor, start, rest)
      and are_shared(rules, met, count)
      and (met[0].splat is none or (met[0].splat is some(its) and its.named.is_empty()))
  }

  spec left = spare - Int(is_pattern(start))
  spec has_rest = is_pattern(start) and passes_rest_on(met, count - 1)
  spec gets_on = any next: Address {
    is_beside(met[count - 1], has_rest, rest, next) and arrives(rules, next, end, hops - 1, left)
  }

  claim gets_on

  decreases count

  if count == 1 {
    follows_hop(rules, start, met[0], has_rest, rest, visitor, end, hops, spare)
  } else {
    follows_chain(rules, start, met, count - 1, rest, visitor, end, hops, spare)
    (before, hop) = (met[count - 2], met[count - 1])
    had_rest = is_pattern(start) and passes_rest_on(met, count - 2)
    prove every address: Address {
      if is_beside(before, had_rest, rest, address)
          and arrives(rules, address, end, hops - 1, left) {
        gets_on
      }
    } by {
      if has_rest and before.splat is some(splat) { stays_under(splat, before.to, rest, address) }
      follows_hop(rules, before.to, hop, has_rest, rest, address, end, hops - 1, left)

      less = left - Int(is_pattern(before.to) and rules.has(before.to))
      prove every next: Address {
        if arrives(rules, next, end, hops - 2, less) { arrives(rules, next, end, hops - 1, left) }
      } by {
        has_room(rules, next, end, hops - 2, less, hops - 1, left)
      }
    }
  }
}

proof fn is_safe_once_merged(rules: Rules, start: Address, met: [Rule], count: Int, merged: Rule) {
  require rules.has(start) and is_chain(rules, start, met) and 1 <= count <= met.size
  require merged.to == met[count - 1].to
  require if is_pattern(start) {
    count > 1
      and are_shared(rules, met, count)
      and (merged.splat is none) == not passes_rest_on(met, count)
      and (merged.splat is none
        or (merged.splat is some(splat) and fills_alike(splat, met[count - 1])))
  }

  claim is_safe(rules, start, merged)

  prove every visitor: Address {
    every end: Address {
      every room: Room {
        if wins(rules, start, visitor) and arrives(rules, visitor, end, room.hops, room.spare) {
          still_arrives(rules, start, merged, visitor, end, room.hops, room.spare)
        }
      }
    }
  } by {
    rest = visitor.bytes[min(max(start.size - 1, 0), visitor.size)..]
    follows_chain(rules, start, met, count, rest, visitor, end, room.hops, room.spare)
  }
}

proof fn is_safe_as_written(rules: Rules, from: Address) {
  require rules.has(from)
  claim is_safe(rules, from, rules[from])
}

// Whether a pattern's addresses go the way of its made-up one for `spare` more hops, or until they
// all come to one address, apart from those that meet a doomed rule.
spec fn stay_together(rules: Rules, pattern: Address, doomed: Set<Address>, spare: Int) -> Bool {
  decreases max(spare + 1, 0)

  if spare < 0 { return true }
  (every from, _ in rules { doomed.has(from) or not is_part_of(from, pattern) })
    and any from, rule in rules {
      wins(rules, from, pattern)
        and (rule.splat is none or any next: Address {
          sends(from, rule, pattern, next)
            and (rule.splat is some(splat) and splat.is_plain(next))
            and stay_together(rules, next, doomed, spare - 1)
        })
    }
}

// Whether nobody who starts at a doomed rule arrives in so many hops.
spec fn none_arrives(rules: Rules, doomed: Set<Address>, end: Address, hops: Int) -> Bool {
  opaque
  every from in doomed {
    every address: Address {
      if wins(rules, from, address) { not arrives(rules, address, end, hops, most_pattern_hops) }
    }
  }
}

// If an address that's beside a made-up one arrives, then so does that one.
proof fn arrives_too(
  rules: Rules,
  doomed: Set<Address>,
  pattern: Address,
  rest: [u8],
  visitor: Address,
  end: Address,
  hops: Int,
  spare: Int,
) {
  require is_under(visitor, pattern, rest) and stay_together(rules, pattern, doomed, spare)
  require arrives(rules, visitor, end, hops, spare)
  require spare <= most_pattern_hops
  require every fewer: Hops {
    if fewer.count < hops { none_arrives(rules, doomed, end, fewer.count) }
  }

  require wins(rules, pattern, visitor) or none_arrives(rules, doomed, end, hops)

  spec has_arrived_too = arrives(rules, pattern, end, hops, spare)
  claim has_arrived_too

  decreases max(hops, 0)

  has_room(rules, visitor, end, hops, spare, hops, most_pattern_hops)
  prove every from, rule in rules {
    if wins(rules, from, pattern) and rule.splat is none { has_arrived_too }
  } by {
    prove matches(from, visitor)
    prove every other, _ in rules {
      every next: Address {
        if is_hop(rules, other, visitor, next) { has_arrived_too }
      }
    } by {
      if wins(rules, pattern, visitor) { has_one_winner(rules, visitor, pattern, other) }
      meets_the_same(rules, pattern, visitor, rest, from, other)
      takes_hop(rules, from, visitor, next, end, hops, spare)
      takes_hop(rules, from, pattern, next, end, hops, spare)
    }
  }

  prove every from, rule in rules {
    every next_pattern: Address {
      if is_hop(rules, from, pattern, next_pattern)
          and rule.splat is some(splat)
          and splat.is_plain(next_pattern)
          and stay_together(rules, next_pattern, doomed, spare - 1) {
        has_arrived_too
      }
    }
  } by {
    prove matches(from, visitor) and is_pattern(from)
    prove every other, _ in rules {
      every next: Address {
        if is_hop(rules, other, visitor, next) { has_arrived_too }
      }
    } by {
      if wins(rules, pattern, visitor) { has_one_winner(rules, visitor, pattern, other) }
      meets_the_same(rules, pattern, visitor, rest, from, other)
      takes_hop(rules, from, visitor, next, end, hops, spare)
      if rule.splat is some(its) {
        moves_alike(from, rule, its, pattern, visitor, rest, next_pattern, next)
        stays_under(its, next_pattern, rest, next)
      }

      prove none_arrives(rules, doomed, end, Hops { count: hops - 1 }.count)
      arrives_too(rules, doomed, next_pattern, rest, next, end, hops - 1, spare - 1)

      takes_hop(rules, from, pattern, next_pattern, end, hops, spare)
    }
  }
}

spec fn are_doomed(rules: Rules, doomed: Set<Address>) -> Bool {
  every from in doomed {
    loops(rules, from)
      and (not is_pattern(from) or stay_together(rules, from, doomed, most_pattern_hops))
  }
}

proof fn never_arrive(rules: Rules, doomed: Set<Address>, end: Address, hops: Hops) {
  require are_doomed(rules, doomed)
  claim none_arrives(rules, doomed, end, hops.count)
  decreases max(hops.count, 0)

  if hops.count > 0 {
    prove every fewer: Hops {
      if fewer.count < hops.count { none_arrives(rules, doomed, end, fewer.count) }
    } by {
      never_arrive(rules, doomed, end, fewer)
    }
  }

  prove every from in doomed {
    every address: Address {
      if wins(rules, from, address) {
        not arrives(rules, address, end, hops.count, most_pattern_hops)
      }
    }
  } by {
    if arrives(rules, address, end, hops.count, most_pattern_hops) {
      if is_pattern(from) {
        arrives_too(
          rules,
          doomed,
          from,
          address.bytes[from.size - 1..],
          address,
          end,
          hops.count,
          most_pattern_hops,
        )
      }
    }
  }
}

proof fn all_loop(rules: Rules, doomed: Set<Address>) {
  require are_doomed(rules, doomed)
  claim every from in doomed {
    every address: Address {
      if wins(rules, from, address) { loops(rules, address) }
    }
  }

  prove every end: Address {
    every hops: Hops { none_arrives(rules, doomed, end, hops.count) }
  } by {
    never_arrive(rules, doomed, end, hops)
  }
}

// Safe rules get a visitor to the same end, so long as only rules that help nobody are left out.
proof fn keeps_destination(
  rules: Rules,
  shortened: Rules,
  start: Address,
  end: Address,
  hops: Hops,
  spare: Int,
) {
  require arrives(rules, start, end, hops.count, spare) and spare <= most_pattern_hops
  require every from, rule in shortened { rules.has(from) and is_safe(rules, from, rule) }
  require every from, _ in rules {
    shortened.has(from) or every address: Address {
      if wins(rules, from, address) { loops(rules, address) }
    }
  }

  claim arrives(shortened, start, end, hops.count, spare)
  decreases max(hops.count, 0)

  has_room(rules, start, end, hops.count, spare, hops.count, most_pattern_hops)
  shows_way(rules, start, end, hops, most_pattern_hops)
  prove every from, _ in rules {
    if wins(rules, from, start) { arrives(shortened, start, end, hops.count, spare) }
  } by {
    prove shortened.has(from) and wins(shortened, from, start) and hops.count > 0
    left = spare - Int(is_pattern(from))
    goes_safely(rules, from, shortened[from], start, end, Room { hops: hops.count, spare })
    prove every next: Address {
      if sends(from, shortened[from], start, next)
          and arrives(rules, next, end, hops.count - 1, left) {
        arrives(shortened, start, end, hops.count, spare)
      }
    } by {
      keeps_destination(rules, shortened, next, end, Hops { count: hops.count - 1 }, left)
    }
  }
}

proof fn goes_safely(
  rules: Rules,
  from: Address,
  rule: Rule,
  start: Address,
  end: Address,
  room: Room,
) {
  require is_safe(rules, from, rule) and wins(rules, from, start)
  require arrives(rules, start, end, room.hops, room.spare)
  claim still_arrives(rules, from, rule, start, end, room.hops, room.spare)
}
