// Redirects, and following them to where they end.
import ./addresses { Address }
import ./patterns { Splat, folder_of, is_pattern, matches }

part lemmas/redirects

// After a 307 or a 308, a browser posts a form again at the new address. After the others it only
// asks for the page.
pub table Status    | code: Int | is_permanent: Bool | resends_form: Bool {
  moved_permanently | 301       | true               | false
  found             | 302       | false              | false
  see_other         | 303       | false              | false
  temporary         | 307       | false              | true
  permanent         | 308       | true               | true
}

// Where a rule sends its visitors. Only `to` is followed. The fragment, and a query that was left
// off to find that address, as in #prices and ?from=old, are set aside for the cleaned list to
// keep. A server may pass such a query on, and then it can pick the page at the end of the chain,
// so shortening has to look out for that.
pub data Rule {
  to: Address,
  query: Text = "",
  fragment: Text = "",
  status: Status = :moved_permanently,
  splat: Splat? = none,
}

// Each rule is filed under its old address, which may be a pattern. A pattern also serves as a
// made-up address under itself, since no other rule can single out one that ends in /*.
pub type Rules = Map<Address, Rule>

// A browser gives up on a visitor whom patterns forward more often than this.
internal const most_pattern_hops = 20

pub spec fn has_rule<R>(rules: Map<Address, R>, address: Address) -> Bool {
  any from, _ in rules { matches(from, address) }
}

// Whether the rule that's filed under `from` is the one that forwards an address. The narrowest
// that matches is also the first, since a rule that an earlier one covers is skipped as it's read.
pub spec fn wins<R>(rules: Map<Address, R>, from: Address, address: Address) -> Bool {
  opaque
  rules.has(from) and matches(from, address) and every other, _ in rules {
    if is_pattern(from) and matches(other, address) {
      is_pattern(other) and other.size <= from.size
    }
  }
}

// Whether a rule sends a visitor who asks for `address` on to `next`.
pub spec fn sends(from: Address, rule: Rule, address: Address, next: Address) -> Bool {
  opaque
  splat = rule.splat else return next == rule.to
  if not is_pattern(from) { return next == rule.to }
  rest = address.bytes[min(from.size - 1, address.size)..]
  patterns.is_filled(splat, rule.to, rest, next)
}

pub spec fn is_hop(rules: Rules, from: Address, address: Address, next: Address) -> Bool {
  rules.has(from) and wins(rules, from, address) and sends(from, rules[from], address, next)
}

// A number of hops, which has no upper limit.
pub spec data Hops { count: Int }

// Whether a visitor gets to an address that isn't forwarded in no more than `hops` hops, of which
// no more than `spare` are by patterns.
pub spec fn arrives(rules: Rules, start: Address, end: Address, hops: Int, spare: Int) -> Bool {
  decreases max(hops, 0)

  if spare < 0 { return false }
  if not has_rule(rules, start) { return start == end }
  hops > 0 and any from, _ in rules {
    any next: Address {
      is_hop(rules, from, start, next)
        and arrives(rules, next, end, hops - 1, spare - Int(is_pattern(from)))
    }
  }
}

// The same, after any number of hops.
pub spec fn gets_to(rules: Rules, start: Address, end: Address, spare: Int) -> Bool {
  opaque
  any hops: Hops { arrives(rules, start, end, hops.count, spare) }
}

// Whether `end` is the final destination of a visitor who asks for `start`.
pub spec fn ends_at(rules: Rules, start: Address, end: Address) -> Bool {
  gets_to(rules, start, end, most_pattern_hops)
}

// Whether a visitor who asks for `start` is forwarded forever, or until the browser gives up.
pub spec fn loops(rules: Rules, start: Address) -> Bool {
  every end: Address { not ends_at(rules, start, end) }
}

// The old address or the pattern whose rule forwards an address. That doesn't depend on where the
// rules lead, so it can be asked of those that are still being read.
pub fn forwarder<R>(rules: Map<Address, R>, address: Address) -> Address? {
  claim (result is none) == not has_rule(rules, address)
  claim if result is some(from) { rules.has(from) and wins(rules, from, address) }

  if rules.has(address) { return address }
  for at in reverse 0..address.size {
    // None of the longer patterns matches.
    invariant every from, _ in rules { not matches(from, address) or from.size - 2 < at }

    if address[at] != '/' { continue }
    pattern = "{address[..at]}/*"
    if rules.has(pattern) and is_pattern(pattern) { return pattern }
  }

  none
}

pub fn is_forwarded(rules: Rules, address: Address) -> Bool {
  claim result == has_rule(rules, address)

  forwarder(rules, address) is not none
}

// The narrowest pattern that matches an address, whatever its query.
pub fn pattern_over<R>(rules: Map<Address, R>, address: Str) -> Address? {
  // The address may have an exact rule, which would win. So this asks about a made-up one in the
  // same folder, which the same patterns match, and no exact rule can.
  (folder, _) = address.cut('?').0.cut_last('/')
  forwarder(rules, "{folder}/*")
}

internal fn next_address(from: Address, rule: Rule, address: Address) -> Address {
  claim sends(from, rule, address, result)

  if rule.splat is some(splat) and is_pattern(from) {
    splat.fill(rule.to, address[folder_of(from).size..])
  } else {
    rule.to
  }
}

// `hops` has each address that a visitor is sent on to. A loop has no end, and its hops stop at the
// first address that comes round again, or where the browser gives up.
pub data Chain { hops: List<Address>, end: Address? }

pub spec fn are_hops(rules: Rules, start: Address, hops: [Address]) -> Bool {
  every i, hop in hops {
    any from, _ in rules {
      is_hop(rules, from, if i == 0 { start } else { hops[i - 1] }, hop)
    }
  }
}

pub fn follow(rules: Rules, start: Address) -> Chain {
  claim terminates
  claim (result.end is none) == loops(rules, start)
  claim every end: Address { (result.end == end) == ends_at(rules, start, end) }
  claim are_hops(rules, start, result.hops)
  claim if result.end is some(end) {
    end == (result.hops.last() else start) and not has_rule(rules, end)
  }

  var hops = List<Address>(), passed = Set<Address>(), here = start, spare = most_pattern_hops
  while spare >= 0 and not passed.has(here) {
    decreases spare + 1 + rules.keys().count(address => not passed.has(address))

    // The visitor ends wherever the hops that are left would take them from here.
    invariant every end: Address {
      ends_at(rules, start, end) == gets_to(rules, here, end, spare)
    }

    // If they come back to an address that they've passed, there's no way out.
    invariant every address in passed { goes_into(rules, address, passed, here) }

    from = forwarder(rules, here) else {
      proof has_arrived(rules, here, spare)
      return Chain { hops, end: here }
    }

    next = next_address(from, rules[from], here)
    proof keeps_ends(rules, from, here, next, spare)
    if is_pattern(from) { spare -= 1 }
    passed.add(here)
    here = next
    hops.push(here)
  }

  proof never_gets_there(rules, here, passed, spare)
  Chain { hops, end: none }
}
