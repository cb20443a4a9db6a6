// Following redirects, and shortening their chains.
part lemmas/redirects

// A path on the site, such as /visit, or the whole URL of something elsewhere.
pub type Address = Text

pub table Status    | code: Int | is_permanent: Bool {
  moved_permanently | 301       | true
  found             | 302       | false
  see_other         | 303       | false
  temporary         | 307       | false
  permanent         | 308       | true
}

// Where a rule sends its visitors. The query and the fragment, as in ?from=old and #prices, don't
// change which page that is, but the cleaned list has to keep them.
pub data Rule {
  to: Address,
  query: Text = "",
  fragment: Text = "",
  status: Status = :moved_permanently,
}

// Each rule is filed under the old address that it forwards.
pub type Rules = Map<Address, Rule>

// A number of hops, which has no upper limit.
pub spec data Hops { count: Int }

// Where a visitor is after some hops. One who has arrived stays put.
pub spec fn after_hops(rules: Rules, start: Address, hops: Int) -> Address {
  if hops <= 0 { return start }
  before = after_hops(rules, start, hops - 1)
  rules.get(before)?.to else before
}

// Whether `end` is the final destination of a visitor who asks for `start`.
pub spec fn ends_at(rules: Rules, start: Address, end: Address) -> Bool {
  not rules.has(end) and any hops: Hops { after_hops(rules, start, hops.count) == end }
}

// Whether a visitor who asks for `start` is forwarded forever.
pub spec fn loops(rules: Rules, start: Address) -> Bool {
  every hops: Hops { rules.has(after_hops(rules, start, hops.count)) }
}

// `hops` has each address that a visitor is sent on to. A loop has no end, and its hops stop at the
// first address that comes round again.
pub data Chain { hops: List<Address>, end: Address? }

pub fn follow(rules: Rules, start: Address) -> Chain {
  claim terminates
  claim (result.end is none) == loops(rules, start)
  claim every end: Address { (result.end == end) == ends_at(rules, start, end) }

  var hops = List<Address>(), passed = Set<Address>(), here = start
  while not passed.has(here) {
    decreases rules.keys().count(address => not passed.has(address))
    invariant here == after_hops(rules, start, hops.size)
    invariant here == start or passed.has(start)
    invariant every address in passed {
      rules.get(address) is some(its) and (its.to == here or passed.has(its.to))
    }

    rule = rules.get(here) else {
      proof arrives(rules, start, Hops { count: hops.size })
      return Chain { hops, end: here }
    }

    passed.add(here)
    here = rule.to
    hops.push(here)
  }

  prove every later: Hops { passed.has(after_hops(rules, start, later.count)) } by {
    never_escapes(rules, start, passed, later.count)
  }

  Chain { hops, end: none }
}

// Points each rule straight at its final destination. A rule that loops has none, and is left out.
pub fn shorten(rules: Rules) -> Rules {
  // Nobody who used to arrive somewhere now arrives anywhere else.
  claim every start: Address {
    every end: Address {
      if ends_at(rules, start, end) { ends_at(result, start, end) }
    }
  }

  claim every start: Address {
    result.has(start) == (rules.has(start) and not loops(rules, start))
  }

  claim every _, rule in result { not result.has(rule.to) }

  var shortened = Rules()
  for start, rule in rules {
    // Each shortcut so far points at the end of its own chain.
    invariant every from, shortcut in shortened {
      rules.has(from) and ends_at(rules, from, shortcut.to)
    }

    // The only rules that have been passed over are those that loop.
    invariant every from, _ in rules {
      _rest.has(from) or shortened.has(from) or loops(rules, from)
    }

    chain = follow(rules, start)
    end = chain.end else continue
    shortened[start] = Rule { ..merge(rules, rule, chain.hops), to: end }
  }

  prove every start: Address {
    every end: Address {
      if ends_at(rules, start, end) { ends_at(shortened, start, end) }
    }
  } by {
    keeps_destination(rules, shortened, start, end)
  }

  shortened
}

// Makes one rule that does the work of a chain. A browser keeps a fragment until a later hop
// replaces it, and a shortcut mustn't be cached for good if one of its hops was temporary.
fn merge(rules: Rules, first: Rule, hops: [Address]) -> Rule {
  var merged = first
  for hop in hops {
    next = rules.get(hop) else break
    merged.query = next.query
    if not next.fragment.is_empty() { merged.fragment = next.fragment }
    if merged.status.is_permanent and not next.status.is_permanent { merged.status = next.status }
  }

  merged
}
