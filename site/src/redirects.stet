// Following redirects, and shortening their chains.
part lemmas/redirects

// A path on the site, such as /visit, or the whole URL of something elsewhere.
pub type Address = Text

// After a 307 or a 308, a browser posts a form again at the new address. After the others it only
// asks for the page.
pub table Status    | code: Int | is_permanent: Bool | resends_form: Bool {
  moved_permanently | 301       | true               | false
  found             | 302       | false              | false
  see_other         | 303       | false              | false
  temporary         | 307       | false              | true
  permanent         | 308       | true               | true
}

// Where a rule sends its visitors. The query and the fragment, as in ?from=old and #prices, don't
// change which page that is, but the cleaned list has to keep them.
pub data Rule {
  to: Address,
  query: Text = "",
  fragment: Text = "",
  status: Status = :moved_permanently,
}

// Each rule is filed under the old address that it forwards.
pub type Rules = Map<Address, Rule>

// A number of hops, which has no upper limit.
pub spec data Hops { count: Int }

// Where a visitor is after some hops. One who has arrived stays put.
pub spec fn after_hops(rules: Rules, start: Address, hops: Int) -> Address {
  if hops <= 0 { return start }
  before = after_hops(rules, start, hops - 1)
  rules.get(before)?.to else before
}

// Whether `end` is the final destination of a visitor who asks for `start`.
pub spec fn ends_at(rules: Rules, start: Address, end: Address) -> Bool {
  not rules.has(end) and any hops: Hops { after_hops(rules, start, hops.count) == end }
}

// Whether a visitor who asks for `start` is forwarded forever.
pub spec fn loops(rules: Rules, start: Address) -> Bool {
  every hops: Hops { rules.has(after_hops(rules, start, hops.count)) }
}

// Whether these are the rules that a visitor meets, in order, from `start` to the end of its chain.
pub spec fn is_chain(rules: Rules, start: Address, met: [Rule]) -> Bool {
  met.size > 0
    and rules.get(start) == met[0]
    and (every i in 1..met.size { rules.get(met[i - 1].to) == met[i] })
    and not rules.has(met[met.size - 1].to)
}

// Whether one rule does the work of several in a row.
pub spec fn stands_for(shortcut: Rule, met: [Rule]) -> Bool {
  last = met.last() else return false
  shortcut.to == last.to
    and is_latest_query(shortcut.query, met)
    and is_latest_fragment(shortcut.fragment, met)
    and suits(shortcut.status, met)
}

// A server passes a query on until a later hop gives another. One that's part of a hop's `to` is
// the final address's own, or else is used up by the next hop, whose old address names it.
spec fn is_latest_query(query: Text, met: [Rule]) -> Bool {
  any i, rule in met {
    rule.query == query
      and (i == 0 or gives_query(rule))
      and every later in i + 1..met.size { not gives_query(met[later]) }
  }
}

spec fn gives_query(rule: Rule) -> Bool { rule.to.has('?') or not rule.query.is_empty() }

// A browser keeps a fragment until a later hop replaces it.
spec fn is_latest_fragment(fragment: Text, met: [Rule]) -> Bool {
  any i, rule in met {
    rule.fragment == fragment
      and (i == 0 or not fragment.is_empty())
      and every later in i + 1..met.size { met[later].fragment.is_empty() }
  }
}

// A shortcut mustn't be cached for good if one of its hops was temporary, or post a form to a page
// that the chain never sent it to. Hops that agree on their status keep it.
spec fn suits(status: Status, met: [Rule]) -> Bool {
  status.is_permanent == met.all(rule => rule.status.is_permanent)
    and status.resends_form == met.all(rule => rule.status.resends_form)
    and every other: Status {
      if met.all(rule => rule.status == other) { status == other }
    }
}

pub spec fn is_shortcut(rules: Rules, start: Address, shortcut: Rule) -> Bool {
  opaque
  any met: List<Rule> { is_chain(rules, start, met) and stands_for(shortcut, met) }
}

// `hops` has each address that a visitor is sent on to. A loop has no end, and its hops stop at the
// first address that comes round again.
pub data Chain { hops: List<Address>, end: Address? }

pub spec fn are_hops(rules: Rules, start: Address, hops: [Address]) -> Bool {
  every i, hop in hops {
    rules.get(if i == 0 { start } else { hops[i - 1] })?.to == hop
  }
}

pub fn follow(rules: Rules, start: Address) -> Chain {
  claim terminates
  claim (result.end is none) == loops(rules, start)
  claim every end: Address { (result.end == end) == ends_at(rules, start, end) }
  claim are_hops(rules, start, result.hops)
  claim if result.end is some(end) { end == (result.hops.last() else start) }

  var hops = List<Address>(), passed = Set<Address>(), here = start
  while not passed.has(here) {
    decreases rules.keys().count(address => not passed.has(address))
    invariant here == after_hops(rules, start, hops.size)
    invariant are_hops(rules, start, hops) and here == (hops.last() else start)
    invariant here == start or passed.has(start)
    invariant every address in passed {
      rules.get(address) is some(its) and (its.to == here or passed.has(its.to))
    }

    rule = rules.get(here) else {
      proof arrives(rules, start, Hops { count: hops.size })
      return Chain { hops, end: here }
    }

    passed.add(here)
    here = rule.to
    hops.push(here)
  }

  prove every later: Hops { passed.has(after_hops(rules, start, later.count)) } by {
    never_escapes(rules, start, passed, later.count)
  }

  Chain { hops, end: none }
}

// Points each rule straight at its final destination. A rule that loops has none, and is left out.
pub fn shorten(rules: Rules) -> Rules {
  // Nobody who used to arrive somewhere now arrives anywhere else.
  claim every start: Address {
    every end: Address {
      if ends_at(rules, start, end) { ends_at(result, start, end) }
    }
  }

  claim every start: Address {
    result.has(start) == (rules.has(start) and not loops(rules, start))
  }

  claim every _, rule in result { not result.has(rule.to) }
  claim every start, shortcut in result { is_shortcut(rules, start, shortcut) }

  var shortened = Rules()
  for start, _ in rules {
    // Each shortcut so far points at the end of its own chain.
    invariant every from, shortcut in shortened {
      rules.has(from) and ends_at(rules, from, shortcut.to) and is_shortcut(rules, from, shortcut)
    }

    // The only rules that have been passed over are those that loop.
    invariant every from, _ in rules {
      _rest.has(from) or shortened.has(from) or loops(rules, from)
    }

    chain = follow(rules, start)
    if chain.end is not none {
      shortened[start] = merge(rules_met(rules, start, chain.hops))
    }
  }

  prove every start: Address {
    every end: Address {
      if ends_at(rules, start, end) { ends_at(shortened, start, end) }
    }
  } by {
    keeps_destination(rules, shortened, start, end)
  }

  shortened
}

fn rules_met(rules: Rules, start: Address, hops: [Address]) -> List<Rule> {
  proved require are_hops(rules, start, hops)
  proved require hops.last() is some(end) and not rules.has(end)
  claim is_chain(rules, start, result) and result.last()?.to == hops.last()

  List.filled_by(hops.size, i => rules[if i == 0 { start } else { hops[i - 1] }])
}

fn merge(met: [Rule]) -> Rule {
  require met.size > 0
  claim stands_for(result, met)

  var merged = met[0]
  for at in 1..met.size {
    // The merged rule does the work of the hops so far.
    invariant stands_for(merged, met[..at])

    next = met[at]
    merged.to = next.to
    if next.to.has('?') or not next.query.is_empty() { merged.query = next.query }
    if not next.fragment.is_empty() { merged.fragment = next.fragment }
    merged.status = joint_status(merged.status, next.status)
  }

  merged
}

table joint_status(first: Status, next: Status) -> Status {
  :permanent                       | _                    => next
  :moved_permanently               | :temporary           => :found
  :temporary                       | :moved_permanently   => :found
  :moved_permanently or :temporary | :found or :see_other => next
  _                                | _                    => first
}
