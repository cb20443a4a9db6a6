// Following redirects, and shortening their chains.
import ./patterns { Splat, folder_of, is_pattern, matches }

part lemmas/redirects

// A path on the site, such as /visit, or the whole URL of something elsewhere.
pub type Address = Text

// After a 307 or a 308, a browser posts a form again at the new address. After the others it only
// asks for the page.
pub table Status    | code: Int | is_permanent: Bool | resends_form: Bool {
  moved_permanently | 301       | true               | false
  found             | 302       | false              | false
  see_other         | 303       | false              | false
  temporary         | 307       | false              | true
  permanent         | 308       | true               | true
}

// Where a rule sends its visitors. The query and the fragment, as in ?from=old and #prices, don't
// change which page that is, but the cleaned list has to keep them.
pub data Rule {
  to: Address,
  query: Text = "",
  fragment: Text = "",
  status: Status = :moved_permanently,
  splat: Splat? = none,
}

// Each rule is filed under its old address, which may be a pattern. A pattern also serves as a
// made-up address under itself, since no other rule can single out one that ends in /*.
pub type Rules = Map<Address, Rule>

// A browser gives up on a visitor whom patterns forward more often than this.
const most_pattern_hops = 20

// Whether the rule that's filed under `from` is the one that forwards an address. The narrowest
// that matches is also the first, since a rule that an earlier one covers is skipped as it's read.
pub spec fn wins(rules: Rules, from: Address, address: Address) -> Bool {
  rules.has(from) and matches(from, address) and every other, _ in rules {
    if is_pattern(from) and matches(other, address) {
      is_pattern(other) and other.size <= from.size
    }
  }
}

// Whether a rule sends a visitor who asks for `address` on to `next`.
pub spec fn sends(from: Address, rule: Rule, address: Address, next: Address) -> Bool {
  splat = rule.splat else return next == rule.to
  if not is_pattern(from) { return next == rule.to }
  rest = address.bytes[min(from.size - 1, address.size)..]
  patterns.is_filled(splat, rule.to, rest, next)
}

pub spec fn is_hop(rules: Rules, from: Address, address: Address, next: Address) -> Bool {
  wins(rules, from, address) and sends(from, rules[from], address, next)
}

// Whether a visitor gets to an address that isn't forwarded in no more than `hops` hops, of which
// no more than `spare` are by patterns.
pub spec fn arrives(rules: Rules, start: Address, end: Address, hops: Int, spare: Int) -> Bool {
  decreases max(hops, 0)

  if spare < 0 { return false }
  if not rules.keys().any(from => matches(from, start)) { return start == end }
  hops > 0 and any from, _ in rules {
    any next: Address {
      is_hop(rules, from, start, next)
        and arrives(rules, next, end, hops - 1, spare - Int(is_pattern(from)))
    }
  }
}

// A number of hops, which has no upper limit.
pub spec data Hops { count: Int }

// Whether `end` is the final destination of a visitor who asks for `start`.
pub spec fn ends_at(rules: Rules, start: Address, end: Address) -> Bool {
  any hops: Hops { arrives(rules, start, end, hops.count, most_pattern_hops) }
}

// Whether a visitor who asks for `start` is forwarded forever, or until the browser gives up.
pub spec fn loops(rules: Rules, start: Address) -> Bool {
  every end: Address { not ends_at(rules, start, end) }
}

// The old address or the pattern whose rule forwards an address.
pub fn forwarder(rules: Rules, address: Str) -> Address? {
  if rules.has(address) { return address }
  for at in reverse 0..address.size {
    if address[at] != '/' { continue }
    pattern = "{address[..at]}/*"
    if rules.has(pattern) and is_pattern(pattern) { return pattern }
  }

  none
}

pub fn is_forwarded(rules: Rules, address: Str) -> Bool { forwarder(rules, address) is not none }

fn next_address(from: Address, rule: Rule, address: Address) -> Address {
  if rule.splat is some(splat) and is_pattern(from) {
    splat.fill(rule.to, address[folder_of(from).size..])
  } else {
    rule.to
  }
}

// Whether `met` is the rule that forwards an address, with the very address that it sends it to.
pub spec fn is_met(rules: Rules, address: Address, met: Rule) -> Bool {
  any from, rule in rules {
    is_hop(rules, from, address, met.to) and met == Rule { ..rule, to: met.to }
  }
}

// Whether these are the rules that a visitor meets, in order, from `start` to the end of its chain.
pub spec fn is_chain(rules: Rules, start: Address, met: [Rule]) -> Bool {
  met.size > 0
    and is_met(rules, start, met[0])
    and (every i in 1..met.size { is_met(rules, met[i - 1].to, met[i]) })
    and not is_forwarded(rules, met[met.size - 1].to)
}

// Whether one rule does the work of several in a row.
pub spec fn stands_for(shortcut: Rule, met: [Rule]) -> Bool {
  last = met.last() else return false
  shortcut.to == last.to
    and is_latest_query(shortcut.query, met)
    and is_latest_fragment(shortcut.fragment, met)
    and suits(shortcut.status, met)
}

// A server passes a query on until a later hop gives another. One that's part of a hop's `to` is
// the final address's own, or else is used up by the next hop, whose old address names it.
spec fn is_latest_query(query: Text, met: [Rule]) -> Bool {
  any i, rule in met {
    rule.query == query
      and (i == 0 or gives_query(rule))
      and every later in i + 1..met.size { not gives_query(met[later]) }
  }
}

spec fn gives_query(rule: Rule) -> Bool { rule.to.has('?') or not rule.query.is_empty() }

// A browser keeps a fragment until a later hop replaces it.
spec fn is_latest_fragment(fragment: Text, met: [Rule]) -> Bool {
  any i, rule in met {
    rule.fragment == fragment
      and (i == 0 or not fragment.is_empty())
      and every later in i + 1..met.size { met[later].fragment.is_empty() }
  }
}

// A shortcut mustn't be cached for good if one of its hops was temporary, or post a form to a page
// that the chain never sent it to. Hops that agree on their status keep it.
spec fn suits(status: Status, met: [Rule]) -> Bool {
  status.is_permanent == met.all(rule => rule.status.is_permanent)
    and status.resends_form == met.all(rule => rule.status.resends_form)
    and every other: Status {
      if met.all(rule => rule.status == other) { status == other }
    }
}

pub spec fn is_shortcut(rules: Rules, start: Address, shortcut: Rule) -> Bool {
  opaque
  any met: List<Rule> { is_chain(rules, start, met) and stands_for(shortcut, met) }
}

// `hops` has each address that a visitor is sent on to. A loop has no end, and its hops stop at the
// first address that comes round again, or where the browser gives up.
pub data Chain { hops: List<Address>, end: Address? }

pub spec fn are_hops(rules: Rules, start: Address, hops: [Address]) -> Bool {
  every i, hop in hops {
    any from, _ in rules {
      is_hop(rules, from, if i == 0 { start } else { hops[i - 1] }, hop)
    }
  }
}

pub fn follow(rules: Rules, start: Address) -> Chain {
  claim terminates
  claim (result.end is none) == loops(rules, start)
  claim every end: Address { (result.end == end) == ends_at(rules, start, end) }
  claim are_hops(rules, start, result.hops)
  claim if result.end is some(end) { end == (result.hops.last() else start) }

  var hops = List<Address>(), passed = Set<Address>(), here = start, spare = most_pattern_hops
  while spare >= 0 and not passed.has(here) {
    decreases spare + 1 + rules.keys().count(address => not passed.has(address))
    invariant are_hops(rules, start, hops) and here == (hops.last() else start)

    from = forwarder(rules, here) else return Chain { hops, end: here }
    if is_pattern(from) { spare -= 1 }
    passed.add(here)
    here = next_address(from, rules[from], here)
    hops.push(here)
  }

  Chain { hops, end: none }
}

// Points each rule straight at its final destination. A rule that loops has none, and is left out.
pub fn shorten(rules: Rules) -> Rules {
  // Nobody who used to arrive somewhere now arrives anywhere else.
  claim every start: Address {
    every end: Address {
      if ends_at(rules, start, end) { ends_at(result, start, end) }
    }
  }

  claim every start: Address {
    if not is_pattern(start) {
      result.has(start) == (rules.has(start) and not loops(rules, start))
    }
  }

  claim every start, shortcut in result {
    if not is_pattern(start) {
      not is_forwarded(result, shortcut.to) and is_shortcut(rules, start, shortcut)
    }
  }

  var shortened = Rules()
  for start, rule in rules {
    chain = follow(rules, start)
    if is_pattern(start) {
      shortened[start] = rule
    } else if chain.end is not none {
      shortened[start] = Rule { ..merge(rules_met(rules, start, chain.hops)), splat: none }
    }
  }

  shortened
}

fn rules_met(rules: Rules, start: Address, hops: [Address]) -> List<Rule> {
  List.filled_by(hops.size, i => {
    from = forwarder(rules, if i == 0 { start } else { hops[i - 1] }) else panic("a hop has a rule")
    Rule { ..rules[from], to: hops[i] }
  })
}

fn merge(met: [Rule]) -> Rule {
  require met.size > 0
  claim stands_for(result, met)

  var merged = met[0]
  for at in 1..met.size {
    // The merged rule does the work of the hops so far.
    invariant stands_for(merged, met[..at])

    next = met[at]
    merged.to = next.to
    if next.to.has('?') or not next.query.is_empty() { merged.query = next.query }
    if not next.fragment.is_empty() { merged.fragment = next.fragment }
    merged.status = joint_status(merged.status, next.status)
  }

  merged
}

table joint_status(first: Status, next: Status) -> Status {
  :permanent                       | _                    => next
  :moved_permanently               | :temporary           => :found
  :temporary                       | :moved_permanently   => :found
  :moved_permanently or :temporary | :found or :see_other => next
  _                                | _                    => first
}
