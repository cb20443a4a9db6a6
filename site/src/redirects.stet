// Following redirects, and shortening their chains.
import ./addresses { Address }
import ./patterns { Splat, folder_of, has_mark, is_pattern, matches }

part lemmas/redirects
part lemmas/shortening

// After a 307 or a 308, a browser posts a form again at the new address. After the others it only
// asks for the page.
pub table Status    | code: Int | is_permanent: Bool | resends_form: Bool {
  moved_permanently | 301       | true               | false
  found             | 302       | false              | false
  see_other         | 303       | false              | false
  temporary         | 307       | false              | true
  permanent         | 308       | true               | true
}

// Where a rule sends its visitors. The query and the fragment, as in ?from=old and #prices, don't
// change which page that is, but the cleaned list has to keep them.
pub data Rule {
  to: Address,
  query: Text = "",
  fragment: Text = "",
  status: Status = :moved_permanently,
  splat: Splat? = none,
}

// Each rule is filed under its old address, which may be a pattern. A pattern also serves as a
// made-up address under itself, since no other rule can single out one that ends in /*.
pub type Rules = Map<Address, Rule>

// A browser gives up on a visitor whom patterns forward more often than this.
const most_pattern_hops = 20

pub spec fn has_rule<R>(rules: Map<Address, R>, address: Address) -> Bool {
  any from, _ in rules { matches(from, address) }
}

// Whether the rule that's filed under `from` is the one that forwards an address. The narrowest
// that matches is also the first, since a rule that an earlier one covers is skipped as it's read.
pub spec fn wins<R>(rules: Map<Address, R>, from: Address, address: Address) -> Bool {
  opaque
  rules.has(from) and matches(from, address) and every other, _ in rules {
    if is_pattern(from) and matches(other, address) {
      is_pattern(other) and other.size <= from.size
    }
  }
}

// Whether a rule sends a visitor who asks for `address` on to `next`.
pub spec fn sends(from: Address, rule: Rule, address: Address, next: Address) -> Bool {
  opaque
  splat = rule.splat else return next == rule.to
  if not is_pattern(from) { return next == rule.to }
  rest = address.bytes[min(from.size - 1, address.size)..]
  patterns.is_filled(splat, rule.to, rest, next)
}

pub spec fn is_hop(rules: Rules, from: Address, address: Address, next: Address) -> Bool {
  rules.has(from) and wins(rules, from, address) and sends(from, rules[from], address, next)
}

// A number of hops, which has no upper limit.
pub spec data Hops { count: Int }

// Whether a visitor gets to an address that isn't forwarded in no more than `hops` hops, of which
// no more than `spare` are by patterns.
pub spec fn arrives(rules: Rules, start: Address, end: Address, hops: Int, spare: Int) -> Bool {
  decreases max(hops, 0)

  if spare < 0 { return false }
  if not has_rule(rules, start) { return start == end }
  hops > 0 and any from, _ in rules {
    any next: Address {
      is_hop(rules, from, start, next)
        and arrives(rules, next, end, hops - 1, spare - Int(is_pattern(from)))
    }
  }
}

// The same, after any number of hops.
pub spec fn gets_to(rules: Rules, start: Address, end: Address, spare: Int) -> Bool {
  opaque
  any hops: Hops { arrives(rules, start, end, hops.count, spare) }
}

// Whether `end` is the final destination of a visitor who asks for `start`.
pub spec fn ends_at(rules: Rules, start: Address, end: Address) -> Bool {
  gets_to(rules, start, end, most_pattern_hops)
}

// Whether a visitor who asks for `start` is forwarded forever, or until the browser gives up.
pub spec fn loops(rules: Rules, start: Address) -> Bool {
  every end: Address { not ends_at(rules, start, end) }
}

// The old address or the pattern whose rule forwards an address. That doesn't depend on where the
// rules lead, so it can be asked of those that are still being read.
pub fn forwarder<R>(rules: Map<Address, R>, address: Address) -> Address? {
  claim (result is none) == not has_rule(rules, address)
  claim if result is some(from) { rules.has(from) and wins(rules, from, address) }

  if rules.has(address) { return address }
  for at in reverse 0..address.size {
    // None of the longer patterns matches.
    invariant every from, _ in rules { not matches(from, address) or from.size - 2 < at }

    if address[at] != '/' { continue }
    pattern = "{address[..at]}/*"
    if rules.has(pattern) and is_pattern(pattern) { return pattern }
  }

  none
}

pub fn is_forwarded(rules: Rules, address: Address) -> Bool {
  claim result == has_rule(rules, address)

  forwarder(rules, address) is not none
}

// The narrowest pattern that matches an address, whatever its query.
pub fn pattern_over<R>(rules: Map<Address, R>, address: Str) -> Address? {
  // The address may have an exact rule, which would win. So this asks about a made-up one in the
  // same folder, which the same patterns match, and no exact rule can.
  (folder, _) = address.cut('?').0.cut_last('/')
  forwarder(rules, "{folder}/*")
}

fn next_address(from: Address, rule: Rule, address: Address) -> Address {
  claim sends(from, rule, address, result)

  if rule.splat is some(splat) and is_pattern(from) {
    splat.fill(rule.to, address[folder_of(from).size..])
  } else {
    rule.to
  }
}

// Whether `met` is the rule that forwards an address, with the very address that it sends it to.
pub spec fn is_met(rules: Rules, address: Address, met: Rule) -> Bool {
  opaque
  any from, rule in rules {
    is_hop(rules, from, address, met.to) and met == Rule { ..rule, to: met.to }
  }
}

// Whether these are the rules that a visitor meets, in order, from `start` to the end of its chain.
pub spec fn is_chain(rules: Rules, start: Address, met: [Rule]) -> Bool {
  met.size > 0
    and is_met(rules, start, met[0])
    and (every i in 1..met.size { is_met(rules, met[i - 1].to, met[i]) })
    and not has_rule(rules, met[met.size - 1].to)
}

// Whether one rule does the work of several in a row.
pub spec fn stands_for(shortcut: Rule, met: [Rule]) -> Bool {
  last = met.last() else return false
  shortcut.to == last.to
    and is_latest_query(shortcut.query, met)
    and is_latest_fragment(shortcut.fragment, met)
    and suits(shortcut.status, met)
}

// A server passes a query on until a later hop gives another. One that's part of a hop's `to` is
// the final address's own, or else is used up by the next hop, whose old address names it.
spec fn is_latest_query(query: Text, met: [Rule]) -> Bool {
  any i, rule in met {
    rule.query == query
      and (i == 0 or gives_query(rule))
      and every later in i + 1..met.size { not gives_query(met[later]) }
  }
}

spec fn gives_query(rule: Rule) -> Bool { rule.to.has('?') or not rule.query.is_empty() }

// A browser keeps a fragment until a later hop replaces it.
spec fn is_latest_fragment(fragment: Text, met: [Rule]) -> Bool {
  any i, rule in met {
    rule.fragment == fragment
      and (i == 0 or not fragment.is_empty())
      and every later in i + 1..met.size { met[later].fragment.is_empty() }
  }
}

// A shortcut mustn't be cached for good if one of its hops was temporary, or post a form to a page
// that the chain never sent it to. Hops that agree on their status keep it.
spec fn suits(status: Status, met: [Rule]) -> Bool {
  status.is_permanent == met.all(rule => rule.status.is_permanent)
    and status.resends_form == met.all(rule => rule.status.resends_form)
    and every other: Status {
      if met.all(rule => rule.status == other) { status == other }
    }
}

// Whether one rule does the work of a whole chain. A pattern's may stop short, or stay as it was.
pub spec fn is_shortcut(rules: Rules, start: Address, cleaned: Rule) -> Bool {
  opaque
  (is_pattern(start) and rules.get(start) == cleaned) or any met: List<Rule> {
    is_chain(rules, start, met) and any size in 1..=met.size {
      stands_for(cleaned, met[..size]) and (size == met.size or is_pattern(start))
    }
  }
}

// `hops` has each address that a visitor is sent on to. A loop has no end, and its hops stop at the
// first address that comes round again, or where the browser gives up.
pub data Chain { hops: List<Address>, end: Address? }

pub spec fn are_hops(rules: Rules, start: Address, hops: [Address]) -> Bool {
  every i, hop in hops {
    any from, _ in rules {
      is_hop(rules, from, if i == 0 { start } else { hops[i - 1] }, hop)
    }
  }
}

pub fn follow(rules: Rules, start: Address) -> Chain {
  claim terminates
  claim (result.end is none) == loops(rules, start)
  claim every end: Address { (result.end == end) == ends_at(rules, start, end) }
  claim are_hops(rules, start, result.hops)
  claim if result.end is some(end) {
    end == (result.hops.last() else start) and not has_rule(rules, end)
  }

  var hops = List<Address>(), passed = Set<Address>(), here = start, spare = most_pattern_hops
  while spare >= 0 and not passed.has(here) {
    decreases spare + 1 + rules.keys().count(address => not passed.has(address))

    // The visitor ends wherever the hops that are left would take them from here.
    invariant every end: Address {
      ends_at(rules, start, end) == gets_to(rules, here, end, spare)
    }

    // If they come back to an address that they've passed, there's no way out.
    invariant every address in passed { goes_into(rules, address, passed, here) }

    from = forwarder(rules, here) else {
      proof has_arrived(rules, here, spare)
      return Chain { hops, end: here }
    }

    next = next_address(from, rules[from], here)
    proof keeps_ends(rules, from, here, next, spare)
    if is_pattern(from) { spare -= 1 }
    passed.add(here)
    here = next
    hops.push(here)
  }

  proof never_gets_there(rules, here, passed, spare)
  Chain { hops, end: none }
}

// Whether a query from an earlier hop makes a shortcut's address that of another page, or an old
// address.
spec fn leads_elsewhere(rules: Rules, pages: Set<Address>, shortcut: Rule) -> Bool {
  any other: Address {
    (pages.has(other) or rules.has(other))
      and other != shortcut.to
      and other.bytes == shortcut.to.bytes + shortcut.query.bytes
  }
}

pub fn query_picks_page(rules: Rules, pages: Set<Address>, shortcut: Rule) -> Bool {
  claim result == leads_elsewhere(rules, pages, shortcut)

  address = shortcut.to + shortcut.query
  not shortcut.query.is_empty() and (pages.has(address) or rules.has(address))
}

// Whether a rule has been shortened, or else left as it was because its query picks the page.
spec fn is_cleaned(rules: Rules, pages: Set<Address>, start: Address, cleaned: Rule) -> Bool {
  opaque
  any whole: Rule {
    is_shortcut(rules, start, whole)
      and (is_pattern(start) or is_last_hop(rules, start, whole))
      and rules.has(start)
      and cleaned == if leads_elsewhere(rules, pages, whole) { rules[start] } else { whole }
  }
}

// Points each rule as far along its chain as all of its visitors go together, which for an exact
// rule is its final destination. A rule is left out if all of its visitors loop. One whose query
// picks the page stays as it is, since only the server knows whether that's passed on.
pub fn shorten(rules: Rules, pages: Set<Address>) -> Rules {
  // Nobody who used to arrive somewhere now arrives anywhere else.
  claim every start: Address {
    every end: Address {
      if ends_at(rules, start, end) { ends_at(result, start, end) }
    }
  }

  // Only a rule that loops is left out, and only a pattern that loops can stay, as it was written.
  claim every start: Address {
    if not rules.has(start) {
      not result.has(start)
    } else if loops(rules, start) {
      not result.has(start) or (is_pattern(start) and result[start] == rules[start])
    } else {
      result.has(start)
    }
  }

  claim every start, rule in result { is_cleaned(rules, pages, start, rule) }

  doomed = doomed_rules(rules)
  var shortened = Rules()
  for start, rule in rules {
    // Each rule so far is a safe shortcut, or else is as it was written.
    invariant every from, cleaned in shortened {
      rules.has(from)
        and not doomed.has(from)
        and is_safe(rules, from, cleaned)
        and is_cleaned(rules, pages, from, cleaned)
        and (not loops(rules, from) or cleaned == rules[from])
    }

    // The only rules that have been passed over are the doomed ones.
    invariant every from, _ in rules { _rest.has(from) or shortened.has(from) or doomed.has(from) }

    proof is_safe_as_written(rules, start)
    if doomed.has(start) { continue }
    whole = shortcut(rules, start) else rule
    shortened[start] = if query_picks_page(rules, pages, whole) { rule } else { whole }
  }

  prove every start: Address {
    every end: Address {
      every hops: Hops {
        if arrives(rules, start, end, hops.count, most_pattern_hops) {
          ends_at(shortened, start, end)
        }
      }
    }
  } by {
    keeps_destination(rules, shortened, start, end, hops, most_pattern_hops)
    shows_way(shortened, start, end, hops, most_pattern_hops)
  }

  shortened
}

// Whether no address that a rule sends anyone to is forwarded again.
pub spec fn is_last_hop(rules: Rules, from: Address, rule: Rule) -> Bool {
  every address: Address {
    every next: Address {
      if sends(from, rule, address, next) { not has_rule(rules, next) }
    }
  }
}

// Whether a rule could replace the one that's filed under `from`. It sends each visitor who would
// have arrived to an address from which they still do, and no later.
pub spec fn is_safe(rules: Rules, from: Address, rule: Rule) -> Bool {
  opaque
  every start: Address {
    every end: Address {
      every room: Room {
        if wins(rules, from, start) and arrives(rules, start, end, room.hops, room.spare) {
          still_arrives(rules, from, rule, start, end, room.hops, room.spare)
        }
      }
    }
  }
}

// How many hops a visitor may take, and how many of those may be by patterns.
pub spec data Room { hops: Int, spare: Int }

pub spec fn still_arrives(
  rules: Rules,
  from: Address,
  rule: Rule,
  start: Address,
  end: Address,
  hops: Int,
  spare: Int,
) -> Bool {
  any next: Address {
    sends(from, rule, start, next)
      and arrives(rules, next, end, hops - 1, spare - Int(is_pattern(from)))
  }
}

// The rule that skips an old address's or a pattern's hops, or none if it loops.
pub fn shortcut(rules: Rules, start: Address) -> Rule? {
  require rules.has(start)
  claim (result is none) == loops(rules, start)
  claim if result is some(rule) {
    is_safe(rules, start, rule) and is_shortcut(rules, start, rule)
  }

  claim if result is some(rule) { is_pattern(start) or is_last_hop(rules, start, rule) }

  chain = follow(rules, start)
  if chain.end is none { return none }
  met = rules_met(rules, start, chain.hops)
  count = if is_pattern(start) { count_shared_hops(rules, met) } else { met.size }
  splat = if is_pattern(start) { joint_splat(met[..count]) } else { none }
  merged = Rule { ..merge(met[..count]), splat }

  // An exact rule's new address may have a *, which would mean something else in a pattern's.
  is_misread = splat is none and has_mark(merged.to + merged.query + merged.fragment)
  if is_pattern(start) and (count == 1 or is_misread) {
    proof is_safe_as_written(rules, start)
    return rules[start]
  }

  proof is_safe_once_merged(rules, start, met, count, merged)
  prove stands_for(merged, met[..count])
  merged
}

// How many of the hops that a pattern's made-up address takes are taken by all of its addresses.
fn count_shared_hops(rules: Rules, met: [Rule]) -> Int {
  require met.size > 0
  claim 1 <= result <= met.size and are_shared(rules, met, result)

  for at in 1..met.size {
    // Without a splat, they've all come to one address.
    splat = met[at - 1].splat else break
    here = met[at - 1].to
    if not splat.is_plain(here) or singles_out(rules, here, Set()) { return at }
    if met[at].splat is some(next) and not next.named.is_empty() { return at }
  }

  met.size
}

// Whether some rule, apart from the exceptions, is for just a part of what a pattern matches.
fn singles_out(rules: Rules, pattern: Address, exceptions: Set<Address>) -> Bool {
  claim result == any from, _ in rules { is_part_of(from, pattern) and not exceptions.has(from) }

  folder = folder_of(pattern)
  rules.any((from, _) => from.starts_with(folder) and from != pattern and not exceptions.has(from))
}

// The rest of the path gets to the end only if every hop passes it on.
fn joint_splat(met: [Rule]) -> Splat? {
  require met.size > 0
  claim (result is none) == not passes_rest_on(met, met.size)
  claim if result is some(splat) { fills_alike(splat, met[met.size - 1]) }

  if met.any(rule => rule.splat is none) { return none }
  (first, last) = (try met.first()?.splat, try met.last()?.splat)
  Splat { ..last, mark: first.mark }
}

// The rules that get nobody anywhere. A looping pattern is one, unless on the way round some of its
// addresses may be singled out by a rule that isn't.
fn doomed_rules(rules: Rules) -> Set<Address> {
  claim every from in result { rules.has(from) and loops(rules, from) }
  claim every from, _ in rules { is_pattern(from) or result.has(from) == loops(rules, from) }
  claim every from in result {
    every address: Address {
      if wins(rules, from, address) { loops(rules, address) }
    }
  }

  var doomed = Set.of(rules.keys().filter(from => follow(rules, from).end is none))
  loop {
    invariant every from in doomed { rules.has(from) and loops(rules, from) }

    spared = doomed.keys()
      .filter(from => is_pattern(from) and not go_together(rules, from, doomed, most_pattern_hops))
    if spared.is_empty() {
      proof all_loop(rules, doomed)
      return doomed
    }

    for from in spared { _ = doomed.swap_remove(from) }
  }
}

// Whether a pattern's addresses all go the way of its made-up one until a browser gives up, apart
// from those that meet a doomed rule.
fn go_together(rules: Rules, pattern: Address, doomed: Set<Address>, spare: Int) -> Bool {
  claim if result { stay_together(rules, pattern, doomed, spare) }

  if spare < 0 { return true }
  if singles_out(rules, pattern, doomed) { return false }
  from = forwarder(rules, pattern) else return false
  splat = rules[from].splat else return true
  next = next_address(from, rules[from], pattern)
  splat.is_plain(next) and go_together(rules, next, doomed, spare - 1)
}

// Whether some of the addresses that a cleaned rule sends its visitors to may be forwarded again.
pub fn may_take_more_hops(rules: Rules, rule: Rule) -> Bool {
  claim every from: Address { result or is_last_hop(rules, from, rule) }

  splat = rule.splat else return is_forwarded(rules, rule.to)
  splat.targets(rule.to).any(to => is_forwarded(rules, to) or singles_out(rules, to, Set()))
}

fn rules_met(rules: Rules, start: Address, hops: [Address]) -> List<Rule> {
  proved require are_hops(rules, start, hops)
  proved require hops.last() is some(end) and not has_rule(rules, end)
  claim is_chain(rules, start, result)

  List.filled_by(hops.size, i => rule_met(rules, if i == 0 { start } else { hops[i - 1] }, hops[i]))
}

fn rule_met(rules: Rules, address: Address, next: Address) -> Rule {
  proved require any from, _ in rules { is_hop(rules, from, address, next) }
  claim is_met(rules, address, result) and result.to == next

  from = forwarder(rules, address) else panic("a hop has a rule")
  Rule { ..rules[from], to: next }
}

fn merge(met: [Rule]) -> Rule {
  require met.size > 0
  claim stands_for(result, met)

  var merged = met[0]
  for at in 1..met.size {
    // The merged rule does the work of the hops so far.
    invariant stands_for(merged, met[..at])

    next = met[at]
    merged.to = next.to
    if next.to.has('?') or not next.query.is_empty() { merged.query = next.query }
    if not next.fragment.is_empty() { merged.fragment = next.fragment }
    merged.status = joint_status(merged.status, next.status)
  }

  merged
}

table joint_status(first: Status, next: Status) -> Status {
  :permanent                       | _                    => next
  :moved_permanently               | :temporary           => :found
  :temporary                       | :moved_permanently   => :found
  :moved_permanently or :temporary | :found or :see_other => next
  _                                | _                    => first
}
