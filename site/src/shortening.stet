// Shortening chains of redirects, so that each rule skips the hops between.
import ./addresses { Address }
import ./patterns { Splat, folder_of, has_mark, is_pattern, matches }
import ./redirects {
  Hops, Rule, Rules, Status, are_hops, arrives, ends_at, follow, forwarder, has_one_winner,
  has_room, has_rule, is_forwarded, is_hop, loops, most_pattern_hops, next_address, sends,
  shows_way, takes_hop, wins,
}

part lemmas/shortening

// Whether `met` is the rule that forwards an address, with the very address that it sends it to.
pub spec fn is_met(rules: Rules, address: Address, met: Rule) -> Bool {
  opaque
  any from, rule in rules {
    is_hop(rules, from, address, met.to) and met == Rule { ..rule, to: met.to }
  }
}

// Whether these are the rules that a visitor meets, in order, from `start` to the end of its chain.
pub spec fn is_chain(rules: Rules, start: Address, met: [Rule]) -> Bool {
  met.size > 0
    and is_met(rules, start, met[0])
    and (every i in 1..met.size { is_met(rules, met[i - 1].to, met[i]) })
    and not has_rule(rules, met[met.size - 1].to)
}

// Whether one rule does the work of several in a row.
pub spec fn stands_for(shortcut: Rule, met: [Rule]) -> Bool {
  last = met.last() else return false
  shortcut.to == last.to
    and is_latest_query(shortcut.query, met)
    and is_latest_fragment(shortcut.fragment, met)
    and suits(shortcut.status, met)
}

// A server passes a query on until a later hop gives another. One that's part of a hop's `to` is
// the final address's own, or else is used up by the next hop, whose old address names it.
spec fn is_latest_query(query: Text, met: [Rule]) -> Bool {
  any i, rule in met {
    rule.query == query
      and (i == 0 or gives_query(rule))
      and every later in i + 1..met.size { not gives_query(met[later]) }
  }
}

spec fn gives_query(rule: Rule) -> Bool { rule.to.has('?') or not rule.query.is_empty() }

// A browser keeps a fragment until a later hop replaces it.
spec fn is_latest_fragment(fragment: Text, met: [Rule]) -> Bool {
  any i, rule in met {
    rule.fragment == fragment
      and (i == 0 or not fragment.is_empty())
      and every later in i + 1..met.size { met[later].fragment.is_empty() }
  }
}

// A shortcut mustn't be cached for good if one of its hops was temporary, or post a form to a page
// that the chain never sent it to. Hops that agree on their status keep it.
spec fn suits(status: Status, met: [Rule]) -> Bool {
  status.is_permanent == met.all(rule => rule.status.is_permanent)
    and status.resends_form == met.all(rule => rule.status.resends_form)
    and every other: Status {
      if met.all(rule => rule.status == other) { status == other }
    }
}

// Whether one rule does the work of a whole chain. A pattern's may stop short, or stay as it was.
pub spec fn is_shortcut(rules: Rules, start: Address, cleaned: Rule) -> Bool {
  opaque
  (is_pattern(start) and rules.get(start) == cleaned) or any met: List<Rule> {
    is_chain(rules, start, met) and any size in 1..=met.size {
      stands_for(cleaned, met[..size]) and (size == met.size or is_pattern(start))
    }
  }
}

// Whether a query from an earlier hop makes a shortcut's address that of another page, or an old
// address.
spec fn is_page_picked_by_query(rules: Rules, pages: Set<Address>, shortcut: Rule) -> Bool {
  any other: Address {
    (pages.has(other) or rules.has(other))
      and other != shortcut.to
      and other.bytes == shortcut.to.bytes + shortcut.query.bytes
  }
}

fn query_picks_page(rules: Rules, pages: Set<Address>, shortcut: Rule) -> Bool {
  claim result == is_page_picked_by_query(rules, pages, shortcut)

  address = shortcut.to + shortcut.query
  not shortcut.query.is_empty() and (pages.has(address) or rules.has(address))
}

// Whether a rule has been shortened, or else left as it was because its query picks the page.
spec fn is_cleaned(rules: Rules, pages: Set<Address>, start: Address, cleaned: Rule) -> Bool {
  opaque
  any whole: Rule {
    is_shortcut(rules, start, whole)
      and (is_pattern(start) or is_last_hop(rules, start, whole))
      and rules.has(start)
      and cleaned == if is_page_picked_by_query(rules, pages, whole) { rules[start] } else { whole }
  }
}

pub data Shortened {
  rules: Rules,
  // The old addresses of those that stay as they were, because their query picks the page.
  held_back: Set<Address>,
}

// Points each rule as far along its chain as all of its visitors go together, which for an exact
// rule is its final destination. A rule is left out if all of its visitors loop. One whose query
// picks the page stays as it is, since only the server knows whether that's passed on.
pub fn shorten(rules: Rules, pages: Set<Address>) -> Shortened {
  // Nobody who used to arrive somewhere now arrives anywhere else.
  claim every start: Address {
    every end: Address {
      if ends_at(rules, start, end) { ends_at(result.rules, start, end) }
    }
  }

  // Only a rule that loops is left out, and only a pattern that loops can stay, as it was written.
  claim every start: Address {
    if not rules.has(start) {
      not result.rules.has(start)
    } else if loops(rules, start) {
      not result.rules.has(start) or (is_pattern(start) and result.rules[start] == rules[start])
    } else {
      result.rules.has(start)
    }
  }

  claim every start, rule in result.rules { is_cleaned(rules, pages, start, rule) }

  doomed = doomed_rules(rules)
  var shortened = Rules(), held_back = Set<Address>()
  for start, rule in rules {
    // Each rule so far is a safe shortcut, or else is as it was written.
    invariant every from, cleaned in shortened {
      rules.has(from)
        and not doomed.has(from)
        and is_safe(rules, from, cleaned)
        and is_cleaned(rules, pages, from, cleaned)
        and (not loops(rules, from) or cleaned == rules[from])
    }

    // The only rules that have been passed over are the doomed ones.
    invariant every from, _ in rules { _rest.has(from) or shortened.has(from) or doomed.has(from) }

    proof is_safe_as_written(rules, start)
    if doomed.has(start) { continue }
    whole = shortcut(rules, start)
    is_held_back = whole is some(its) and query_picks_page(rules, pages, its)
    if is_held_back { held_back.add(start) }
    shortened[start] = if is_held_back { rule } else { whole else rule }
  }

  prove every start: Address {
    every end: Address {
      every hops: Hops {
        if arrives(rules, start, end, hops.count, most_pattern_hops) {
          ends_at(shortened, start, end)
        }
      }
    }
  } by {
    keeps_destination(rules, shortened, start, end, hops, most_pattern_hops)
    shows_way(shortened, start, end, hops, most_pattern_hops)
  }

  Shortened { rules: shortened, held_back }
}

// Whether no address that a rule sends anyone to is forwarded again.
pub spec fn is_last_hop(rules: Rules, from: Address, rule: Rule) -> Bool {
  every address: Address {
    every next: Address {
      if sends(from, rule, address, next) { not has_rule(rules, next) }
    }
  }
}

// Whether a rule could replace the one that's filed under `from`. It sends each visitor who would
// have arrived to an address from which they still do, and no later.
pub spec fn is_safe(rules: Rules, from: Address, rule: Rule) -> Bool {
  opaque
  every start: Address {
    every end: Address {
      every room: Room {
        if wins(rules, from, start) and arrives(rules, start, end, room.hops, room.spare) {
          still_arrives(rules, from, rule, start, end, room.hops, room.spare)
        }
      }
    }
  }
}

// How many hops a visitor may take, and how many of those may be by patterns.
pub spec data Room { hops: Int, spare: Int }

pub spec fn still_arrives(
  rules: Rules,
  from: Address,
  rule: Rule,
  start: Address,
  end: Address,
  hops: Int,
  spare: Int,
) -> Bool {
  any next: Address {
    sends(from, rule, start, next)
      and arrives(rules, next, end, hops - 1, spare - Int(is_pattern(from)))
  }
}

// The rule that skips an old address's or a pattern's hops, or none if it loops.
pub fn shortcut(rules: Rules, start: Address) -> Rule? {
  require rules.has(start)
  claim (result is none) == loops(rules, start)
  claim if result is some(rule) {
    is_safe(rules, start, rule) and is_shortcut(rules, start, rule)
  }

  claim if result is some(rule) { is_pattern(start) or is_last_hop(rules, start, rule) }

  chain = follow(rules, start)
  if chain.end is none { return none }
  met = rules_met(rules, start, chain.hops)
  count = if is_pattern(start) { count_shared_hops(rules, met) } else { met.size }
  splat = if is_pattern(start) { joint_splat(met[..count]) } else { none }
  merged = Rule { ..merge(met[..count]), splat }

  // An exact rule's new address may have a *, which would mean something else in a pattern's.
  is_misread = splat is none and has_mark(merged.to + merged.query + merged.fragment)
  if is_pattern(start) and (count == 1 or is_misread) {
    proof is_safe_as_written(rules, start)
    return rules[start]
  }

  proof is_safe_once_merged(rules, start, met, count, merged)
  merged
}

// How many of the hops that a pattern's made-up address takes are taken by all of its addresses.
fn count_shared_hops(rules: Rules, met: [Rule]) -> Int {
  require met.size > 0
  claim 1 <= result <= met.size and are_shared(rules, met, result)

  for at in 1..met.size {
    // Without a splat, they've all come to one address.
    splat = met[at - 1].splat else break
    here = met[at - 1].to
    if not splat.is_plain(here) or singles_out(rules, here, Set()) { return at }
    if met[at].splat is some(next) and not next.named.is_empty() { return at }
  }

  met.size
}

// Whether some rule, apart from the exceptions, is for just a part of what a pattern matches.
fn singles_out(rules: Rules, pattern: Address, exceptions: Set<Address>) -> Bool {
  claim result == any from, _ in rules { is_part_of(from, pattern) and not exceptions.has(from) }

  folder = folder_of(pattern)
  rules.any((from, _) => from.starts_with(folder) and from != pattern and not exceptions.has(from))
}

// The rest of the path gets to the end only if every hop passes it on.
fn joint_splat(met: [Rule]) -> Splat? {
  require met.size > 0
  claim (result is none) == not passes_rest_on(met, met.size)
  claim if result is some(splat) { fills_alike(splat, met[met.size - 1]) }

  if met.any(rule => rule.splat is none) { return none }
  (first, last) = (try met.first()?.splat, try met.last()?.splat)
  Splat { ..last, mark: first.mark }
}

// The rules that get nobody anywhere. A looping pattern is one, unless on the way round some of its
// addresses may be singled out by a rule that isn't.
fn doomed_rules(rules: Rules) -> Set<Address> {
  claim every from in result { rules.has(from) and loops(rules, from) }
  claim every from, _ in rules { is_pattern(from) or result.has(from) == loops(rules, from) }
  claim every from in result {
    every address: Address {
      if wins(rules, from, address) { loops(rules, address) }
    }
  }

  var doomed = Set.of(rules.keys().filter(from => follow(rules, from).end is none))
  loop {
    invariant every from in doomed { rules.has(from) and loops(rules, from) }

    spared = doomed.keys()
      .filter(from => is_pattern(from) and not go_together(rules, from, doomed, most_pattern_hops))
    if spared.is_empty() {
      proof all_loop(rules, doomed)
      return doomed
    }

    for from in spared { _ = doomed.swap_remove(from) }
  }
}

// Whether a pattern's addresses all go the way of its made-up one until a browser gives up, apart
// from those that meet a doomed rule.
fn go_together(rules: Rules, pattern: Address, doomed: Set<Address>, spare: Int) -> Bool {
  claim if result { stay_together(rules, pattern, doomed, spare) }

  if spare < 0 { return true }
  if singles_out(rules, pattern, doomed) { return false }
  from = forwarder(rules, pattern) else return false
  splat = rules[from].splat else return true
  next = next_address(from, rules[from], pattern)
  splat.is_plain(next) and go_together(rules, next, doomed, spare - 1)
}

// Whether some of the addresses that a cleaned rule sends its visitors to may be forwarded again.
pub fn may_take_more_hops(rules: Rules, rule: Rule) -> Bool {
  claim every from: Address { result or is_last_hop(rules, from, rule) }

  splat = rule.splat else return is_forwarded(rules, rule.to)
  splat.targets(rule.to).any(to => is_forwarded(rules, to) or singles_out(rules, to, Set()))
}

fn rules_met(rules: Rules, start: Address, hops: [Address]) -> List<Rule> {
  proved require are_hops(rules, start, hops)
  proved require hops.last() is some(end) and not has_rule(rules, end)
  claim is_chain(rules, start, result)

  List.filled_by(hops.size, i => rule_met(rules, if i == 0 { start } else { hops[i - 1] }, hops[i]))
}

fn rule_met(rules: Rules, address: Address, next: Address) -> Rule {
  proved require any from, _ in rules { is_hop(rules, from, address, next) }
  claim is_met(rules, address, result) and result.to == next

  from = forwarder(rules, address) else panic("a hop has a rule")
  Rule { ..rules[from], to: next }
}

fn merge(met: [Rule]) -> Rule {
  require met.size > 0
  claim stands_for(result, met)

  var merged = met[0]
  for at in 1..met.size {
    // The merged rule does the work of the hops so far.
    invariant stands_for(merged, met[..at])

    next = met[at]
    merged.to = next.to
    if next.to.has('?') or not next.query.is_empty() { merged.query = next.query }
    if not next.fragment.is_empty() { merged.fragment = next.fragment }
    merged.status = joint_status(merged.status, next.status)
  }

  merged
}

table joint_status(first: Status, next: Status) -> Status {
  :permanent                       | _                    => next
  :moved_permanently               | :temporary           => :found
  :temporary                       | :moved_permanently   => :found
  :moved_permanently or :temporary | :found or :see_other => next
  _                                | _                    => first
}
