part of redirects

pub proof fn has_one_end(rules: Rules, start: Address, end: Address, other: Address) {
  require ends_at(rules, start, end) and ends_at(rules, start, other)
  claim end == other
}
