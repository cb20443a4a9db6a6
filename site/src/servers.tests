// Three models of a server, which work from the lines' text and share no code with the page. In
// each, the first rule that matches wins.
//
// - follow_exact_rules has no patterns, but tracks the query, the fragment, caching and forms.
// - follow_passing_queries_on has patterns, and rules for a query, which use it up.
// - follow_patterns_to_limit has no queries, but forgives http and www, and counts hops.

// What a browser has once it has followed some redirects.
pub data Arrival { address_bar: Text, is_cached_for_good: Bool = true, has_form: Bool = true }

// What a browser has at the end, or none if it loops. Each line is split into its cells.
pub fn follow_exact_rules(lines: [List<Text>], typed: Str) -> Arrival? {
  var arrival = Arrival { address_bar: typed }
  for _ in 0..20 {
    (asked, fragment) = arrival.address_bar.cut('#')
    (path, query) = asked.cut('?')
    line = lines.first_where(line => line[0] == path) else return arrival
    to = line[1].cut('#').0
    passed_on = if query is some(text) and not to.has('?') { "?{text}" } else { "" }
    kept = if fragment is some(name) and not line[1].has('#') { "#{name}" } else { "" }
    arrival = Arrival {
      address_bar: "{to}{passed_on}{line[1][to.size..]}{kept}",
      is_cached_for_good: arrival.is_cached_for_good and line[2] is "301" | "308",
      has_form: arrival.has_form and line[2] is "307" | "308",
    }
  }

  none
}

// Where a visitor ends up, or none if they loop.
pub fn follow_passing_queries_on(lines: [Text], typed: Str) -> Text? {
  var here = Text(typed)
  for _ in 0..20 {
    (path, query) = here.cut('?')
    line = lines.first_where(line => {
      from = line.cut(' ').0
      from == here
        or from == path
        or (from.ends_with("*") and path.starts_with(from.trim_suffix("*")))
    }) else return here

    (from, some(to)) = line.cut(' ') else panic("a line has two addresses")
    passed_on = if query is some(text) and from != here and not to.has('?') {
      "?{text}"
    } else {
      ""
    }

    rest = if from.ends_with("*") { path[from.size - 1..] } else { "" }
    here = to.replace("https://example.org", "").replace("*", rest) + passed_on
  }

  none
}

// Where a browser ends up, and after how many hops. It's none if the browser gives up.
pub fn follow_patterns_to_limit(lines: [Text], start: Str) -> (Text, Int)? {
  var here = forgive_host(lines, start), by_patterns = 0
  for hops in 0..300 {
    line = first_match(lines, here) else return (here, hops)
    (from, some(to)) = line.cut(' ') else panic("a line has two addresses")
    rest = if from.ends_with("*") { here[from.size - 1..] } else { "" }
    here = forgive_host(lines, to.replace(":splat", "*").replace("*", rest))
    by_patterns += Int(from.ends_with("*"))
    if by_patterns > 20 { return none }
  }

  none
}

// The line that forwards an address.
pub fn first_match(lines: [Text], address: Str) -> Text? {
  lines.first_where(line => {
    from = line.cut(' ').0
    from == address or (from.ends_with("*") and address.starts_with(from[..from.size - 1]))
  })
}

pub fn forgive_host(lines: [Text], address: Str) -> Text {
  is_named = model_pages.lines().has(address) or first_match(lines, address) is not none
  path = address.replace("https://example.org", "")
  if is_named { path } else { path.replace("http://www.example.org", "") }
}

// The pages that forgive_host takes the site to have.
pub const model_pages = "https://example.org/\n/c/x\n/a/y\nhttp://www.example.org/b/y"
