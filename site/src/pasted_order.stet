// Old addresses that a server may match more widely than this page does, so that sorting could put
// a rule above its exception.
import ./addresses { Address, is_on_site, is_path, path_of }
import ./patterns { folder_of, is_pattern }
import ./redirects { Rules, pattern_over }

// The first of the cleaned list's old addresses for which a server may need the pasted order.
pub fn first_to_need_it(cleaned: Rules, from_apache: Set<Address>, site_origin: Str) -> Address? {
  parents = if from_apache.is_empty() { Set() } else { parents_of(cleaned) }
  cleaned.keys().first_where(from => {
    has_other_wildcard(from)
      or (from_apache.has(from) and parents.has(from))
      or is_under_hostless_pattern(cleaned, from, site_origin)
  })
}

fn has_other_wildcard(from: Address) -> Bool {
  path = path_of(if is_pattern(from) { folder_of(from) } else { from })
  path.contains("/:") or path.has('*')
}

// Each address that an old address is under, as /blog/team is under /blog/, /blog and /.
fn parents_of(rules: Rules) -> Set<Address> {
  var parents = Set<Address>()
  for from, _ in rules {
    for at in 0..from.cut('?').0.size {
      if from[at] != '/' { continue }
      parents.add(from[..at])
      if at + 1 < from.size { parents.add(from[..=at]) }
    }
  }

  parents
}

// Such a pattern may apply with http or www too, and it's sorted above every whole URL.
fn is_under_hostless_pattern(rules: Rules, from: Address, site_origin: Str) -> Bool {
  if is_path(from) or not is_on_site(from, site_origin) { return false }
  path = path_of(from)
  not path.starts_with("//") and pattern_over(rules, path) is not none
}
