// Writes out the cleaned list of redirects.
import csv
import ./addresses { Address, is_path }
import ./patterns { folder_of }
import ./redirects { Rule, Rules }
import ./shortening { may_take_more_hops, query_picks_page, shortcut, shorten }
import ./sorting { a_to_z }
import ./website { Website }

pub table Format | label: Str   | file_name: Str {
  plain          | "Plain text" | "redirects.txt"
  csv            | "CSV"        | "redirects.csv"
}

// Why a cleaned rule's visitors may be forwarded again.
pub table Flag     | label: Str {
  more_hops        | "May take more hops"
  query_picks_page | "Not shortened: its query picks the page"
}

pub fn cleaned_rules(site: Website) -> Rules { shorten(site.rules, site.listed_pages()) }

pub fn flags(site: Website, cleaned: Rules) -> Map<Address, Flag> {
  require every from, _ in cleaned { site.rules.has(from) }

  // Each rule that isn't flagged takes one hop.
  claim every from, rule in cleaned {
    result.has(from) or shortening.is_last_hop(cleaned, from, rule)
  }

  pages = site.listed_pages()
  var found = Map<Address, Flag>()
  for from, rule in cleaned {
    if not may_take_more_hops(site.rules, rule) { continue }
    is_held_back =
      shortcut(site.rules, from) is some(whole) and query_picks_page(site.rules, pages, whole)
    found[from] = if is_held_back { :query_picks_page } else { :more_hops }
  }

  found
}

// A new address is written whole if its rule is for another host.
spec fn new_address(site: Website, from: Address, rule: Rule) -> [u8] {
  to = match rule.splat {
    none => rule.to.bytes
    some(splat) if splat.named.is_empty() => folder_of(rule.to).bytes + splat.mark.bytes
    some(splat) => splat.pasted_folder.bytes + splat.mark.bytes
  }

  address = to + rule.query.bytes + rule.fragment.bytes
  if from.starts_with("/") or not to.starts_with("/") {
    address
  } else {
    site.origin.bytes + address
  }
}

// Whether there's a row for each of some rules, with its old address, its new one and its status.
spec fn are_rows(rows: [List<Text>], site: Website, rules: Rules) -> Bool {
  rows.size == rules.size and every i, entry in rules.entry_list() {
    rows[i] is [from, to, code]
      and from == entry.key
      and to.bytes == new_address(site, entry.key, entry.value)
      and code.bytes == signed_decimal(entry.value.status.code)
  }
}

// Either format can be pasted back in as the list of redirects.
pub fn write(site: Website, format: Format, is_sorted: Bool = false) -> Text {
  rows = if is_sorted { a_to_z(cleaned_rows(site)) } else { cleaned_rows(site) }
  match format {
    :plain => rows.map(row => row.join("\t") + "\n").join("")
    :csv => {
      // An address begins with / or http, so a spreadsheet can't take one for a formula.
      var sheet = csv.Writer.for_programs(',')
      sheet.write_row(["From", "To", "Status"])
      for row in rows { sheet.write_row(row) }
      sheet.take_text()
    }
  }
}

fn cleaned_rows(site: Website) -> List<List<Text>> {
  claim are_rows(result, site, cleaned_rules(site))

  cleaned_rules(site).map((from, rule) => cells(site, from, rule))
}

fn cells(site: Website, from: Address, rule: Rule) -> List<Text> {
  to = spelled(rule)
  host = if would_stay_on_host(from, to) { site.origin } else { "" }
  [from, "{host}{to}{rule.query}{rule.fragment}", "{rule.status.code}"]
}

// In a rule for another host, a bare path would leave the visitor on that host.
fn would_stay_on_host(from: Address, to: Str) -> Bool { is_path(to) and not is_path(from) }

// A rule's new address, with a pattern's own * or :splat. It keeps http or www if the lists name
// anything under it that way.
pub fn spelled(rule: Rule) -> Text {
  splat = rule.splat else return rule.to
  "{if splat.named.is_empty() { folder_of(rule.to) } else { splat.pasted_folder }}{splat.mark}"
}

// The first cleaned rule whose new address is a path that a browser wouldn't look for on the site.
// It would stay on the rule's own host, or take what follows two slashes for another.
pub fn first_on_wrong_host(site: Website, cleaned: Rules) -> Address? {
  if not site.origin.is_empty() { return none }
  cleaned.keys().first_where(from => {
    to = spelled(cleaned[from])
    to.starts_with("//") or would_stay_on_host(from, to)
  })
}
