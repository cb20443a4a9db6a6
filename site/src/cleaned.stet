// The cleaned list of redirects, with its flags, and how it's written out.
import csv
import ./addresses { Address, is_path }
import ./patterns { folder_of }
import ./redirects { Rule, Rules }
import ./shortening { Shortened, is_last_hop, may_take_more_hops, shorten }
import ./sorting { a_to_z }
import ./website { Website }

pub table Format | label: Str   | file_name: Str {
  plain          | "Plain text" | "redirects.txt"
  csv            | "CSV"        | "redirects.csv"
}

// Why a cleaned rule's visitors may be forwarded again.
pub table Flag     | label: Str {
  more_hops        | "May take more hops"
  query_picks_page | "Not shortened: its query picks the page"
}

pub data CleanedList { site_origin: Text, rules: Rules, flags: Map<Address, Flag> }

pub fn CleanedList.new(site: Website) -> CleanedList {
  claim result.site_origin == site.origin
  claim identical(result.rules, shorten(site.rules, site.listed_pages()).rules)

  // Each rule that isn't flagged takes one hop.
  claim every from, rule in result.rules {
    result.flags.has(from) or is_last_hop(result.rules, from, rule)
  }

  Shortened { rules, held_back } = shorten(site.rules, site.listed_pages())
  var flags = Map<Address, Flag>()
  for from, rule in rules {
    if not may_take_more_hops(site.rules, rule) { continue }
    flags[from] = if held_back.has(from) { :query_picks_page } else { :more_hops }
  }

  CleanedList { site_origin: site.origin, rules, flags }
}

// A new address is written whole if its rule is for another host.
spec fn new_address(site_origin: Str, from: Address, rule: Rule) -> [u8] {
  to = match rule.splat {
    none => rule.to.bytes
    some(splat) if splat.named.is_empty() => folder_of(rule.to).bytes + splat.mark.bytes
    some(splat) => splat.pasted_folder.bytes + splat.mark.bytes
  }

  address = to + rule.query.bytes + rule.fragment.bytes
  if from.starts_with("/") or not to.starts_with("/") {
    address
  } else {
    site_origin.bytes + address
  }
}

// Whether there's a row for each of some rules, with its old address, its new one and its status.
spec fn are_rows(rows: [List<Text>], site_origin: Str, rules: Rules) -> Bool {
  rows.size == rules.size and every i, entry in rules.entry_list() {
    rows[i] is [from, to, code]
      and from == entry.key
      and to.bytes == new_address(site_origin, entry.key, entry.value)
      and code.bytes == signed_decimal(entry.value.status.code)
  }
}

// Either format can be pasted back in as the list of redirects.
pub fn CleanedList.write(self, format: Format, is_sorted: Bool = false) -> Text {
  rows = if is_sorted { a_to_z(@rows()) } else { @rows() }
  match format {
    :plain => rows.map(row => row.join("\t") + "\n").join("")
    :csv => {
      // An address begins with / or http, so a spreadsheet can't take one for a formula.
      var sheet = csv.Writer.for_programs(',')
      sheet.write_row(["From", "To", "Status"])
      for row in rows { sheet.write_row(row) }
      sheet.take_text()
    }
  }
}

fn CleanedList.rows(self) -> List<List<Text>> {
  claim are_rows(result, @site_origin, @rules)

  @rules.map((from, rule) => cells(@site_origin, from, rule))
}

fn cells(site_origin: Str, from: Address, rule: Rule) -> List<Text> {
  to = spelled(rule)
  host = if would_stay_on_host(from, to) { site_origin } else { "" }
  [from, "{host}{to}{rule.query}{rule.fragment}", "{rule.status.code}"]
}

// In a rule for another host, a bare path would leave the visitor on that host.
fn would_stay_on_host(from: Address, to: Str) -> Bool { is_path(to) and not is_path(from) }

// A rule's new address, with a pattern's own * or :splat. It keeps http or www if the lists name
// anything under it that way.
pub fn spelled(rule: Rule) -> Text {
  splat = rule.splat else return rule.to
  "{if splat.named.is_empty() { folder_of(rule.to) } else { splat.pasted_folder }}{splat.mark}"
}

// The first cleaned rule whose new address is a path that a browser wouldn't look for on the site.
// It would stay on the rule's own host, or take what follows two slashes for another.
pub fn CleanedList.first_on_wrong_host(self) -> Address? {
  if not @site_origin.is_empty() { return none }
  @rules.keys().first_where(from => {
    to = spelled(@rules[from])
    to.starts_with("//") or would_stay_on_host(from, to)
  })
}
