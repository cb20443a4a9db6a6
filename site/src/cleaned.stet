// Writes out the cleaned list of redirects.
import csv
import ./redirects { Address, Rule, Rules, shorten }
import ./website { Website }

pub table Format | label: Str   | file_name: Str {
  plain          | "Plain text" | "redirects.txt"
  csv            | "CSV"        | "redirects.csv"
}

// A new address is written whole if its rule is for another host.
spec fn new_address(origin: Str, from: Address, rule: Rule) -> [u8] {
  address = rule.to.bytes + rule.query.bytes + rule.fragment.bytes
  if from.starts_with("/") or not rule.to.starts_with("/") {
    address
  } else {
    origin.bytes + address
  }
}

// Whether there's a row for each of some rules, with its old address, its new one and its status.
spec fn are_rows(rows: [List<Text>], origin: Str, rules: Rules) -> Bool {
  rows.size == rules.size and every i, entry in rules.entry_list() {
    rows[i] is [from, to, code]
      and from == entry.key
      and to.bytes == new_address(origin, entry.key, entry.value)
      and code.bytes == signed_decimal(entry.value.status.code)
  }
}

// Either format can be pasted back in as the list of redirects.
pub fn write(site: Website, format: Format) -> Text {
  rows = cleaned_rows(site)
  match format {
    :plain => rows.map(row => row.join("\t") + "\n").join("")
    :csv => {
      // An address begins with / or http, so a spreadsheet can't take one for a formula.
      var sheet = csv.Writer.for_programs(',')
      sheet.write_row(["From", "To", "Status"])
      for row in rows { sheet.write_row(row) }
      sheet.take_text()
    }
  }
}

fn cleaned_rows(site: Website) -> List<List<Text>> {
  claim are_rows(result, site.origin, shorten(site.rules))

  shorten(site.rules).map((from, rule) => cells(site.origin, from, rule))
}

fn cells(origin: Str, from: Address, rule: Rule) -> List<Text> {
  // In a rule for another host, a bare path would leave the visitor on that host.
  host = if rule.to.starts_with("/") and not from.starts_with("/") { origin } else { "" }
  [from, "{host}{rule.to}{rule.query}{rule.fragment}", "{rule.status.code}"]
}
