// Writes out the cleaned list of redirects.
import csv
import ./redirects { Address, Rule, shorten }
import ./website { Website }

pub table Format | label: Str   | file_name: Str {
  plain          | "Plain text" | "redirects.txt"
  csv            | "CSV"        | "redirects.csv"
}

// Either format can be pasted back in as the list of redirects.
pub fn write(site: Website, format: Format) -> Text {
  rows = shorten(site.rules).map((from, rule) => cells(site.origin, from, rule))
  match format {
    :plain => rows.map(row => row.join("\t") + "\n").join("")
    :csv => {
      // An address begins with / or http, so a spreadsheet can't take one for a formula.
      var sheet = csv.Writer.for_programs(',')
      sheet.write_row(["From", "To", "Status"])
      for row in rows { sheet.write_row(row) }
      sheet.take_text()
    }
  }
}

fn cells(origin: Str, from: Address, rule: Rule) -> List<Text> {
  // In a rule for another host, a bare path would leave the visitor on that host.
  host = if rule.to.starts_with("/") and not from.starts_with("/") { origin } else { "" }
  [from, "{host}{rule.to}{rule.query}{rule.fragment}", "{rule.status.code}"]
}
