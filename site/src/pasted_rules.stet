// Reads one line of the list of redirects.
import unicode
import ./addresses { Address, Written }
import ./names { Names }
import ./patterns { Splat, folder_of, has_mark, is_pattern }
import ./redirects { Rule, Status, pattern_over }
import ./rows { Row, Skipped }

// What a line says. It can't be a Rule until all of the pages and old addresses are known, since
// those decide where its new address points.
pub data PastedRule {
  line: Size,
  from: Address,
  old_address: Written,
  // If this passes on the rest of a path, it ends in *, and `mark` is how that was pasted.
  new_address: Written,
  mark: Text?,
  status: Status,
  is_apache: Bool,
  has_remark: Bool,
  has_literal_star: Bool,
}

// Each is filed under its `from`.
pub type PastedRules = Map<Address, PastedRule>

// A line is skipped for the first of these faults that it has.
pub fn read_rule(listed: Row, site_origin: Str, earlier: PastedRules) -> PastedRule {
  row = in_plain_order(listed)
  (old_address, new_address) = (row.address_in(0), row.address_in(1))
  status = status_named(row.cell(2))
    else fail Skipped { reason: "“{row.cell(2)}” isn't a status such as 301 or 302." }
  if has_condition(listed) { fail Skipped { reason: only_for_some } }
  if not old_address.fragment.is_empty() {
    fail Skipped { reason: "A server never sees the part after #." }
  }

  pasted_from = old_address.address(site_origin)
  from = filed_under(pasted_from, is_apache(listed))
  skip_if_covered(from, earlier)
  mark = if is_pattern(from) { final_mark(new_address) } else { none }
  PastedRule {
    line: row.line,
    from,
    old_address,
    new_address: with_star(new_address, mark),
    mark,
    status,
    is_apache: is_apache(listed),
    has_remark: row.cells.size > 3,
    has_literal_star: (if is_pattern(from) { folder_of(from) } else { pasted_from }).has('*'),
  }
}

const only_for_some = "This rule has a condition, so it's only for some visitors. "
  + "It isn't in the cleaned list, and has to be put back on the server by hand."

fn is_apache(row: Row) -> Bool { row.cell(0).lower_ascii() == "redirect" }

// Apache writes "Redirect 301 /old /new", and takes a rule with no status to be temporary.
fn in_plain_order(row: Row) -> Row {
  if not is_apache(row) { return row }
  if row.cells.size < 4 {
    return Row { ..row, cells: [row.cell(1), row.cell(2), "302"] }
  }

  Row { ..row, cells: [row.cell(2), row.cell(3), row.cell(1)] + row.cells[4..] }
}

// Whether a cell after the status is like Country=nz.
pub fn has_condition(listed: Row) -> Bool {
  cells = in_plain_order(listed).cells
  cells.size > 3 and cells[3..].any(cell => {
    (name, rest) = unicode.split_prefix_where(cell, unicode.is_letter)
    not name.is_empty() and rest.starts_with("=")
  })
}

fn status_named(word: Str) -> Status? {
  match word.lower_ascii() {
    "" | "permanent" => :moved_permanently
    "temp" | "temporary" => :found
    else => Status.all.first_where(status => "{status.code}" == word)
  }
}

// Apache takes a final * as it stands, so it's escaped to keep it from being a pattern here.
fn filed_under(old_address: Address, is_from_apache: Bool) -> Address {
  if is_from_apache and is_pattern(old_address) {
    "{folder_of(old_address)}%2A"
  } else {
    old_address
  }
}

// The first rule that matches wins, so nobody would meet this one.
fn skip_if_covered(from: Address, earlier: PastedRules) {
  if earlier.has(from) {
    fail Skipped { reason: "An earlier rule already forwards {from}." }
  }

  if pattern_over(earlier, from) is some(pattern) {
    fail Skipped { reason: "An earlier pattern, {pattern}, already forwards {from}." }
  }
}

// The * or :splat that a pattern's new address ends in, if there's one.
fn final_mark(new_address: Written) -> Text? {
  whole = new_address.address("") + new_address.fragment
  (folder, name) = whole.cut_last('/')
  is_final = name is some("*" | ":splat") and whole == new_address.bare_address("")
  if has_mark(if is_final { folder } else { whole }) {
    reason = "A pattern's new address can only have * or :splat at its very end, after a /."
    fail Skipped { reason }
  }

  if is_final { name } else { none }
}

fn with_star(take new_address: Written, mark: Text?) -> Written {
  if mark is some(spelling) {
    new_address.path = "{new_address.path.trim_suffix(spelling)}*"
  }

  new_address
}

pub fn PastedRule.apache_note(self) -> Text? {
  if not @is_apache { return none }
  "Apache's Redirect also forwards everything under {@from}. "
    + "This page and the cleaned list don't, since they take each Redirect for one address."
}

pub fn PastedRule.login_note(self) -> Text? {
  if not @new_address.has_login { return none }
  "The user name or password before @ is ignored, and isn't in the cleaned list."
}

// A line gets only one of these two notes, so a remark hides the one on a *.
pub fn PastedRule.remark_or_star_note(self) -> Text? {
  if @has_remark {
    return "What follows the status is ignored, and isn't in the cleaned list."
  }

  if @has_literal_star {
    return "The * is read as part of the address, and not as a pattern."
  }

  none
}

pub fn PastedRule.resolve(self, names: Names<PastedRule>) -> Rule {
  to = names.destination(@new_address)
  Rule {
    to,
    // A query that was forgiven is set aside for the cleaned list.
    query: if to.has('?') { "" } else { @new_address.query },
    fragment: @new_address.fragment,
    status: @status,
    splat: @mark.map(mark => splat_for(mark, @new_address.address(names.origin), to, names)),
  }
}

// If `to` has been forgiven http or www, what the lists name under the pasted address keeps it.
fn splat_for(mark: Text, pasted: Address, to: Address, names: Names<PastedRule>) -> Splat {
  named = if to == pasted { [] } else { names.all_under(pasted) }
  pasted_folder = if named.is_empty() { "" } else { folder_of(pasted) }
  Splat { mark, site_origin: names.origin, pasted_folder, named }
}
