// Turns the three pasted lists into a site, with a note for each line that can't be taken as it is.
import json { Json }
import unicode
import ./addresses { Address, Written }
import ./own_site
import ./patterns { Splat, folder_of, has_mark, is_pattern }
import ./redirects { Rule, Status, forwarder, pattern_over }
import ./rows { Row, addresses_with_commas, leading_addresses, read_rows }
import ./website { Link, Placement, Website }

pub data Lists { pages: Text = "", links: Text = "", redirects: Text = "" }
pub Lists is Json

pub table ListName | label: Str {
  pages            | "Pages"
  links            | "Links"
  redirects        | "Redirects"
}

pub fn Lists.text_of(self, list: ListName) -> edit Text {
  match list {
    :pages => @pages
    :links => @links
    :redirects => @redirects
  }
}

pub data Note { list: ListName, line: Size, message: Text }

// Each of these may concern many lines of a list, but only the first gets a note.
type Caveat = doubtful_url | apache_folder | path_from_other_host

pub type Reading {
  pub site: Website,
  pub notes: List<Note> = [],
  // The old address or the pattern whose rule hides the first page that's forwarded.
  pub first_hiding_rule: Address? = none,
  // The old addresses of the rules that were written as Apache's Redirect.
  pub from_apache: Set<Address> = Set(),
  noted: Set<(ListName, Caveat)> = Set(),
}

pub fn read_lists(lists: Lists) -> Reading {
  (links, rules) = (read_rows(lists.links), read_rows(lists.redirects))

  // Only the other lists can tell the page "/a,b" from the page "/a" and its title.
  for_everyone = rules.filter(row => not has_condition(row))
  known = Set.of(addresses_with_commas(links) + addresses_with_commas(for_everyone))
  pages = read_rows(lists.pages, has_titles: true, known: known)
  listed = leading_addresses(pages)
  origin = own_site.origin_of(listed, links)
  var reading = Reading { site: Website { origin } }

  // The redirects come first, because a server applies them before it looks for a page.
  var new_addresses = List<NewAddress>()
  for row in rules {
    reading.add_redirect(row, edit new_addresses) catch remark {
      reading.note(:redirects, row, remark)
    }
  }

  for row in pages {
    reading.add_page(row) catch remark { reading.note(:pages, row, remark) }
  }

  if own_site.doubt_about_pages(reading.site.names(), pages, listed) is some((row, message)) {
    reading.note(:pages, row, Remark { message })
  }

  // Where a redirect or a link points depends on all of the pages and old addresses.
  for new_address in new_addresses { reading.aim_redirect(new_address) }
  for row in links {
    reading.add_link(row) catch remark { reading.note(:links, row, remark) }
  }

  reading.site.links = Set.of(reading.site.links).map(link => link)
  if not reading.site.names().knows("/") and listed.first() is some(first) {
    reading.site.home = reading.site.names().destination(first)
  }

  reading
}

// What's wrong with a row, and what was done about it.
type Remark { message: Text }

fn skipped(reason: Str) -> Remark { Remark { message: "Skipped. {reason}" } }

fn Reading.note(edit self, list: ListName, row: Row, remark: Remark) {
  @notes.push(Note { list, line: row.line, message: remark.message })
}

fn Reading.note_once(edit self, caveat: Caveat, list: ListName, row: Row, remark: Remark) {
  if @noted.has((list, caveat)) { return }
  @noted.add((list, caveat))
  @note(list, row, remark)
}

fn Reading.note_if_doubtful(edit self, list: ListName, row: Row, written: Written) {
  if @noted.has((list, :doubtful_url)) { return }
  message = own_site.doubt_about_url(@site.names(), written) else return
  @note_once(:doubtful_url, list, row, Remark { message })
}

fn Reading.note_if_path_leaves_host(
  edit self,
  list: ListName,
  row: Row,
  from: Written,
  to: Written,
) {
  message = own_site.doubt_about_path(@site.origin, from, to) else return
  @note_once(:path_from_other_host, list, row, Remark { message })
}

fn parse(cell: Str) -> Written {
  if cell.is_empty() { fail skipped("An address is missing.") }
  addresses.parse(cell)
    else fail skipped("“{cell}” isn't an address such as /about or https://example.org/about.")
}

// An exact rule's old address is the page's own, so only a pattern has to be named.
fn hidden_by(rule: Address, page: Address, what: Str) -> Remark {
  culprit = if is_pattern(rule) { "A pattern, {rule}," } else { "A redirect" }
  skipped("{culprit} forwards {page}, so nobody sees {what}.")
}

fn Reading.add_page(edit self, row: Row) {
  page = parse(row.cell(0)).address(@site.origin)
  if forwarder(@site.rules, page) is some(rule) {
    if @first_hiding_rule is none { @first_hiding_rule = rule }
    fail hidden_by(rule, page, "this page")
  }

  if @site.pages.has(page) { fail skipped("{page} is already listed.") }
  @site.pages[page] = row.label()
}

// The new address of the rule for `from`, as it was written.
type NewAddress { row: Row, from: Address, written: Written }

fn Reading.add_redirect(edit self, listed: Row, edit new_addresses: List<NewAddress>) {
  row = in_plain_order(listed)
  old_address = parse(row.cell(0))
  var new_address = parse(row.cell(1)), from = old_address.address(@site.origin)

  // Apache takes this * as it stands, so it's escaped to keep it from being a pattern here.
  is_literal = is_apache(listed) and is_pattern(from)
  if is_literal { from = "{folder_of(from)}%2A" }
  status = status_named(row.cell(2))
    else fail skipped("“{row.cell(2)}” isn't a status such as 301 or 302.")
  if has_condition(listed) {
    advice = "It isn't in the cleaned list, and has to be put back on the server by hand."
    fail skipped("This rule has a condition, so it's only for some visitors. {advice}")
  }

  if not old_address.fragment.is_empty() { fail skipped("A server never sees the part after #.") }
  if @site.rules.has(from) { fail skipped("An earlier rule already forwards {from}.") }
  if pattern_over(@site.rules, from) is some(pattern) {
    fail skipped("An earlier pattern, {pattern}, already forwards {from}.")
  }

  mark = if is_pattern(from) { final_mark(new_address) } else { none }
  if mark is some(spelling) {
    new_address.path = "{new_address.path.trim_suffix(spelling)}*"
  }

  @site.rules[from] = Rule {
    to: new_address.address(@site.origin),
    fragment: new_address.fragment,
    status,
    splat: mark.map(spelling => Splat { mark: spelling, site_origin: @site.origin }),
  }

  new_addresses.push(NewAddress { row, from, written: new_address })

  @note_if_path_leaves_host(:redirects, row, old_address, new_address)
  if is_apache(listed) {
    @from_apache.add(from)
    message = "Apache's Redirect also forwards everything under {from}. "
      + "This page and the cleaned list don't, since they take each Redirect for one address."
    @note_once(:apache_folder, :redirects, row, Remark { message })
  }

  if new_address.has_login {
    message = "The user name or password before @ is ignored, and isn't in the cleaned list."
    @note(:redirects, row, Remark { message })
  }

  if row.cells.size > 3 {
    fail Remark { message: "What follows the status is ignored, and isn't in the cleaned list." }
  }

  if is_literal or (if is_pattern(from) { folder_of(from) } else { from }).has('*') {
    fail Remark { message: "The * is read as part of the address, and not as a pattern." }
  }
}

// The * or :splat that a pattern's new address ends in, if there's one.
fn final_mark(new_address: Written) -> Text? {
  whole = new_address.address("") + new_address.fragment
  (folder, name) = whole.cut_last('/')
  is_final = name is some("*" | ":splat") and whole == new_address.bare_address("")
  if has_mark(if is_final { folder } else { whole }) {
    fail skipped("A pattern's new address can only have * or :splat at its very end, after a /.")
  }

  if is_final { name } else { none }
}

fn is_apache(row: Row) -> Bool { row.cell(0).lower_ascii() == "redirect" }

// Apache writes "Redirect 301 /old /new", and takes a rule with no status to be temporary.
fn in_plain_order(row: Row) -> Row {
  if not is_apache(row) { return row }
  if row.cells.size < 4 {
    return Row { ..row, cells: [row.cell(1), row.cell(2), "302"] }
  }

  Row { ..row, cells: [row.cell(2), row.cell(3), row.cell(1)] + row.cells[4..] }
}

// Whether a cell after the status is like Country=nz.
fn has_condition(listed: Row) -> Bool {
  cells = in_plain_order(listed).cells
  cells.size > 3 and cells[3..].any(cell => {
    (name, rest) = unicode.split_prefix_where(cell, unicode.is_letter)
    not name.is_empty() and rest.starts_with("=")
  })
}

fn status_named(word: Str) -> Status? {
  match word.lower_ascii() {
    "" | "permanent" => :moved_permanently
    "temp" | "temporary" => :found
    else => Status.all.first_where(status => "{status.code}" == word)
  }
}

fn Reading.aim_redirect(edit self, new_address: NewAddress) {
  @note_if_doubtful(:redirects, new_address.row, new_address.written)
  to = @site.names().destination(new_address.written)
  pasted = new_address.written.address(@site.origin)
  is_forgiven = @site.rules[new_address.from].splat is not none and to != pasted
  named = if is_forgiven { @site.names().all_under(pasted) } else { [] }
  edit rule = @site.rules[new_address.from]
  if edit rule.splat is some(splat) and not named.is_empty() {
    splat.pasted_folder = folder_of(pasted)
    splat.named = named
  }

  // A query that was forgiven is set aside for the cleaned list.
  if not to.has('?') { rule.query = new_address.written.query }
  rule.to = to
}

fn Reading.add_link(edit self, row: Row) {
  if addresses.is_not_a_page(row.cell(1)) { return }

  (source, target) = (parse(row.cell(0)), parse(row.cell(1)))
  from = source.address(@site.origin)
  if not @site.pages.has(from) {
    if forwarder(@site.rules, from) is some(rule) { fail hidden_by(rule, from, "its links") }
    fail skipped("{from} isn't in the list of pages.")
  }

  @note_if_doubtful(:links, row, target)
  @note_if_path_leaves_host(:links, row, source, target)
  placement = placement_named(row.cell(2).lower_ascii())
  @site.links.push(Link {
    from,
    to: @site.names().destination(target),
    placement: placement else :text,
  })

  if placement is none {
    fail Remark { message: "“{row.cell(2)}” isn't menu or text, so this counts as text." }
  }

  // An empty cell may be a spreadsheet's, or may only line up the next.
  word = row.cells[2..].first_where(cell => not cell.is_empty()) else return
  if placement == :text and placement_named(word.lower_ascii()) == :menu {
    fail Remark { message: "“{word}” isn't in the third column, so this counts as text." }
  }
}

fn placement_named(word: Str) -> Placement? {
  match word {
    "menu" | "nav" | "navigation" | "header" | "footer" | "sidebar" => :menu
    "" | "text" | "content" | "body" => :text
    else => none
  }
}
