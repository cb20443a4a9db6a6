// Turns the three pasted lists into a site, with a note for each line that can't be taken as it is.
import json { Json }
import ./addresses { Address, Written }
import ./names { Names }
import ./own_site
import ./pasted_rules { PastedRule, PastedRules, has_condition, read_rule }
import ./patterns { is_pattern }
import ./redirects { Rules, forwarder }
import ./rows { Row, Skipped, addresses_with_commas, leading_addresses, read_rows }
import ./website { Link, Placement, Website }

pub data Lists { pages: Text = "", links: Text = "", redirects: Text = "" }
pub Lists is Json

pub table ListName | label: Str {
  pages            | "Pages"
  links            | "Links"
  redirects        | "Redirects"
}

pub fn Lists.text_of(self, list: ListName) -> edit Text {
  match list {
    :pages => @pages
    :links => @links
    :redirects => @redirects
  }
}

pub data Note { list: ListName, line: Size, message: Text }

pub data Reading {
  site: Website,
  notes: List<Note>,
  // The old address or the pattern whose rule hides the first page that's forwarded.
  first_hiding_rule: Address?,
  // The old addresses of the rules that were written as Apache's Redirect.
  from_apache: Set<Address>,
}

pub fn read_lists(lists: Lists) -> Reading {
  (link_rows, rule_rows) = (read_rows(lists.links), read_rows(lists.redirects))

  // Only the other lists can tell the page "/a,b" from the page "/a" and its title.
  for_everyone = rule_rows.filter(row => not has_condition(row))
  known = Set.of(addresses_with_commas(link_rows) + addresses_with_commas(for_everyone))
  page_rows = read_rows(lists.pages, has_titles: true, known: known)
  listed = leading_addresses(page_rows)
  origin = own_site.origin_of(listed, link_rows)

  // The redirects come first, because a server applies them before it looks for a page.
  var notes = Notes {}
  pasted = read_rules(rule_rows, origin, edit notes)
  Pages { titles, first_hiding_rule } = read_pages(page_rows, origin, pasted, edit notes)

  // Where a redirect or a link points depends on all of the pages and old addresses.
  names = Names { origin, pages: titles, rules: pasted }
  if own_site.doubt_about_pages(names, page_rows, listed) is some((row, message)) {
    notes.add(:pages, row.line, message)
  }

  rules = resolve_rules(names, edit notes)
  links = read_links(link_rows, names, edit notes)
  home = home_of(names, listed)
  Reading {
    site: Website { origin, home, pages: titles, links, rules },
    notes: notes.all,
    first_hiding_rule,
    from_apache: Set.of(pasted.keys().filter(from => pasted[from].is_apache)),
  }
}

fn home_of(names: Names<PastedRule>, listed: [Written]) -> Address {
  if not names.knows("/") and listed.first() is some(first) {
    names.destination(first)
  } else {
    "/"
  }
}

fn read_rules(rows: [Row], origin: Str, edit notes: Notes) -> PastedRules {
  var rules = PastedRules()
  for row in rows {
    rule = read_rule(row, origin, rules) catch skipped {
      notes.skip(:redirects, row.line, skipped)
      continue
    }

    path_note = own_site.doubt_about_path(origin, rule.old_address, rule.new_address)
    notes.add_once(:path_from_other_host, :redirects, row.line, path_note)
    notes.add_once(:apache_folder, :redirects, row.line, rule.apache_note())
    notes.add(:redirects, row.line, rule.login_note())
    notes.add(:redirects, row.line, rule.remark_or_star_note())
    from = copy rule.from
    rules[from] = rule
  }

  rules
}

fn resolve_rules(names: Names<PastedRule>, edit notes: Notes) -> Rules {
  var rules = Rules()
  for from, rule in names.rules {
    notes.add_if_doubtful(:redirects, rule.line, names, rule.new_address)
    rules[from] = rule.resolve(names)
  }

  rules
}

type Pages { titles: Map<Address, Text> = Map(), first_hiding_rule: Address? = none }

fn read_pages(rows: [Row], origin: Str, rules: PastedRules, edit notes: Notes) -> Pages {
  var pages = Pages {}
  for row in rows {
    pages.add(row, origin, rules) catch skipped { notes.skip(:pages, row.line, skipped) }
  }

  pages
}

fn Pages.add(edit self, row: Row, origin: Str, rules: PastedRules) {
  page = row.address_in(0).address(origin)
  if forwarder(rules, page) is some(rule) {
    if @first_hiding_rule is none { @first_hiding_rule = rule }
    fail hidden_by(rule, page, "this page")
  }

  if @titles.has(page) { fail Skipped { reason: "{page} is already listed." } }
  @titles[page] = row.label()
}

// An exact rule's old address is the page's own, so only a pattern has to be named.
fn hidden_by(rule: Address, page: Address, what: Str) -> Skipped {
  culprit = if is_pattern(rule) { "A pattern, {rule}," } else { "A redirect" }
  Skipped { reason: "{culprit} forwards {page}, so nobody sees {what}." }
}

// Repeats of a link count once.
fn read_links(rows: [Row], names: Names<PastedRule>, edit notes: Notes) -> List<Link> {
  var links = List<Link>()
  for row in rows {
    if addresses.is_not_a_page(row.cell(1)) { continue }
    link = read_link(row, names, edit notes) catch skipped {
      notes.skip(:links, row.line, skipped)
      continue
    }

    links.push(link)
  }

  Set.of(links).keys()
}

fn read_link(row: Row, names: Names<PastedRule>, edit notes: Notes) -> Link {
  (source, target) = (row.address_in(0), row.address_in(1))
  from = source.address(names.origin)
  if not names.pages.has(from) {
    if forwarder(names.rules, from) is some(rule) { fail hidden_by(rule, from, "its links") }
    fail Skipped { reason: "{from} isn't in the list of pages." }
  }

  notes.add_if_doubtful(:links, row.line, names, target)
  path_note = own_site.doubt_about_path(names.origin, source, target)
  notes.add_once(:path_from_other_host, :links, row.line, path_note)
  placement = placement_named(row.cell(2))
  notes.add(:links, row.line, placement_note(row, placement))
  Link { from, to: names.destination(target), placement: placement else :text }
}

fn placement_named(word: Str) -> Placement? {
  match word.lower_ascii() {
    "menu" | "nav" | "navigation" | "header" | "footer" | "sidebar" => :menu
    "" | "text" | "content" | "body" => :text
    else => none
  }
}

// Why a link counts as text, if that may not be what was meant.
fn placement_note(row: Row, placement: Placement?) -> Text? {
  if placement is none {
    return "“{row.cell(2)}” isn't menu or text, so this counts as text."
  }

  // An empty cell may be a spreadsheet's, or may only line up the next.
  word = try row.cells[2..].first_where(cell => not cell.is_empty())
  is_misplaced = placement == :text and placement_named(word) == :menu
  if is_misplaced {
    "“{word}” isn't in the third column, so this counts as text."
  } else {
    none
  }
}

// Each of these may concern many lines of a list, but only the first gets a note.
type Caveat = doubtful_url | apache_folder | path_from_other_host

type Notes { all: List<Note> = [], given: List<(ListName, Caveat)> = [] }

fn Notes.skip(edit self, list: ListName, line: Size, skipped: Skipped) {
  @add(list, line, "Skipped. {skipped.reason}")
}

// There's nothing to add if there's no message.
fn Notes.add(edit self, list: ListName, line: Size, take message: Text?) {
  @all.push(Note { list, line, message: message else return })
}

fn Notes.add_once(edit self, caveat: Caveat, list: ListName, line: Size, take message: Text?) {
  if message is none or @given.has((list, caveat)) { return }
  @given.push((list, caveat))
  @add(list, line, message)
}

fn Notes.add_if_doubtful(
  edit self,
  list: ListName,
  line: Size,
  names: Names<PastedRule>,
  written: Written,
) {
  // This saves looking up every later URL.
  if @given.has((list, :doubtful_url)) { return }
  @add_once(:doubtful_url, list, line, own_site.doubt_about_url(names, written))
}
