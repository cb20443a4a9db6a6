// Decides which site is the editor's, and words a note for each sign that this may be wrong.
import ./addresses { Written, domain_of, is_on_site, is_same_site, is_same_site_or_subdomain }
import ./names { Names }
import ./patterns { is_pattern }
import ./rows { Row, leading_addresses }

// What comes before each of the site's paths. It's empty if the lists don't name their site.
pub fn origin_of(pages: [Written], links: [Row]) -> Text {
  origin_from_pages(pages) else origin_from_links(links, pages) else ""
}

// A whole URL for the first page names the site. The other pages can only settle whether that has
// http or www, or show that the first is on a subdomain of it, as in a sorted list.
fn origin_from_pages(pages: [Written]) -> Text? {
  first = try pages.first()
  if first.origin.is_empty() { return none }
  own = pages.filter(
    page => page.origin.is_empty() or is_same_site_or_subdomain(first.origin, page.origin)
  )
  usual_origin(own) else first.origin
}

// The links name the site if they're on whole URLs for pages that are listed only as paths.
fn origin_from_links(links: [Row], pages: [Written]) -> Text? {
  listed = Set.of(pages.map(page => page.address("")))
  usual_origin(leading_addresses(links).filter(from => {
    is_listed_whole = not from.origin.is_empty() and listed.has(from.address(""))
    listed.has(from.address(from.origin)) and not is_listed_whole
  }))
}

// The commonest origin, or none if bare paths are commoner.
fn usual_origin(among: [Written]) -> Text? {
  var counts = Map<Text, Int>()
  for written in among { counts.get_or_insert(written.origin, 0) += 1 }
  origin = try counts.keys().min_by(origin => -counts[origin])
  if origin.is_empty() { none } else { origin }
}

// A host that has most of the pages may be the site, or may only keep its files. This gives the row
// that would have to change, and its note.
pub fn doubt_about_pages<R>(names: Names<R>, rows: [Row], listed: [Written]) -> (Row, Text)? {
  if names.origin.is_empty() {
    origin = try usual_origin(listed)
    return (rows[0], taken_for_another_site(origin))
  }

  host = try outnumbering_host(names)
  first = rows.first_where(row => addresses.parse(row.cell(0)) is not none)
    else panic("each page has a row")
  own = domain_of(names.origin)
  message = "{own} was taken for your site, but most of the pages are on {host}. "
    + "If that's wrong, put one of your own pages first, as a whole URL."
  (first, message)
}

// The other host that more than half of the pages are on, if there's one.
fn outnumbering_host<R>(names: Names<R>) -> Text? {
  var counts = Map<Text, Int>()
  for page, _ in names.pages {
    if not is_on_site(page, names.origin) { counts.get_or_insert(domain_of(page), 0) += 1 }
  }

  counts.keys().first_where(host => 2 * counts[host] > names.pages.size)
}

// If the lists don't name their site, a whole URL is another site's, since anything else is a
// guess. But a path that they list suggests otherwise, except for a page at /, which every site
// has.
pub fn doubt_about_url<R>(names: Names<R>, written: Written) -> Text? {
  if not names.origin.is_empty() or written.origin.is_empty() { return none }
  to = names.destination(written)
  paths = [written.address(written.origin), written.bare_address(written.origin)]
  is_familiar = paths.any(path => {
    if path == "/" or path == "/*" { return names.forwards(path) }
    names.knows(path) or (is_pattern(path) and not names.pages_under(path).is_empty())
  })

  if is_familiar and not names.knows(to) { taken_for_another_site(to) } else { none }
}

fn taken_for_another_site(address: Str) -> Text {
  "{address} was taken for another site. To name your own, write the first page as a whole URL."
}

// A path is taken to be on the site, though a browser would look on the host that it came from.
pub fn doubt_about_path(site_origin: Str, from: Written, to: Written) -> Text? {
  if from.origin.is_empty() or not to.origin.is_empty() { return none }
  if is_same_site(from.origin, site_origin) { return none }

  name = if site_origin.is_empty() { "" } else { ", {domain_of(site_origin)}" }
  "{to.path} was taken for a path on your own site{name}. "
    + "A whole URL, such as {from.origin}{to.path}, would stay on the other host."
}
