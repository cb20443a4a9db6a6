// Finding a page by part of its title or address.
import text_search
import ./addresses { Address }
import ./patterns { is_pattern }
import ./redirects
import ./website { Website }

const most_matches = 8

// A whole URL that was copied from the browser finds its page too, and any address is found if it's
// under one of the patterns. Exact matches come first.
pub fn best_matches(site: Website, among: [Address], typed: Str) -> List<Address> {
  words = typed.trim()

  // An open section has an empty field for each of its pages, and those needn't read every title.
  if words.is_empty() { return among[..min(among.size, most_matches)] }
  pasted = addresses.parse(words).map(written => site.names().destination(written))
  if pasted is some(address) and not among.has(address) {
    if redirects.forwarder(site.rules, address) is some(pattern) and among.has(pattern) {
      return best_matches(site, among + [address], typed)
    }
  }

  found = among
    .filter(address => address == pasted or text_search.contains(names_of(site, address), words))
    .sorted_by(
      address => address != pasted and not text_search.equals_no_case(site.title(address), words)
    )
  found[..min(found.size, most_matches)]
}

// The pattern that was typed, if it matches any page. It's forgiven http or www, as a link is.
pub fn section_typed(site: Website, typed: Str) -> Address? {
  written = try addresses.parse(typed.trim())
  spellings = [written.address(site.origin), written.forgiven(site.origin).address(site.origin)]
  spellings.first_where(
    section => is_pattern(section) and not site.names().pages_under(section).is_empty()
  )
}

// An address is shown with its escapes, but people type it without them.
fn names_of(site: Website, address: Address) -> Text {
  shown = "{site.title(address)} {address}"
  if address.has('%') { "{shown} {address.percent_decode_lenient().utf8_lossy()}" } else { shown }
}
