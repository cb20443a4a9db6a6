// Finding a page by part of its title or address.
import text_search
import ./addresses
import ./redirects { Address }
import ./website { Website }

const most_matches = 8

// A whole URL that was copied from the browser finds its page too. Exact matches come first.
pub fn best_matches(site: Website, among: [Address], typed: Str) -> List<Address> {
  words = typed.trim()
  pasted = addresses.parse(words)?.address(site.origin)
  found = among
    .filter(
      address => address == pasted or text_search.contains("{site.title(address)} {address}", words)
    )
    .sorted_by(
      address => address != pasted and not text_search.equals_no_case(site.title(address), words)
    )
  found[..min(found.size, most_matches)]
}
