// Gathers the copies of a menu link, which may be on every page, so that they bury no other link.
import ./addresses { Address }
import ./website { Link, Placement }

// One link in a page's text, or all of the menu links to an address.
pub data LinkGroup { to: Address, placement: Placement, pages: List<Address> = [] }

// Each group comes where its first link did.
pub fn group_links(links: [Link]) -> List<LinkGroup> {
  var groups = Map<(Address, Address?), LinkGroup>()
  for link in links {
    only_on = if link.placement == :text { some(link.from) } else { none }
    empty = LinkGroup { to: link.to, placement: link.placement }
    groups.get_or_insert((link.to, only_on), empty).pages.push(link.from)
  }

  groups.values()
}
