// Where a link or a redirect points, which depends on the addresses that the lists name.
import ./addresses { Address, Written }
import ./patterns { matches }
import ./redirects { forwarder }

// A site's pages and old addresses. It doesn't matter where the rules lead, so these can be asked
// before that's known.
pub data Names<R> { origin: Str, pages: read Map<Address, Text>, rules: read Map<Address, R> }

// A pattern doesn't name any query, so it only knows an address once that has been set aside.
pub fn Names.knows(self, address: Str) -> Bool {
  @pages.has(address) or if address.has('?') { @rules.has(address) } else { @forwards(address) }
}

pub fn Names.forwards(self, address: Address) -> Bool { forwarder(@rules, address) is not none }

pub fn Names.pages_under(self, pattern: Str) -> List<Address> {
  @pages.keys().filter(page => matches(pattern, page))
}

pub fn Names.all_under(self, pattern: Str) -> List<Address> {
  @pages_under(pattern) + @rules.keys().filter(from => matches(pattern, from))
}

// An address is forgiven its query, http or www, unless the lists name it just as it's written.
pub fn Names.destination(self, written: Written) -> Address {
  forgiven = written.forgiven(@origin)
  spellings = [
    written.address(@origin),
    written.bare_address(@origin),
    forgiven.address(@origin),
    forgiven.bare_address(@origin),
  ]
  spellings.first_where(address => @knows(address)) else forgiven.address(@origin)
}
