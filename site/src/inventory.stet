// A row of figures for each page.
import fields
import ./redirects { Address }
import ./survey { Survey }

pub data Entry {
  title: Text,
  address: Address,
  clicks: Int?,
  is_dead_end: Bool,
  strands: Int,
  text_links_in: Int = 0,
  menu_links_in: Int = 0,
  links_out: Int = 0,
}

pub Entry is fields.Fields

pub fn take_inventory(survey: Survey, strands: Map<Address, Int>) -> List<Entry> {
  var entries = Map<Address, Entry>()
  for address, _ in survey.site.pages {
    entries[address] = Entry {
      title: survey.site.title(address),
      address,
      clicks: survey.clicks(address),
      is_dead_end: survey.dead_ends.has(address),
      strands: strands.get(address) else 0,
    }
  }

  for link in survey.site.links {
    entries[link.from].links_out += 1
    if survey.site.landing(link.to) is :page(to) and to != link.from {
      match link.placement {
        :text => entries[to].text_links_in += 1
        :menu => entries[to].menu_links_in += 1
      }
    }
  }

  entries.values()
}
