// A row of figures for each page.
import fields
import ./addresses { Address }
import ./survey { Survey }
import ./website { Link, Placement, Website, leads_to }

pub data Entry {
  title: Text,
  address: Address,
  clicks: Int?,
  is_dead_end: Bool,
  strands: Int,
  text_links_in: Int = 0,
  menu_links_in: Int = 0,
  links_out: Int = 0,
}

pub Entry is fields.Fields

spec fn count_links_in(site: Website, links: [Link], page: Address, placement: Placement) -> Int {
  links.count(
    link => link.placement == placement and link.from != page and leads_to(site, link.to, page)
  )
}

// Whether an entry has its own page's figures, as far as some of the links go.
spec fn is_entry(
  survey: Survey,
  strands: Map<Address, Int>,
  links: [Link],
  page: Address,
  entry: Entry,
) -> Bool {
  entry.address == page
    and entry.clicks == survey.clicks(page)
    and entry.is_dead_end == survey.dead_ends.has(page)
    and entry.strands == (strands.get(page) else 0)
    and entry.text_links_in == count_links_in(survey.site, links, page, :text)
    and entry.menu_links_in == count_links_in(survey.site, links, page, :menu)
    and entry.links_out == links.count(link => link.from == page)
}

pub fn take_inventory(survey: Survey, strands: Map<Address, Int>) -> List<Entry> {
  claim result.size == survey.site.pages.size
  claim every i, entry in result {
    is_entry(survey, strands, survey.site.links, survey.site.pages.key_at(i), entry)
  }

  var entries = Map<Address, Entry>()
  pages = survey.site.pages.keys()
  for at, address in pages {
    invariant entries.keys() == pages[..at]
    invariant every page, entry in entries {
      is_entry(survey, strands, survey.site.links[..0], page, entry)
    }

    entries[address] = Entry {
      title: survey.site.title(address),
      address,
      clicks: survey.clicks(address),
      is_dead_end: survey.dead_ends.has(address),
      strands: strands.get(address) else 0,
    }
  }

  landings = survey.site.landings()
  for at, link in survey.site.links {
    invariant entries.keys() == pages
    invariant every page, entry in entries {
      is_entry(survey, strands, survey.site.links[..at], page, entry)
    }

    entries[link.from].links_out += 1
    if landings[link.to] is :page(to) and to != link.from {
      match link.placement {
        :text => entries[to].text_links_in += 1
        :menu => entries[to].menu_links_in += 1
      }
    }
  }

  entries.values()
}
