import ./helpers { Spelling, pasted_pages, pasted_rules }
import ./lists { Lists, read_lists }

test "a pasted URL finds the page or the old address that a link to it would" (
  pages: [Spelling; 3],
  rules: List<(Spelling, Spelling)>,
  pasted: Spelling,
) {
  site = read_lists(Lists {
    pages: pasted_pages(pages),
    links: "/ {pasted.text()}",
    redirects: pasted_rules(rules),
  }).site

  (among, linked) = (site.pages.keys() + site.rules.keys(), site.links[0].to)
  if among.has(linked) {
    expect best_matches(site, among, pasted.text()).first() == linked
  }
}

test "any word of an address finds its page, as it was written or as it's shown" {
  word = each("tea", "café", "новости", "地図", "price list", "50%", "a|b", "c++", "%E9")
  site = read_lists(Lists { pages: "/\tHome\n/x{each("/", "?")}{word}.pdf\tPage" }).site
  page = site.pages.key_at(1)
  for typed in [word, page[3..]] {
    expect best_matches(site, site.pages.keys(), typed) == [page]
  }
}
