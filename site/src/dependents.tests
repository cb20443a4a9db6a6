import ./helpers { Spot, generated_site, plan_of, site_of }
import ./retirement { Impact }

test "a page with a way round it has no dependents" {
  site = site_of("/ /a /b /c /d /e /orphan", "/>/a />/b /a>/c /b>/c /c>/d /d>/e /orphan>/e")
  counts = count_dependents(Survey(site)).map((page, count) => "{page} {count}")
  expect counts == ["/ 5", "/a 0", "/b 0", "/c 2", "/d 1", "/e 0"]
}

test "each count is what retiring that page strands" (
  links: [(Spot, Spot); 12],
  rules: List<(Spot, Spot)>,
) {
  before = Survey(generated_site(links, rules))
  counts = count_dependents(before)
  for page, _ in before.site.pages {
    plan = plan_of([(page, none)])
    impact = Impact(before, Survey(retirement.retire(before.site, plan)))
    expect (counts.get(page) else 0) == impact.stranded.size
  }
}
