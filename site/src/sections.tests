import ./helpers { news_site, plan_of }
import ./retirement { Impact, retire }
import ./survey { Survey }

const site = news_site(
  "/blog/* /news/*",
  "/ /news, /news /news/a, /news /blog/b, /news/a /news/2019/c, /news/b /about",
)

test "a section gives the same answers as its pages, one by one" {
  heir: Text? = each(none, some("/"), some("/about"))
  plan = with_forwards(retire_all(Plan(), site, "/news/*"), plan_of([("/news/*", heir)]))
  one_by_one = plan_of([("/news/a", heir), ("/news/b", heir), ("/news/2019/c", heir)])
  expect Impact(Survey(site), Survey(retire(site, plan)))
    == Impact(Survey(site), Survey(retire(site, one_by_one)))
}

test "a page's own forward wins, and then the narrowest section's" {
  plan = retire_all(plan_of([("/news/a", "/news"), ("/about", none)]), site, "/news/*")
  for (narrow, heir) in [(some(Text("/news")), Text("/news")), (none, "/")] {
    expect with_forwards(plan, plan_of([("/news/*", "/"), ("/news/2019/*", narrow)]))
      == plan_of([("/news/a", "/news"), ("/about", none), ("/news/b", "/"), ("/news/2019/c", heir)])
  }
}

test "a page whose address ends in /* is never forwarded" {
  expect with_forwards(plan_of([("/news/*", "/")]), Sections()) == plan_of([("/news/*", none)])
}

test "a section goes with the last of its pages" {
  sections = plan_of([("/news/*", "/"), ("/news/2019/*", none)])
  expect in_use(sections, plan_of([("/news/a", none), ("/news", none)])).keys() == ["/news/*"]
  plan = retire_all(plan_of([("/news", none)]), site, "/news/*")
  expect in_use(sections, keep_all(plan, "/news/*")).is_empty()
  expect in_use(sections, keep_all(plan, "/news/2019/*")).keys() == ["/news/*"]
}
