import ./helpers { news_site, plan_of, site_of }
import ./lists { Lists, read_lists }

const shop = site_of(
  "/ /hub /only /below /both /side /far /orphan",
  "/>/old-hub />/side /hub>/only /only>/below /below>/hub /hub>/both /side>/far /far>/both />/gone",
  "/old-hub>/hub /lost>/gone",
)

fn impact_of(retired: [(Text, Text?)]) -> Impact {
  Impact(Survey(shop), Survey(retire(shop, plan_of(retired))))
}

test "retiring a page reports the new harm, and not the old" {
  expect impact_of([("/hub", none)]) == Impact {
    stranded: ["/only", "/below"],
    deeper: [Setback { page: "/both", before: 2, after: 3 }],
    dead_ends: ["/below"],
    broken_links: [Link { from: "/", to: "/old-hub" }, Link { from: "/below", to: "/hub" }],
    broken_redirects: ["/old-hub"],
  }
}

test "forwarding the retired address rescues the pages behind it" {
  impact = impact_of([("/hub", "/only")])
  expect impact.stranded == [] and impact.broken_links == [] and impact.broken_redirects == []
}

test "two retirements can strand a page that neither would alone" {
  expect impact_of([("/far", none)]).stranded == []
  expect impact_of([("/hub", none), ("/far", none)]).stranded == ["/only", "/below", "/both"]
}

test "retired pages that forward to each other are broken redirects" {
  expect impact_of([("/far", "/side"), ("/side", "/far")]).broken_redirects == ["/far", "/side"]
}

test "a plan for pages that aren't listed changes nothing" {
  plan = plan_of([("/old-hub", "/side")])
  expect retire(shop, plan) == shop
}

test "retiring a page that's listed with www breaks what points to it" {
  site = read_lists(Lists {
    pages: "https://example.org/\nhttps://www.example.org/a",
    links: "/ /old",
    redirects: "/old https://www.example.org/a",
  }).site

  plan = plan_of([("https://www.example.org/a", none)])
  impact = Impact(Survey(site), Survey(retire(site, plan)))
  expect impact.broken_links == site.links and impact.broken_redirects == ["/old"]
}

test "retiring a page that's listed on another host breaks what points to it" {
  cart = "https://shop.example.org/cart"
  site = site_of("/ {cart}", "/>{cart}", "/basket>{cart}")
  plan = plan_of([(cart, none)])
  impact = Impact(Survey(site), Survey(retire(site, plan)))
  expect impact.broken_links == site.links and impact.broken_redirects == ["/basket"]
}

fn redirects_broken_by(site: Website, retired: [(Text, Text?)]) -> List<Address> {
  Impact(Survey(site), Survey(retire(site, plan_of(retired)))).broken_redirects
}

test "a pattern breaks once the last page that it leads to has gone" {
  site = news_site("/blog/* /news/*, /2019/* /news/2019/*, /tags/* /news/a, /old/* /nws/*")
  expect redirects_broken_by(site, [("/news/2019/c", none)]) == ["/2019/*"]
  expect redirects_broken_by(site, [("/news/a", none), ("/news/b", none)]) == ["/tags/*"]
  expect redirects_broken_by(site, [("/news/2019/c", "/")]) == []
  expect redirects_broken_by(site, [("/news/a", "/news/b"), ("/news/b", "/news/a")])
    == ["/tags/*", "/news/a", "/news/b"]
}

test "a pattern that sends everyone to a page on another host breaks with it" {
  cart = "https://shop.example.org/cart"
  site = site_of("/ {cart}", "", "/basket/*>{cart}")
  expect redirects_broken_by(site, [(cart, none)]) == ["/basket/*"]
}
