import test_tabs { BrowserTab, css, open_tab, role, wait }
import ../helpers { five_pages }
import ./steps { copied_lines, open_news, open_with, pick, plan_in, retire_to }

with test_tabs

// Choosing pages and forwards.

test "pages are retired together, and a second click keeps one" {
  tab = open_tab("/?view=retire")
  tab.click("Retire or keep Tickets")
  expect tab.texts(css("#stranded p")) == ["0 pages would be stranded"]
  tab.click("Retire or keep For schools")
  tab.reload()
  expect tab.texts(css("#stranded li")) == ["Group bookings", "Worksheets", "Tide pool guide"]
  tab.click("Retire or keep Tickets")
  expect tab.texts(css("#stranded li")) == ["Worksheets", "Tide pool guide"]
  tab.click("Keep every page")
  expect tab.texts(css(".suggestions button")) == [
    "News strands 6",
    "News archive strands 5",
    "Learn strands 4",
    "Plan a visit strands 3",
    "Our animals strands 3",
  ]
}

test "pressing Enter twice retires only the page that was found" {
  tab = open_tab("/?view=retire")
  pick(tab, "Find a page to retire", "parking")
  tab.press("enter")
  expect tab.texts(css(".retiree a")) == ["Parking"]
}

test "dragging a zoomed map doesn't retire the page under the pointer" {
  tab = open_tab("/?view=retire")
  tab.click("Zoom in")
  wait(1s)
  tab.drag("Retire or keep Anglerfish", "Retire or keep The deep sea")
  expect tab.count(css(".retiree")) == 0
  tab.click("Retire or keep Anglerfish")
  expect tab.count(css(".retiree")) == 1
}

test "forwarding the address rescues pages, and previewing it again keeps that" {
  tab = open_tab("/?view=retire&at=/news/archive")
  tab.click("News archive strands 5")
  pick(tab, "Forward News archive to", "2019")
  expect tab.texts(css("#stranded li")) == ["News of 2021", "The reef opens"]
  tab.click("Explore")
  tab.click("Preview")
  expect tab.texts(css("#stranded p")) == ["2 pages would be stranded"]
  tab.click("Don't forward News archive")
  expect tab.texts(css("#stranded p")) == ["5 pages would be stranded"]
}

test "a plan that was saved before there were sections still opens" {
  tab = open_with(five_pages)
  tab.store(:local, "plan", `{"heirs":{"/b":"/shop","/c":null}}`)
  tab.visit("/?view=retire")
  expect plan_in(tab) == ["Retiring B", "Forwarding it to Shop", "Retiring C"]
}

// What the preview reports.

test "retiring a page shows what it strands, in the panel and on the map" {
  tab = open_tab("/?at=/animals/deep-sea")
  expect tab.is_visible("Retiring just this page would strand 2 pages.")
  tab.click("Preview")
  expect tab.texts(css("#stranded p")) == ["2 pages would be stranded"]
  expect tab.texts(css("#stranded li")) == ["Anglerfish", "Glow lab"]
  expect tab.texts(css("#deeper li")) == ["Moon jellies from 3 to 5 clicks"]
  expect tab.texts(css("#broken-links li")) == ["Our animals to /exhibits/abyss"]
  expect tab.texts(css("#broken-redirects li")) == ["/exhibits/abyss → /animals/deep-sea"]
  expect tab.texts(css("[data-mark=retired] text")) == ["The deep sea"]
  expect tab.texts(css("[data-mark=stranded] text")) == ["Anglerfish", "Glow lab"]
  expect tab.texts(css("[data-mark=deeper] text")) == ["Moon jellies"]
  expect tab.count(css(".chart .as-lost")) == 4 and tab.count(css(".chart .as-detour")) == 1
}

test "a new dead end is reported, and a page that's taken off the list leaves the preview" {
  tab = open_with("/ Home\n/a Ants", "/ /a")
  tab.click("Retire")
  pick(tab, "Find a page to retire", "ants")
  expect tab.texts(css("#dead-ends li")) == ["Home"] and tab.count(css(".retiree")) == 1
  tab.click("Your lists")
  tab.type("List of pages", "/ Home")
  tab.click("Retire")
  expect tab.count(css(".retiree")) == 0
}

test "the preview follows a forward that fails, and leaves out the old dead ends" {
  tab = open_with("/ Home\n/a Ants\n/b Bees\n/c Crows", "/ /a\n/ /b")
  tab.click("Retire")
  retire_to(tab, "Ants", "Bees")
  tab.click("Retire or keep Bees")
  expect tab.texts(css("#broken-redirects li")) == ["/a → /b"]
  expect tab.texts(css("#dead-ends li")) == ["Home"]
  tab.click("Keep Bees")
  expect tab.texts(css(".retiree p > span")) == ["Retiring Ants", "Forwarding it to Bees"]
  expect tab.count(css("#broken-redirects, #dead-ends")) == 0
}

test "a link that would break says if it's in a menu" {
  tab = open_with("/ Home\n/a Ants", "/ /a menu\n/ /a text")
  tab.click("Retire")
  tab.click("Retire or keep Ants")
  expect tab.texts(css("#broken-links li")) == ["In a menu on Home to /a", "Home to /a"]
}

test "a menu link that would break is one entry, which opens to list the pages that are kept" {
  tab = open_with("/ Home\n/a Ants\n/b Bees", "/ /a menu\n/a /a menu\n/b /a menu\n/b /a text")
  tab.click("Retire")
  tab.click("Retire or keep Ants")
  expect tab.texts(css("#broken-links h3")) == ["Links that would break 3"]
  expect tab.texts(css("#broken-links li")) == ["In a menu on 2 pages to /a", "Bees to /a"]
  tab.click(css("#broken-links summary"))
  expect tab.texts(css("#broken-links details li")) == ["Home", "Bees"]
}

// The other screens stay as they are.

test "a preview leaves the site as it is" {
  tab = open_tab("/?view=retire&at=/news/2019")
  tab.click("Retire or keep Home")
  expect tab.texts(css("#stranded p")) == ["30 pages would be stranded"]
  tab.click("Explore")
  expect tab.texts(css(".depth p")) == ["3 clicks from home"]
  expect tab.is_visible("Add to the preview")
}

fn todays_figures(tab: BrowserTab) -> List<Text> {
  var figures = List<Text>()
  for place in ["at=/", "at=/a", "at=/b", "view=pages", "view=problems", "view=redirects"] {
    tab.visit("/?{place}")
    figures.append(tab.texts(css(".figure, .tally, .panel p, .panel li, tbody td")))
  }

  figures
}

test "a preview changes no figure or list on the other screens" {
  tab = open_with("/ Home\n/a Ants\n/b Bees", "/ /old\n/a /b\n/b /", "/old /a")
  before = todays_figures(tab)
  expect before.has("Retiring just this page would strand 1 page.")
  tab.click("Retire")
  tab.click("Retire or keep Ants")
  expect tab.texts(css("#stranded.bad p")) == ["1 page would be stranded"]
  expect todays_figures(tab) == before
}

// Sections.

fn open_section() -> BrowserTab {
  tab = open_news(
    "/blog/* /news/*",
    "/ /news, /news /news/a, /news /news/b, /news/a /news/2019/c, /news/b /about",
  )
  tab.click("Retire")
  tab.type("Find a page to retire", "/news/*")
  expect tab.texts(role(:option)) == ["3 pages /news/*"]
  tab.press("enter")
  tab
}

test "a section is retired as one entry, which opens to list its pages" {
  tab = open_section()
  expect plan_in(tab) == ["Retiring /news/*"] and tab.texts(css(".retiree summary")) == ["3 pages"]
  expect tab.texts(css("[data-mark=retired] text")) == ["A", "B", "C"]
  expect tab.texts(css("#stranded li")) == ["About"] and tab.texts(css("#dead-ends li")) == ["News"]
  expect tab.texts(css("#broken-links li")) == ["News to /news/a", "News to /news/b"]
  expect tab.texts(css("#broken-redirects li")) == ["/blog/* → /news/*"]
  tab.click(css(".retiree summary"))
  expect plan_in(tab) == ["Retiring /news/*", "Retiring A", "Retiring B", "Retiring C"]
  tab.click("Retire or keep About")
  expect plan_in(tab)[4..] == ["Retiring About"]
  tab.click("Keep all of /news/*")
  expect plan_in(tab) == ["Retiring About"]
}

fn expect_forwarded_section(tab: BrowserTab) {
  tab.click(css(".retiree summary"))
  expect tab.texts(css(".retiree summary")) == ["2 of 3 pages"]
  expect plan_in(tab) == [
    "Retiring /news/*",
    "Forwarding it to Home",
    "Retiring A",
    "Forwarding it to News",
    "Retiring C",
  ]
  expect tab.texts(css("#stranded p")) == ["0 pages would be stranded"]
  expect tab.count(css("#broken-links, #broken-redirects")) == 0
}

test "a section and its pages are forwarded or kept, and outlast a reload and an Undo" {
  set_time_limit(120s)
  tab = open_section()
  pick(tab, "Forward /news/* to", "Home")
  tab.click(css(".retiree summary"))
  pick(tab, "Forward A to", "News")
  tab.click("Keep B")
  tab.click(css(".retiree summary"))
  expect_forwarded_section(tab)
  tab.reload()
  expect_forwarded_section(tab)
  tab.click("Keep every page")
  expect plan_in(tab) == []
  tab.click("Undo")
  expect_forwarded_section(tab)
  tab.click("Redirects")
  tab.click("Add the forwards from the retirement preview")
  expect tab.texts(css("tbody td"))[..4] == ["/blog/*", "", "/news/* May take more hops", "1"]
  expect copied_lines(tab) == ["/blog/* /news/* 301", "/news/a /news 301", "/news/2019/c / 301"]
}

test "a section can't forward to a page of its own, and keeps its forward if it's picked again" {
  tab = open_section()
  tab.click("Retire or keep B")
  tab.type("Forward /news/* to", "/news")
  expect tab.texts(role(:option)) == ["News /news"]
  tab.press("enter")
  pick(tab, "Find a page to retire", "http://www.example.org/news/*")
  expect plan_in(tab) == ["Retiring /news/*", "Forwarding it to News"]
  expect tab.texts(css(".retiree summary")) == ["3 pages"]
  tab.type("Find a page to retire", "/about/*")
  expect tab.count(role(:option)) == 0
}
