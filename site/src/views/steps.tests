// Steps that the page's tests share.
import test_tabs { BrowserTab, css, open_tab }
import ../helpers { news_lists }
import ../lists { ListName }

// Opens the page, pastes three lists, and stays on that screen.
pub fn open_with(pages: Str, links: Str = "", redirects: Str = "") -> BrowserTab {
  tab = open_tab("/?view=lists")
  tab.type("List of pages", pages)
  tab.type("List of links", links)
  tab.type("List of redirects", redirects)
  tab
}

pub fn open_news(redirects: Str, links: Str = "") -> BrowserTab {
  lists = news_lists(redirects, links)
  open_with(lists.pages, lists.links, lists.redirects)
}

pub fn drop_file(tab: BrowserTab, list: ListName, text: Str) {
  tab.add_file("list.txt", "text/plain", text.bytes)
  tab.drop_files(css("#list-of-{list.name}"), ["list.txt"])
}

// Types in a field that finds pages, and takes its first match.
pub fn pick(tab: BrowserTab, field: Str, typed: Str) {
  tab.type(field, typed)
  tab.press("enter")
}

pub fn retire_to(tab: BrowserTab, title: Str, heir: Str) {
  tab.click("Retire or keep {title}")
  pick(tab, "Forward {title} to", heir)
}

pub fn plan_in(tab: BrowserTab) -> List<Text> { tab.texts(css(".retiree p > span")) }

// A saved plan, to put straight into storage.
pub fn plan_to_retire(page: Str) -> Text {
  `{"heirs":{"` + page + `":null},"sections":{"/*":null}}`
}

// The cleaned list as Redirects copies it, with spaces for its tabs. That has to be what's shown,
// and has to end each line as its format does.
pub fn copied_lines(tab: BrowserTab) -> List<Text> {
  tab.click(css("[aria-label='Copy code']"))
  copied = tab.copied() else panic("the list was copied")
  expect tab.texts(css("pre")).join(" ").words().list() == copied.words().list()
  ending = if copied.starts_with("From,") { "\r\n" } else { "\n" }
  expect copied == copied.lines().map(line => line + ending).join("") and not copied.has(' ')
  copied.lines().map(line => line.replace("\t", " "))
}

// Stands on a page, and reads how far it is from home.
pub fn depth_of(tab: BrowserTab, page: Str) -> Text {
  tab.visit("/?at={page}")
  tab.texts(css(".depth p"))[0]
}
