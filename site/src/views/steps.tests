// Steps that the page's tests share.
import test_tabs { BrowserTab, open_tab }
import ../helpers { news_lists }

// Opens the page, pastes three lists, and stays on that screen.
pub fn open_with(pages: Str, links: Str = "", redirects: Str = "") -> BrowserTab {
  tab = open_tab("/?view=lists")
  tab.type("List of pages", pages)
  tab.type("List of links", links)
  tab.type("List of redirects", redirects)
  tab
}

pub fn open_news(redirects: Str, links: Str = "") -> BrowserTab {
  lists = news_lists(redirects, links)
  open_with(lists.pages, lists.links, lists.redirects)
}
