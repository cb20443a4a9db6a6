// Steps that the page's tests share.
import test_tabs { BrowserTab, open_tab }

// Opens the page, pastes three lists, and stays on that screen.
pub fn open_with(pages: Str, links: Str = "", redirects: Str = "") -> BrowserTab {
  tab = open_tab("/?view=lists")
  tab.type("List of pages", pages)
  tab.type("List of links", links)
  tab.type("List of redirects", redirects)
  tab
}
