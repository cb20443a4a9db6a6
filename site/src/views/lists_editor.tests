import test_tabs { css, open_tab }
import ./steps { drop_file, open_with, plan_to_retire }

with test_tabs

// Pasting and saving.

test "pasted lists are counted, explored and kept after a reload" {
  tab = open_with("/start Start\n/a Apples\n/b Berries", "/start /old menu\n/a /b", "/old /a")
  expect tab.texts(css(".panel h3")) == ["Pages 3", "Links 2", "Redirects 1"]
  tab.reload()
  tab.click("Explore this site")
  tab.click("Stand on Berries")
  expect tab.texts(css(".route li")) == ["Start", "Apples", "Berries"]
}

test "new lists are explored from their own home page" {
  tab = open_tab("/?at=/visit")
  tab.click("Your lists")
  tab.type("List of pages", "/start Start")
  tab.click("Explore")
  expect tab.texts(css(".panel h2")) == ["Start"]
}

test "the example can be brought back" {
  tab = open_with("/ Mine")
  tab.click("Load the example")
  expect tab.texts(css(".panel h3")) == ["Pages 34", "Links 217", "Redirects 14"]
  expect tab.count(css(".notes li")) == 0
}

test "two tabs that edit different lists keep each other's work" {
  first = open_with("/ Home")
  second = open_tab("/?view=lists")
  first.type("List of pages", "/ Home\n/a")
  second.type("List of links", "/ /a")
  expect first.value("List of links") == "/ /a" and second.value("List of pages") == "/ Home\n/a"
}

test "lists that are too large to save can still be explored" {
  tab = open_with("/ Home")
  tab.set_storage_full(true)
  tab.type("List of pages", "/ Home\n/a Apples")
  tab.type("List of links", "/ /a")
  tab.click("Explore")
  expect tab.texts(css("#outgoing li")) == ["Apples"]
}

// Notes.

test "a bad line gets a note under its own list, until it's mended" {
  tab = open_with("/ Home", "/ /a\n/a /")
  expect tab.texts(css("#list-of-links .notes li"))
    == ["Line 2: Skipped. /a isn't in the list of pages."]
  tab.type("List of pages", "/ Home\n/a")
  expect tab.count(css(".notes li")) == 0
}

test "notes come in the lines' order, and a line that has two counts once" {
  tab = open_with("/\n/a", redirects: "/old* https://example.org/a\n/b")
  expect tab.texts(css("#list-of-redirects .notes strong")) == ["Line 1:", "Line 1:", "Line 2:"]
  tab.click("Problems")
  expect tab.texts(css(".alert")) == ["2 lines couldn't be taken as written. See why"]
}

// Files.

test "a dropped file replaces its list, unless it isn't text" {
  tab = open_with("")
  tab.add_file("pages.csv", "text/csv", "URL,Title\n/,Home\n".bytes)
  tab.add_file("pages.xlsx", "application/zip", [0x50, 0xff, 0xfe])
  tab.drop_files(css("#list-of-pages"), ["pages.csv"])
  tab.drop_files(css("#list-of-pages"), ["pages.xlsx"])
  expect tab.has_text(css(".toast"), "That file isn't text.")
  expect tab.value("List of pages") == "URL,Title\n/,Home\n"
}

test "a file whose lines end in carriage returns loses none of them" {
  tab = open_with("")
  tab.add_file("pages.csv", "text/csv", "# Exported\r/,Home\r/a,Ants\rbees,Bees\r".bytes)
  tab.drop_files(css("#list-of-pages"), ["pages.csv"])
  expect tab.texts(css("#list-of-pages h3")) == ["Pages 2"]
  expect tab.texts(css(".notes strong")) == ["Line 4:"]
}

test "opening a file keeps the preview" {
  tab = open_with("/ Home\n/a Ants")
  tab.click("Retire")
  tab.click("Retire or keep Ants")
  tab.click("Your lists")
  tab.add_file("links.csv", "text/csv", "/,/a\n".bytes)
  tab.drop_files(css("#list-of-links"), ["links.csv"])
  tab.click("Retire")
  expect tab.texts(css("#broken-links li")) == ["Home to /a"]
}

test "opening the wrong file of pages, and then the right one, keeps the preview" {
  tab = open_with("/ Home\n/a Ants")
  tab.store(:local, "plan", plan_to_retire("/a"))
  drop_file(tab, :pages, "/ Home")
  drop_file(tab, :pages, "/ Home\n/a Ants")
  expect tab.stored(:local, "plan") == plan_to_retire("/a")
}
