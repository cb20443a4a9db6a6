import test_tabs { BrowserTab, css, open_tab }
import ./steps { open_with }

with test_tabs

test "pasted lists are counted, explored and kept after a reload" {
  tab = open_with("/start Start\n/a Apples\n/b Berries", "/start /old menu\n/a /b", "/old /a")
  expect tab.texts(css(".panel h3")) == ["Pages 3", "Links 2", "Redirects 1"]
  tab.reload()
  tab.click("Explore this site")
  tab.click("Stand on Berries")
  expect tab.texts(css(".route li")) == ["Start", "Apples", "Berries"]
}

test "a bad line gets a note under its own list, until it's mended" {
  tab = open_with("/ Home", "/ /a\n/a /")
  expect tab.texts(css("#list-of-links .notes li"))
    == ["Line 2: Skipped. /a isn't in the list of pages."]
  tab.type("List of pages", "/ Home\n/a")
  expect tab.count(css(".notes li")) == 0
}

test "notes come in the lines' order, and a line that has two counts once" {
  tab = open_with("/\n/a", redirects: "/old* https://example.org/a\n/b")
  expect tab.texts(css("#list-of-redirects .notes strong")) == ["Line 1:", "Line 1:", "Line 2:"]
  tab.click("Problems")
  expect tab.texts(css(".alert")) == ["2 lines couldn't be taken as written. See why"]
}

test "clearing the lists can be undone" {
  tab = open_with("/ Mine")
  tab.click("Clear all")
  expect tab.value("List of pages") == "" and tab.is_disabled("Clear all")
  tab.click("Explore")
  expect tab.is_visible("There are no pages yet")
  tab.click("Undo")
  expect tab.texts(css(".panel h2")) == ["Mine"]
}

test "Undo can't erase what was pasted after the lists were cleared" {
  tab = open_tab("/?view=lists")
  tab.click("Clear all")
  expect tab.is_visible("Undo")
  tab.type("List of pages", "/ Mine")
  expect not tab.is_visible("Undo")
}

test "the example can be brought back" {
  tab = open_with("/ Mine")
  tab.click("Load the example")
  expect tab.texts(css(".panel h3")) == ["Pages 34", "Links 217", "Redirects 14"]
  expect tab.count(css(".notes li")) == 0
}

test "new lists are explored from their own home page" {
  tab = open_tab("/?at=/visit")
  tab.click("Your lists")
  tab.type("List of pages", "/start Start")
  tab.click("Explore")
  expect tab.texts(css(".panel h2")) == ["Start"]
}

test "a dropped file replaces its list, unless it isn't text" {
  tab = open_with("")
  tab.add_file("pages.csv", "text/csv", "URL,Title\n/,Home\n".bytes)
  tab.add_file("pages.xlsx", "application/zip", [0x50, 0xff, 0xfe])
  tab.drop_files(css("#list-of-pages"), ["pages.csv"])
  tab.drop_files(css("#list-of-pages"), ["pages.xlsx"])
  expect tab.has_text(css(".toast"), "That file isn't text.")
  expect tab.value("List of pages") == "URL,Title\n/,Home\n"
}

test "a file whose lines end in carriage returns loses none of them" {
  tab = open_with("")
  tab.add_file("pages.csv", "text/csv", "# Exported\r/,Home\r/a,Ants\rbees,Bees\r".bytes)
  tab.drop_files(css("#list-of-pages"), ["pages.csv"])
  expect tab.texts(css("#list-of-pages h3")) == ["Pages 2"]
  expect tab.texts(css(".notes strong")) == ["Line 4:"]
}

test "two tabs that edit different lists keep each other's work" {
  first = open_with("/ Home")
  second = open_tab("/?view=lists")
  first.type("List of pages", "/ Home\n/a")
  second.type("List of links", "/ /a")
  expect first.value("List of links") == "/ /a" and second.value("List of pages") == "/ Home\n/a"
}

test "lists that are too large to save can still be explored" {
  tab = open_with("/ Home")
  tab.set_storage_full(true)
  tab.type("List of pages", "/ Home\n/a Apples")
  tab.type("List of links", "/ /a")
  tab.click("Explore")
  expect tab.texts(css("#outgoing li")) == ["Apples"]
}

test "Undo can't erase what another tab has pasted since" {
  first = open_with("/ Mine")
  second = open_tab("/?view=lists")
  first.click("Clear all")
  second.type("List of pages", "/ Theirs")
  first.click("Undo")
  expect first.is_visible("The lists have since been changed, so nothing was undone.")
  expect first.value("List of pages") == "/ Theirs" and second.value("List of pages") == "/ Theirs"
}

test "opening a file keeps the preview" {
  tab = open_with("/ Home\n/a Ants")
  tab.click("Retire")
  tab.click("Retire or keep Ants")
  tab.click("Your lists")
  tab.add_file("links.csv", "text/csv", "/,/a\n".bytes)
  tab.drop_files(css("#list-of-links"), ["links.csv"])
  tab.click("Retire")
  expect tab.texts(css("#broken-links li")) == ["Home to /a"]
}

const newest_undo = css(".toast:first-child button", text: "Undo")
const oldest_undo = css(".toast:last-child button", text: "Undo")

fn plan_to_retire(page: Str) -> Text { `{"heirs":{"` + page + `":null},"sections":{"/*":null}}` }

fn drop_file(tab: BrowserTab, list: ListName, text: Str) {
  tab.add_file("list.txt", "text/plain", text.bytes)
  tab.drop_files(css("#list-of-{list.name}"), ["list.txt"])
}

test "opening the wrong file of pages, and then the right one, keeps the preview" {
  tab = open_with("/ Home\n/a Ants")
  tab.store(:local, "plan", plan_to_retire("/a"))
  drop_file(tab, :pages, "/ Home")
  drop_file(tab, :pages, "/ Home\n/a Ants")
  expect tab.stored(:local, "plan") == plan_to_retire("/a")
}

test "undoing a file keeps the pages that have been retired since" {
  tab = open_with("/ Home\n/a Ants")
  drop_file(tab, :links, "/ /a")
  tab.store(:local, "plan", plan_to_retire("/a"))
  tab.click("Undo")
  expect tab.value("List of links") == "" and tab.stored(:local, "plan") == plan_to_retire("/a")
}

test "a file that's dropped on the wrong list can be undone after it's dropped on the right one" {
  tab = open_with("/ Mine")
  drop_file(tab, :pages, "/ /a")
  drop_file(tab, :links, "/ /a")
  expect tab.count("Undo") == 2
  tab.click(oldest_undo)
  expect tab.value("List of pages") == "/ Mine" and tab.value("List of links") == "/ /a"
}

test "clearing the lists can be undone after the example is loaded" {
  tab = open_with("/ Mine")
  tab.click("Clear all")
  tab.click("Load the example")
  tab.click(oldest_undo)
  expect tab.value("List of pages") == "/ Mine"
}

test "undoing a clear keeps the plan for a page that isn't listed just now" {
  tab = open_with("/ Home")
  tab.store(:local, "plan", plan_to_retire("/a"))
  tab.click("Clear all")
  tab.click("Undo")
  expect tab.stored(:local, "plan") == plan_to_retire("/a")
}

type Replacement = file(ListName) | clear | example

// The three lists, and then the saved plan.
fn work_in(tab: BrowserTab) -> List<Text?> {
  ListName.all.map(list => some(tab.value("List of {list.name}"))) + [tab.stored(:local, "plan")]
}

fn expect_to_undo(tab: BrowserTab, steps: [Replacement]) {
  var history = List<List<Text?>>()
  for number, step in steps {
    before = work_in(tab)
    if step is :file(list) {
      drop_file(tab, list, "/{number} /")
    } else {
      button = if step == :clear { "Clear all" } else { "Load the example" }
      if tab.is_disabled(button) { continue }
      tab.click(button)
    }

    history.push(before)
  }

  for before in reverse history {
    tab.click(newest_undo)
    expect work_in(tab) == before
  }
}

test "any two replacements can be undone a step at a time" {
  set_time_limit(120s)
  tab = open_with("/ Home\n/a Ants", "/ /a", "/old /a")
  tab.store(:local, "plan", plan_to_retire("/a"))
  steps = ListName.all.map(list => Replacement.file(list)) + [Replacement.clear, :example]
  first = each(steps)
  for second in steps { expect_to_undo(tab, [first, second]) }
}

test "undoing a file keeps whatever has been typed or planned since" {
  (opened, typed) = (each(ListName.all), each(ListName.all))
  tab = open_with("/ Home", "/ /", "/old /")
  var expected = work_in(tab)
  drop_file(tab, opened, "/file /")
  tab.type("List of {typed.name}", "/typed /")
  tab.store(:local, "plan", plan_to_retire("/"))
  tab.click("Undo")
  expected[Int(typed)] = "/typed /"
  expected[3] = plan_to_retire("/")
  expect work_in(tab) == expected
}

test "an Undo that's refused is used up, as README.md warns" {
  tab = open_with("/ Mine")
  drop_file(tab, :pages, "/ First")
  drop_file(tab, :pages, "/ Second")
  tab.click(oldest_undo)
  expect tab.is_visible("That list has since been changed, so nothing was undone.")
  expect tab.value("List of pages") == "/ Second"
  tab.click("Undo")
  expect tab.value("List of pages") == "/ First" and tab.count("Undo") == 0
}

test "clearing the lists can be undone after another tab loads the example" {
  first = open_with("/ Mine")
  second = open_tab("/?view=lists")
  first.click("Clear all")
  second.click("Load the example")
  first.click("Undo")
  expect first.value("List of pages") == "/ Mine" and second.value("List of pages") == "/ Mine"
}
