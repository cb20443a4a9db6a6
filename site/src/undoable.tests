import test_tabs { BrowserTab, css, open_tab, wait }
import ./helpers { five_pages }
import ./views/steps { copied_lines, drop_file, open_with, plan_in, plan_to_retire, retire_to }

with test_tabs

const oldest_undo = css(".toast:last-child button", text: "Undo")
const newest_undo = css(".toast:first-child button", text: "Undo")
const refusal = "The lists have since been changed, so nothing was undone."
const other_site = "https://other.example/ Other\n/about Other about"

// The three lists, and then the saved plan.
fn work_in(tab: BrowserTab) -> List<Text?> {
  ListName.all.map(list => some(tab.value("List of {list.name}"))) + [tab.stored(:local, "plan")]
}

// Undoing "Clear all" and "Load the example".

test "clearing the lists can be undone" {
  tab = open_with("/ Mine")
  tab.click("Clear all")
  expect tab.value("List of pages") == "" and tab.is_disabled("Clear all")
  tab.click("Explore")
  expect tab.is_visible("There are no pages yet")
  tab.click("Undo")
  expect tab.texts(css(".panel h2")) == ["Mine"]
}

test "clearing the lists can be undone after the example is loaded" {
  tab = open_with("/ Mine")
  tab.click("Clear all")
  tab.click("Load the example")
  tab.click(oldest_undo)
  expect tab.value("List of pages") == "/ Mine"
}

test "clearing the lists can be undone after another tab loads the example" {
  first = open_with("/ Mine")
  second = open_tab("/?view=lists")
  first.click("Clear all")
  second.click("Load the example")
  first.click("Undo")
  expect first.value("List of pages") == "/ Mine" and second.value("List of pages") == "/ Mine"
}

test "Undo can't erase what was pasted after the lists were cleared" {
  tab = open_tab("/?view=lists")
  tab.click("Clear all")
  expect tab.is_visible("Undo")
  tab.type("List of pages", "/ Mine")
  expect not tab.is_visible("Undo")
}

test "Undo can't erase what another tab has pasted since" {
  first = open_with("/ Mine")
  second = open_tab("/?view=lists")
  first.click("Clear all")
  second.type("List of pages", "/ Theirs")
  first.click("Undo")
  expect first.is_visible("The lists have since been changed, so nothing was undone.")
  expect first.value("List of pages") == "/ Theirs" and second.value("List of pages") == "/ Theirs"
}

test "clearing the lists ends the preview, unless that's undone" {
  (button, retirees) = each(("Undo", 1), ("Load the example", 0))
  tab = open_tab("/?view=retire")
  tab.click("Retire or keep News")
  tab.click("Your lists")
  tab.click("Clear all")
  tab.click(button)
  tab.click("Retire")
  expect tab.count(css(".retiree")) == retirees
}

test "undoing a clear keeps the plan for a page that isn't listed just now" {
  tab = open_with("/ Home")
  tab.store(:local, "plan", plan_to_retire("/a"))
  tab.click("Clear all")
  tab.click("Undo")
  expect tab.stored(:local, "plan") == plan_to_retire("/a")
}

// Undoing a file.

test "a file that's dropped on the wrong list can be undone after it's dropped on the right one" {
  tab = open_with("/ Mine")
  drop_file(tab, :pages, "/ /a")
  drop_file(tab, :links, "/ /a")
  expect tab.count("Undo") == 2
  tab.click(oldest_undo)
  expect tab.value("List of pages") == "/ Mine" and tab.value("List of links") == "/ /a"
}

test "undoing a file keeps the pages that have been retired since" {
  tab = open_with("/ Home\n/a Ants")
  drop_file(tab, :links, "/ /a")
  tab.store(:local, "plan", plan_to_retire("/a"))
  tab.click("Undo")
  expect tab.value("List of links") == "" and tab.stored(:local, "plan") == plan_to_retire("/a")
}

test "undoing a file keeps whatever has been typed or planned since" {
  (opened, typed) = (each(ListName.all), each(ListName.all))
  tab = open_with("/ Home", "/ /", "/old /")
  var expected = work_in(tab)
  drop_file(tab, opened, "/file /")
  tab.type("List of {typed.name}", "/typed /")
  tab.store(:local, "plan", plan_to_retire("/"))
  tab.click("Undo")
  expected[Int(typed)] = "/typed /"
  expected[3] = plan_to_retire("/")
  expect work_in(tab) == expected
}

test "an Undo that's refused is used up, as README.md warns" {
  tab = open_with("/ Mine")
  drop_file(tab, :pages, "/ First")
  drop_file(tab, :pages, "/ Second")
  tab.click(oldest_undo)
  expect tab.is_visible("That list has since been changed, so nothing was undone.")
  expect tab.value("List of pages") == "/ Second"
  tab.click("Undo")
  expect tab.value("List of pages") == "/ First" and tab.count("Undo") == 0
}

type Replacement = file(ListName) | clear | example

fn expect_to_undo(tab: BrowserTab, steps: [Replacement]) {
  var history = List<List<Text?>>()
  for number, step in steps {
    before = work_in(tab)
    if step is :file(list) {
      drop_file(tab, list, "/{number} /")
    } else {
      button = if step == :clear { "Clear all" } else { "Load the example" }
      if tab.is_disabled(button) { continue }
      tab.click(button)
    }

    history.push(before)
  }

  for before in reverse history {
    tab.click(newest_undo)
    expect work_in(tab) == before
  }
}

test "any two replacements can be undone a step at a time" {
  set_time_limit(120s)
  tab = open_with("/ Home\n/a Ants", "/ /a", "/old /a")
  tab.store(:local, "plan", plan_to_retire("/a"))
  steps = ListName.all.map(list => Replacement.file(list)) + [Replacement.clear, :example]
  first = each(steps)
  for second in steps { expect_to_undo(tab, [first, second]) }
}

// Undoing "Keep every page".

test "keeping every page can be undone, with each page's forward" {
  set_time_limit(120s)
  tab = open_with(five_pages, redirects: "/flyer /b?utm_source=flyer")
  tab.click("Retire")
  retire_to(tab, "B", "Shop")
  tab.click("Retire or keep C")
  tab.click("Keep every page")
  expect plan_in(tab) == []
  tab.click("Undo")
  expect plan_in(tab) == ["Retiring B", "Forwarding it to Shop", "Retiring C"]
  tab.click("Redirects")
  tab.click("Add the forwards from the retirement preview")
  expect copied_lines(tab) == ["/flyer /shop?utm_source=flyer 301", "/b /shop 301"]
}

test "that Undo lasts ten seconds, even on another screen" {
  (delay, retirees) = each((9s, 1), (11s, 0))
  tab = open_tab("/?view=retire")
  tab.click("Retire or keep News")
  tab.click("Keep every page")
  tab.click("Problems")
  wait(delay)
  expect tab.count("Undo") == retirees
  if retirees > 0 { tab.click("Undo") }
  tab.visit("/?view=retire")
  expect tab.count(css(".retiree")) == retirees
}

test "that Undo keeps what has been retired or forwarded since" {
  tab = open_with(five_pages)
  tab.click("Retire")
  retire_to(tab, "B", "Shop")
  retire_to(tab, "C", "Shop")
  tab.click("Keep every page")
  tab.click("Retire or keep NZ")
  tab.click("Retire or keep B")
  retire_to(tab, "C", "Home")
  tab.click("Undo")
  expect plan_in(tab)
    == ["Retiring B", "Forwarding it to Shop", "Retiring C", "Forwarding it to Home", "Retiring NZ"]
}

test "each plan has its own Undo, which covers a page that isn't listed just now" {
  tab = open_with("/ Home\n/a Ants\n/b Bees")
  tab.store(:local, "plan", `{"heirs":{"/a":null,"/c":"/"}}`)
  tab.click("Retire")
  tab.click("Keep every page")
  tab.click("Retire or keep Bees")
  tab.click("Keep every page")
  other = open_tab("/?view=lists")
  other.type("List of pages", "/ Home\n/a Ants\n/b Bees\n/c Crows")
  tab.click(oldest_undo)
  tab.click("Undo")
  expect plan_in(tab)
    == ["Retiring Bees", "Retiring Ants", "Retiring Crows", "Forwarding it to Home"]
}

test "that Undo doesn't put one site's plan on the example" {
  tab = open_with("/ Home")
  tab.click("Retire")
  tab.click("Retire or keep Home")
  tab.click("Keep every page")
  tab.click("Your lists")
  tab.click("Load the example")
  tab.click(oldest_undo)
  expect tab.is_visible(refusal)
  tab.click("Retire")
  expect plan_in(tab) == []
}

fn keep_about_and_clear() -> BrowserTab {
  tab = open_with("/ Home\n/about About\n/team Team")
  tab.click("Retire")
  retire_to(tab, "About", "Team")
  tab.click("Keep every page")
  tab.click("Your lists")
  tab.click("Clear all")
  tab
}

test "that Undo doesn't put one site's plan on another that's pasted after clearing" {
  tab = keep_about_and_clear()
  tab.type("List of pages", other_site)
  tab.click("Undo")
  expect tab.is_visible(refusal)
  tab.click("Retire")
  expect plan_in(tab) == []
}

test "that Undo still works once the clearing has been undone" {
  tab = keep_about_and_clear()
  tab.click(newest_undo)
  tab.click("Undo")
  tab.click("Retire")
  expect plan_in(tab) == ["Retiring About", "Forwarding it to Team"]
}

test "that Undo does nothing while the lists are empty, even if they were erased by hand" {
  tab = open_with("/ Home")
  tab.click("Retire")
  tab.click("Retire or keep Home")
  tab.click("Keep every page")
  tab.click("Your lists")
  tab.type("List of pages", "")
  tab.click("Undo")
  expect tab.is_visible(refusal)
}

test "that Undo knows its own site even if nothing can be saved" {
  is_clearing_undone = each(true, false)
  tab = open_with("/ Home\n/about About")
  tab.set_storage_full(true)
  tab.click("Retire")
  tab.click("Retire or keep About")
  tab.click("Keep every page")
  tab.click("Your lists")
  tab.click("Clear all")
  if is_clearing_undone { tab.click(newest_undo) }
  tab.type("List of pages", other_site)
  tab.click("Undo")
  tab.click("Retire")
  expect plan_in(tab).size == Int(is_clearing_undone)
}

type Interlude = clear | example | clear_in_another_tab | paste | undo

// The plan is made on the example, which is site 1, while loading that can still be undone.
fn expect_plan_to_stay_with_its_site(tab: BrowserTab, other: BrowserTab, steps: [Interlude]) {
  tab.store(:local, "plan", none)
  tab.click("Load the example")
  tab.store(:local, "plan", `{"heirs":{"/about":null}}`)
  tab.click("Retire")
  tab.click("Keep every page")
  tab.click("Your lists")
  var site = 1, sites_to_undo: List<Int> = [0]
  for at, step in steps {
    if step == :paste {
      tab.type("List of pages", other_site)
      sites_to_undo.clear()
    } else if step == :undo {
      site = sites_to_undo.pop() else continue
      tab.click(if site == 0 { oldest_undo } else { newest_undo })
    } else {
      button = if step == :example { "Load the example" } else { "Clear all" }
      if tab.is_disabled(button) { continue }
      if step == :clear_in_another_tab {
        other.click(button)
      } else {
        tab.click(button)
        sites_to_undo.push(site)
      }

      site = at + 2
    }
  }

  tab.click("Undo")
  expect tab.is_visible(refusal) == (site != 1)
  tab.click("Retire")
  expect plan_in(tab) == if site == 1 { [Text("Retiring Other about")] } else { [] }
}

test "that Undo works just if the lists come down from those that the plan was made for" {
  set_time_limit(120s)
  first = each(Interlude.all)
  tab = open_with("/ Mine")
  other = open_tab("/?view=lists")
  for second in Interlude.all {
    expect_plan_to_stay_with_its_site(tab, other, [first, second, :paste])
    tab.visit("/?view=lists")
  }
}
