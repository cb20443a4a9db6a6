import test_tabs { css, open_tab }

with test_tabs

test "every screen fits a phone" {
  tab = open_tab("/")
  tab.resize(375, 700)
  for screen in Screen.all {
    tab.click(screen.label)
    expect not tab.overflows_horizontally(css("html"))
  }

  expect not tab.overflows_horizontally(css("[role=tablist]"))
}

test "on a phone, following a link brings the new page's panel into view" {
  tab = open_tab("/?view=problems")
  tab.resize(375, 600)
  tab.click("Winter gala")
  expect tab.texts(css("#here")) == ["Winter gala"] and tab.is_focused(css("#here"))
  expect 0.0 <= tab.bounding_box(css("#here")).y < 600.0
}

test "dragging a zoomed map doesn't retire the page under the pointer" {
  tab = open_tab("/?view=retire")
  tab.click("Zoom in")
  test_tabs.wait(1s)
  tab.drag("Retire or keep Anglerfish", "Retire or keep The deep sea")
  expect tab.count(css(".retiree")) == 0
  tab.click("Retire or keep Anglerfish")
  expect tab.count(css(".retiree")) == 1
}

test "nothing that's clicked or typed at random breaks the page" {
  set_time_limit(120s)
  open_tab("/?view={each(Screen.all).name}").run_random_steps(30)
}
