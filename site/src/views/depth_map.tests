import test_tabs { BoundingBox, css, open_tab, wait }

with test_tabs

const map = "Map of the site"
const focused_dot = css(".stop:focus .dot")

fn is_inside(box: BoundingBox, frame: BoundingBox) -> Bool {
  frame.x <= box.x <= frame.x + frame.width - box.width
    and frame.y <= box.y <= frame.y + frame.height - box.height
}

test "on a zoomed map, Tab brings each page into the frame, at the same zoom" {
  set_time_limit(120s)
  tab = open_tab("/")
  for _ in 0..2 { tab.click("Zoom in") }
  wait(1s)
  width = tab.bounding_box(css(".chart")).width
  tab.focus(map)
  for title in tab.texts(css(".stop text")) {
    tab.press("tab")
    expect tab.is_focused("Stand on {title}")
    expect is_inside(tab.bounding_box(focused_dot), tab.bounding_box(map))
  }

  expect tab.bounding_box(css(".chart")).width.round() == width.round()
}

fn overlaps(box: BoundingBox, other: BoundingBox) -> Bool {
  other.x - box.width < box.x < other.x + other.width
    and other.y - box.height < box.y < other.y + other.height
}

test "whichever page the keyboard goes to can be seen, on either map and in any window" {
  set_time_limit(120s)
  (screen, zooms, width, height) = each(
    ("explore", 0, 1300, 400),
    ("retire", 1, 375, 600),
    ("explore", 2, 1300, 400),
    ("retire", 3, 1400, 900),
  )
  tab = open_tab("/?view={screen}")
  tab.resize(width, height)
  for _ in 0..zooms { tab.click("Zoom in") }
  window = BoundingBox { x: 0.0, y: 0.0, width: F64(width), height: F64(height) }
  pages = tab.count(css(".stop"))
  tab.focus(map)
  for step in 0..pages + 5 {
    tab.press(if step < pages { "tab" } else { "shift+tab" })
    dot = tab.bounding_box(focused_dot)
    expect is_inside(dot, tab.bounding_box(map))
    expect is_inside(dot, window)
    expect not tab.bounding_boxes(css(".map button")).any(button => overlaps(dot, button))
  }

  scale = tab.bounding_box(css(".chart")).width / tab.bounding_box(map).width
  expect (scale - F64(1 << zooms)).abs() < 0.01
}

test "a click doesn't move a zoomed map, and nor does Tab one that's shown whole" {
  tab = open_tab("/?view=retire")
  tab.resize(1400, 900)
  whole = tab.bounding_box(css(".chart"))
  tab.press_in(map, "tab")
  expect tab.is_focused("Retire or keep Home") and tab.bounding_box(css(".chart")) == whole
  tab.click("Zoom in")
  wait(1s)
  zoomed = tab.bounding_box(css(".chart"))
  tab.click("Retire or keep Anglerfish")
  expect tab.count(css(".retiree")) == 1 and tab.bounding_box(css(".chart")) == zoomed
}
