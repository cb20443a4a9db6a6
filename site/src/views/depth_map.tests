import test_tabs { BoundingBox, css, open_tab, wait }

with test_tabs

const map = "Map of the site"
const focused_dot = css(".stop:focus .dot")

fn is_inside(box: BoundingBox, frame: BoundingBox) -> Bool {
  frame.x <= box.x <= frame.x + frame.width - box.width
    and frame.y <= box.y <= frame.y + frame.height - box.height
}

test "on a zoomed map, Tab brings each page into the frame, at the same zoom" {
  set_time_limit(120s)
  tab = open_tab("/")
  for _ in 0..2 { tab.click("Zoom in") }
  wait(1s)
  width = tab.bounding_box(css(".chart")).width
  tab.focus(map)
  for title in tab.texts(css(".stop text")) {
    tab.press("tab")
    expect tab.is_focused("Stand on {title}")
    expect is_inside(tab.bounding_box(focused_dot), tab.bounding_box(map))
  }

  expect tab.bounding_box(css(".chart")).width.round() == width.round()
}
