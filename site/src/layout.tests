import ./helpers { Spot, generated_site, site_of }

fn expect_room_for_each(layout: Layout) {
  for page, point in layout.points {
    expect 0 < point.x < layout.width and heading_height < point.y < layout.height
    for other, near in layout.points {
      expect page == other
        or (point.x - near.x).abs() >= cell_width
        or (point.y - near.y).abs() >= row_height
    }
  }
}

test "each page is in its depth's column, or in the tray" (
  links: [(Spot, Spot); 12],
  rules: List<(Spot, Spot)>,
) {
  survey = Survey(generated_site(links, rules))
  layout = Layout(survey, Set())
  expect_room_for_each(layout)
  for page, _ in survey.site.pages {
    point = layout.points[page]
    expect survey.clicks(page)
      == if point.y < layout.tray_top { some(point.x / layout.column_width) } else { none }
  }
}

test "a crowded map counts what it leaves out, and keeps the pages that are wanted" {
  numbers = List.filled_by(60, number => number)
  pages = numbers.map(number => "/{number}").join(" ")
  links = numbers[..40].map(number => "/>/{number}").join(" ")
  layout = Layout(Survey(site_of("/ {pages}", links)), Set.of(["/39", "/59"]))
  expect layout.columns[1] == Group { pages: 40, left_out: 24 }
  expect layout.tray == Group { pages: 20, left_out: 12 }
  expect layout.points.has("/39") and layout.points.has("/59")
  expect_room_for_each(layout)
}

test "very deep pages share the last column" {
  site = site_of("/ /a /b /c /d /e /f /g /h", "/>/a /a>/b /b>/c /c>/d /d>/e /e>/f /f>/g /g>/h")
  expect Layout(Survey(site), Set()).columns.map(column => column.pages) == [1, 1, 1, 1, 1, 1, 3]
}

test "a site with no pages has an empty map" {
  expect Layout(Survey(site_of("", "")), Set()).points.is_empty()
}
