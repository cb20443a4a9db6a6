// Where each page goes on the map. There's a column for each depth, and a tray below them for the
// pages that can't be reached.
import ./addresses { Address }
import ./survey { Survey }

// The last column also takes every page that's deeper.
pub const last_column = 6
const most_rows = 16
const most_tray_rows = 2
const least_rows = 7
pub const cell_width = 148
const least_cells_across = 6
const row_height = 44
const heading_height = 58

pub data Point { x: Int, y: Int }

// A large site doesn't fit, so some of a column's or the tray's pages may be left out.
pub data Group { pages: Int, left_out: Int }

pub data Layout {
  width: Int,
  column_width: Int,
  tray_top: Int,
  height: Int,
  columns: List<Group> = [],
  tray: Group = Group { pages: 0, left_out: 0 },
  points: Map<Address, Point> = Map(),
}

// The `wanted` pages are the last to be left out, and the earlier ones come first.
pub fn Layout.new(survey: Survey, wanted: Set<Address>) -> Layout {
  columns = pages_by_column(survey)
  width = max(columns.size, least_cells_across) * cell_width
  rows = (columns.map(pages => Int(pages.size)).max() else 0).clamp(least_rows, most_rows)
  tray_top = heading_height + rows * row_height + row_height / 2
  var layout = Layout {
    width,
    column_width: width / max(columns.size, 1),
    tray_top,
    height: tray_top,
  }

  for pages in columns { layout.add_column(survey, pages, wanted) }
  layout.fill_tray(survey.unreachable(), wanted)
  layout
}

// How wide the label of the page at a point may be.
pub fn Layout.room_at(self, point: Point) -> Int {
  if point.y < @tray_top { @column_width } else { cell_width }
}

fn pages_by_column(survey: Survey) -> List<List<Address>> {
  var columns = List<List<Address>>()
  for page, route in survey.routes {
    column = min(route.size - 1, last_column)
    while columns.size <= column { columns.push([]) }
    columns[column].push(page)
  }

  columns
}

// Keeps the pages' order, in which those that are reached from the same page are together.
fn choose(pages: [Address], room: Int, wanted: Set<Address>) -> List<Address> {
  ranked = pages.sorted_by(page => wanted.position(page) else wanted.size)
  chosen = Set.of(ranked[..min(room, ranked.size)])
  pages.filter(page => chosen.has(page))
}

fn Layout.add_column(edit self, survey: Survey, pages: [Address], wanted: Set<Address>) {
  shown = choose(pages, most_rows, wanted)
  (top, bottom) = (heading_height + row_height / 2, @tray_top - row_height)
  var heights = List<Int>()
  for row, page in shown {
    // Halfway between an even spread and the page before it keeps a branch together.
    even = top + (bottom - top) * (2 * row + 1) / (2 * shown.size)
    heights.push((even + (@height_before(survey, page) else even)) / 2)
  }

  x = @columns.size * @column_width + @column_width / 2
  for row, y in spread(heights, top, bottom) { @points[shown[row]] = Point { x, y } }
  @columns.push(Group { pages: pages.size, left_out: pages.size - shown.size })
}

fn Layout.height_before(self, survey: Survey, page: Address) -> Int? {
  @points.get(try survey.page_before(page))?.y
}

// Pushes rows down until none overlap, and then back up until they all fit.
fn spread(take heights: List<Int>, top: Int, bottom: Int) -> List<Int> {
  for row in 0..heights.size {
    heights[row] = max(heights[row], if row == 0 { top } else { heights[row - 1] + row_height })
  }

  for row in reverse 0..heights.size {
    heights[row] = min(heights[row], (heights.get(row + 1) else (bottom + row_height)) - row_height)
  }

  heights
}

fn Layout.fill_tray(edit self, pages: [Address], wanted: Set<Address>) {
  // The first cell of each row is kept for the tray's heading, and the last for the zoom buttons.
  across = @width / cell_width - 2
  shown = choose(pages, across * most_tray_rows, wanted)
  for index, page in shown {
    @points[page] = Point {
      x: (index % across + 1) * cell_width + cell_width / 2,
      y: @tray_top + index / across * row_height + 24,
    }
  }

  @tray = Group { pages: pages.size, left_out: pages.size - shown.size }
  @height += max(shown.size.ceil_div(across), 1) * row_height + 20
}

// An SVG path from one page to another. A `bow` bends it aside, to part it from other lines
// between the same two pages.
pub fn curve(from: Point, to: Point, bow: Int) -> Text {
  // Within one column, it has to swing wide of the pages between.
  swing = if bow < 0 { -90 } else { 90 }
  middle = if from.x == to.x { from.x + swing } else { (from.x + to.x) / 2 }
  "M{from.x} {from.y} C{middle} {from.y + bow} {middle} {to.y + bow} {to.x} {to.y}"
}
