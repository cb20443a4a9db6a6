// What the map picks out: which lines it draws, and how it marks each page.
import ./addresses { Address }
import ./connections
import ./retirement { Impact }
import ./survey { Survey }
import ./website { Placement }

pub table Stroke | bow: Int {
  branch         | 0
  route          | 0
  lost           | 0
  detour         | 0
  incoming       | -12
  outgoing       | 12
}

pub data Line { from: Address, to: Address, stroke: Stroke, placement: Placement = :text }

pub type Mark = here | on_route | linked | retired | stranded | deeper

// The marks are in order of importance, since a crowded map has no room for them all.
pub data Scene { lines: List<Line> = [], marks: Map<Address, Mark> = Map() }

// The view from a page: its route from home, and its working links in both directions.
pub fn standing_on(survey: Survey, address: Address) -> Scene {
  var scene = Scene {}
  for reached, _ in survey.routes { scene.add_last_click(survey, reached, :branch) }
  :page(page) = survey.site.landing(address) else return scene
  scene.mark(page, :here)
  scene.add_route(survey, page)
  scene.add_links(survey, page)
  scene
}

// Today's map, showing which of its routes would go and which would take their place.
pub fn retiring(today: Survey, planned: Survey, impact: Impact) -> Scene {
  var scene = Scene {}
  for page, _ in today.site.pages {
    if not planned.site.pages.has(page) { scene.mark(page, :retired) }
    if today.page_before(page) == planned.page_before(page) {
      scene.add_last_click(today, page, :branch)
    } else {
      scene.add_last_click(today, page, :lost)
      scene.add_last_click(planned, page, :detour)
    }
  }

  for page in impact.stranded { scene.mark(page, :stranded) }
  for setback in impact.deeper { scene.mark(setback.page, :deeper) }
  scene
}

// Draws the last click of a page's shortest route, if it has one.
fn Scene.add_last_click(edit self, survey: Survey, page: Address, stroke: Stroke) {
  if survey.page_before(page) is some(from) { @lines.push(Line { from, to: page, stroke }) }
}

// A page keeps the first mark that it's given.
fn Scene.mark(edit self, page: Address, mark: Mark) {
  if not @marks.has(page) { @marks[page] = mark }
}

fn Scene.add_route(edit self, survey: Survey, page: Address) {
  route = survey.routes.get(page) else return
  for step in route {
    @mark(step, :on_route)
    @add_last_click(survey, step, :route)
  }
}

fn Scene.add_links(edit self, survey: Survey, page: Address) {
  for link in connections.outgoing(survey.site, page) {
    if survey.site.landing(link.to) is :page(to) and to != page {
      @mark(to, :linked)
      @lines.push(Line { from: page, to, stroke: :outgoing, placement: link.placement })
    }
  }

  for link in connections.incoming(survey.site, page) {
    @mark(link.from, :linked)
    @lines.push(Line { from: link.from, to: page, stroke: :incoming, placement: link.placement })
  }
}
