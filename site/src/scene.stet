// What the map picks out: which lines it draws, and how it marks each page.
import ./connections
import ./redirects { Address }
import ./survey { Survey }
import ./website { Placement }

pub table Stroke | bow: Int {
  branch         | 0
  route          | 0
  incoming       | -12
  outgoing       | 12
}

pub data Line { from: Address, to: Address, stroke: Stroke, placement: Placement = :text }

pub type Mark = here | on_route | linked

// The marks are in order of importance, since a crowded map has no room for them all.
pub data Scene { lines: List<Line>, marks: Map<Address, Mark> = Map() }

// The view from a page: its route from home, and its working links in both directions.
pub fn standing_on(survey: Survey, address: Address) -> Scene {
  var scene = Scene { lines: branches(survey) }
  :page(page) = survey.site.landing(address) else return scene
  scene.mark(page, :here)
  scene.add_route(survey, page)
  scene.add_links(survey, page)
  scene
}

// The last click of each page's shortest route.
fn branches(survey: Survey) -> List<Line> {
  survey.routes.keys().filter_map(page => last_click(survey, page, :branch))
}

fn last_click(survey: Survey, page: Address, stroke: Stroke) -> Line? {
  Line { from: try survey.page_before(page), to: page, stroke }
}

// A page keeps the first mark that it's given.
fn Scene.mark(edit self, page: Address, mark: Mark) {
  if not @marks.has(page) { @marks[page] = mark }
}

fn Scene.add_route(edit self, survey: Survey, page: Address) {
  route = survey.routes.get(page) else return
  for step in route { @mark(step, :on_route) }
  @lines += route.filter_map(step => last_click(survey, step, :route))
}

fn Scene.add_links(edit self, survey: Survey, page: Address) {
  for link in connections.outgoing(survey.site, page) {
    if survey.site.landing(link.to) is :page(to) and to != page {
      @mark(to, :linked)
      @lines.push(Line { from: page, to, stroke: :outgoing, placement: link.placement })
    }
  }

  for link in connections.incoming(survey.site, page) {
    @mark(link.from, :linked)
    @lines.push(Line { from: link.from, to: page, stroke: :incoming, placement: link.placement })
  }
}
