// Where the editor stands is kept in the address, so that Back retraces their steps.
import router
import ./workspace

pub table Screen | label: Str {
  explore        | "Explore"
  retire         | "Retire"
  pages          | "Pages"
  problems       | "Problems"
  redirects      | "Redirects"
  lists          | "Your lists"
}

pub live screen: Screen = Screen.from_name(router.query("view") else "") else :explore

// The address that they asked for, which may be an old one, or lead nowhere.
pub live address: Text = router.query("at") else workspace.today.site.home

pub fn to_page(at: Str) -> Href { "?at={at}" }

pub fn to_screen(next: Screen) -> Href {
  if router.query("at") is some(at) { "?view={next.name}&at={at}" } else { "?view={next.name}" }
}

pub fn stand_on(at: Str) { router.step(to_page(at)) }

// The same, but goes to the page's panel, which on a phone is below the map.
pub fn walk_to(at: Str) {
  stand_on(at)
  Window.focus("here")
}

pub fn show(next: Screen) { router.step(to_screen(next)) }

// Once the lists have changed, the page that they stood on may not be there to go back to.
pub fn forget_place() {
  if router.query("at") is not none { router.replace("?view={@screen.name}") }
}
