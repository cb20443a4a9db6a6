// Where the editor stands is kept in the address, so that Back retraces their steps.
import router
import ./workspace

// The address that they asked for, which may be an old one, or lead nowhere.
pub live address: Text = router.query("at") else workspace.today.site.home

pub fn to_page(at: Str) -> Href { "?at={at}" }

pub fn stand_on(at: Str) { router.step(to_page(at)) }
