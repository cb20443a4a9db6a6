import icons { Icon }
import site
import widgets/tooltips
import ./views/explore { Explore }

const config = site.Config { base: "./" }

view Page() {
  <div class="app">
    <header class="masthead">
      <h1><Icon name={icons.waypoints}/>"Clicks From Home"</h1>
    </header>
    <main tabindex="-1">
      <Explore/>
    </main>
    <tooltips.Tooltips/>
  </div>
}
