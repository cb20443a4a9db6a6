import icons { Icon }
import site
import ./navigation
import ./views/page_panel { PagePanel }

const config = site.Config { base: "./" }

view Page() {
  <div class="app">
    <header class="masthead">
      <h1><Icon name={icons.waypoints}/>"Clicks From Home"</h1>
    </header>
    <main tabindex="-1">
      <PagePanel address={navigation.address} key={navigation.address}/>
    </main>
  </div>
}
