import icons { Icon }
import site
import widgets/tabs
import widgets/toasts
import widgets/tooltips
import ./navigation { Screen }
import ./views/explore { Explore }
import ./views/finder { Finder }
import ./views/lists_editor { ListsEditor }
import ./views/page_table { PageTable }
import ./views/problems { Problems }
import ./views/redirect_list { RedirectList }
import ./views/retire { Retire }
import ./views/summary { Warnings }
import ./workspace

const config = site.Config { base: "./" }

view Page() {
  <div class="app">
    <header class="masthead">
      <h1><Icon name={icons.waypoints}/>"Clicks From Home"</h1>
      <tabs.Tabs
        id="screens"
        aria-label="Screens"
        items={Screen.all}
        selected={navigation.screen}
        on.select={navigation.show(value)}
      >
        view label(screen) { {screen.label} }
      </tabs.Tabs>
      <search>
        <Finder
          label="Find a page or an old address"
          among={workspace.today.site.pages.keys() + workspace.today.site.rules.keys()}
          on.pick={navigation.walk_to(value)}
        />
      </search>
    </header>
    <main><tabs.Panel id="screens"><CurrentScreen/></tabs.Panel></main>
    <toasts.ToastList/>
    <tooltips.Tooltips/>
  </div>
}

view CurrentScreen() {
  // Loops and the cleaned list come from the redirects alone.
  live has_content = not workspace.today.site.pages.is_empty()
    or (navigation.screen is :problems | :redirects and not workspace.today.site.rules.is_empty())

  if @has_content and navigation.screen != :lists { <Warnings/> }
  match navigation.screen {
    :lists => <ListsEditor/>
    _ if not @has_content => <NoPages/>
    :explore => <Explore/>
    :retire => <Retire/>
    :pages => <PageTable/>
    :problems => <Problems/>
    :redirects => <RedirectList/>
  }
}

view NoPages() {
  <div class="empty">
    if workspace.first_hiding_rule is some(rule) {
      <h2>"Every page is forwarded"</h2>
      <p>
        "A redirect wins over a page, and the rule for " <code>{rule}</code>
        " forwards the first one that you listed."
      </p>
      <a class="button primary" href={navigation.to_screen(:lists)}>"See your lists"</a>
    } else {
      <h2>"There are no pages yet"</h2>
      <p>"Paste a site's pages, links and redirects to see how far each page is from home."</p>
      <a class="button primary" href={navigation.to_screen(:lists)}>"Paste your lists"</a>
    }
  </div>
}
