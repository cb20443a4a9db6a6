// The site at a glance, above the map.
import ../addresses
import ../navigation
import ../workspace

pub view Summary() {
  <header class="intro">
    <div>
      <h2>{site_name()}</h2>
      <p>
        {sizes()}
        if workspace.is_example {
          " This is an example. "
          <a href={navigation.to_screen(:lists)}>"Paste your own lists"</a> "."
        }
      </p>
    </div>
    <nav aria-label="Problems found">
      <Figure
        count={workspace.findings.unreachable.size}
        one="unreachable page"
        many="unreachable pages"
      />
      <Figure count={workspace.findings.dead_ends.size} one="dead end" many="dead ends"/>
      <Figure count={workspace.findings.loops.size} one="forwarding loop" many="forwarding loops"/>
      <Figure count={workspace.findings.broken_links.size} one="broken link" many="broken links"/>
    </nav>
  </header>
}

fn site_name() -> Text {
  if workspace.is_example { return "Saltmarsh Aquarium" }
  origin = workspace.today.site.origin
  if origin.is_empty() { "Your site" } else { addresses.domain_of(origin) }
}

fn sizes() -> Text {
  site = workspace.today.site
  pages = site.pages.size.with_noun("page", "pages")
  links = site.links.size.with_noun("link", "links")
  "{pages}, {links} and {site.rules.size.with_noun("redirect", "redirects")}."
}

view Figure(count: Int, one: Str, many: Str) {
  <a class="figure" class.clear={count == 0} href={navigation.to_screen(:problems)}>
    <strong>{count.with_commas()}</strong> " {if count == 1 { one } else { many }}"
  </a>
}

// What would make every figure misleading if it went unnoticed.
pub view Warnings() {
  live noted_lines = Set.of(workspace.notes.map(note => (note.list, note.line))).size

  if workspace.today.home_page() is none {
    <p class="alert danger">
      "The home address doesn't lead to a listed page, so nothing can be reached."
    </p>
  }
  if not workspace.notes.is_empty() {
    <p class="alert warning">
      <span>
        "{@noted_lines.with_noun("line", "lines")} couldn't be taken as written. "
        <a href={navigation.to_screen(:lists)}>"See why"</a>
      </span>
    </p>
  }
}
