// Small pieces that several screens share.
import ../connections { Journey }
import ../link_groups { LinkGroup }
import ../navigation
import ../website { Landing }
import ../workspace

pub view PageLink(page: Str) {
  <a
    class="page-link"
    href={navigation.to_page(page)}
    on.click={
      if event.ctrl or event.meta or event.shift { return }
      event.prevent_default()
      navigation.walk_to(page)
    }
  >
    {workspace.today.site.title(page)}
  </a>
}

// A list that starts with its first few rows, since a menu's links can run to thousands.
pub view ShortList<T: Copy + Equal + Owned>(items: [T], row: view(T), first: Size = 8) {
  var limit = first
  live more = min(items.size - @limit, 100)

  <ul class="rows">
    for i, item in items[..min(@limit, items.size)] key i { <li>row(item)</li> }
  </ul>
  if @more > 0 {
    <button class="link" on.click={@limit += @more}>"Show {@more} more"</button>
  }
}

// The children describe a link. If several pages have it, they open to list those.
pub view LinkEntry(group: LinkGroup, children: view()) {
  if group.pages.size == 1 {
    children()
  } else {
    <details class="link-entry" key={group.to}>
      <summary><span>children()</span></summary>
      <ShortList items={group.pages}>
        view row(page) { <PageLink page={page}/> }
      </ShortList>
    </details>
  }
}

// The page that has a link, or how many do.
pub view LinkSource(group: LinkGroup) {
  if group.pages is [page] {
    <PageLink page={page}/>
  } else {
    "{group.pages.size.with_commas()} pages"
  }
}

// An address, and each one that it's forwarded to.
pub view Hops(journey: Journey) {
  <span class="hops">
    <code>{journey.start}</code>
    for i, hop in journey.shown_hops() key i { " → " <code>{hop}</code> }
    if journey.is_runaway() { " → and on, until the browser gives up" }
  </span>
}

pub view LandingBadge(landing: Landing) {
  match landing {
    :page(_) => {}
    :missing(_) => <span class="badge danger">"No such page"</span>
    :off_site(_) => <span class="badge">"Another site"</span>
    :looping => <span class="badge danger">"Loops"</span>
  }
}

pub view Count(of: Int) { " " <span class="count">{of.with_commas()}</span> }
