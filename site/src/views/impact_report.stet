// What retiring the chosen pages would cost.
import ../connections { Journey }
import ../link_groups { group_links }
import ../preview
import ../retirement { Impact }
import ./parts { Count, Hops, LinkEntry, LinkSource, PageLink, ShortList }

pub view ImpactReport(impact: Impact) {
  live stranded = impact.stranded.size

  <div id="stranded" class="verdict" class.bad={@stranded > 0}>
    <p role="status">
      <strong>{@stranded.with_commas()}</strong>
      if @stranded == 1 { " page" } else { " pages" }
      " would be stranded"
    </p>
    <ShortList items={impact.stranded}>
      view row(page) { <PageLink page={page}/> }
    </ShortList>
  </div>
  <Effect id="deeper" title="Pages that would lie deeper" items={impact.deeper}>
    view row(setback) {
      <PageLink page={setback.page}/> " from {setback.before} to {setback.after} clicks"
    }
  </Effect>
  <Effect id="dead-ends" title="New dead ends" items={impact.dead_ends}>
    view row(page) { <PageLink page={page}/> }
  </Effect>
  <Effect
    id="broken-links"
    title="Links that would break"
    items={group_links(impact.broken_links)}
    total={impact.broken_links.size}
  >
    view row(group) {
      <LinkEntry group={group}>
        if group.placement == :menu { "In a menu on " }
        <LinkSource group={group}/> <span class="muted">" to {group.to}"</span>
      </LinkEntry>
    }
  </Effect>
  <Effect id="broken-redirects" title="Redirects that would break" items={impact.broken_redirects}>
    view row(address) { <Hops journey={Journey(preview.afterward.site, address)}/> }
  </Effect>
}

view Effect<T: Copy + Equal + Owned>(
  id: HtmlName,
  title: Str,
  items: [T],
  row: view(T),
  total: Int? = none,
) {
  if not items.is_empty() {
    <section id={id}>
      <h3>{title}<Count of={total else items.size}/></h3>
      <ShortList items={items} first={4} row={row}/>
    </section>
  }
}
