// The site's faults, a card for each kind.
import icons { Icon }
import ../connections { Journey }
import ../link_groups { LinkGroup, group_links }
import ../workspace
import ./parts { Count, Hops, LandingBadge, LinkEntry, LinkSource, PageLink, ShortList }

pub view Problems() {
  <header class="intro">
    <div>
      <h2>"Problems"</h2><p>"What to mend before the redesign, on the site as it is today."</p>
    </div>
  </header>
  <div class="cards">
    <Card
      id="loops"
      title="Forwarding loops"
      about="These redirects go round forever, so a link to one never works."
      items={workspace.findings.loops.keys()}
    >
      view row(ring) { <Loop ring={ring}/> }
    </Card>
    <Card
      id="unreachable"
      title="Unreachable pages"
      about="No chain of working links leads to these from home."
      items={workspace.findings.unreachable}
      row={PageRow}
    />
    <Card
      id="dead-ends"
      title="Dead ends"
      about="No working link leads from these to another page of the site."
      items={workspace.findings.dead_ends}
      row={PageRow}
    />
    <Card
      id="broken-links"
      title="Broken links"
      about="These loop, or end at an address that isn't in the list of pages."
      items={group_links(workspace.findings.broken_links)}
      total={workspace.findings.broken_links.size}
      row={LinkRow}
    />
    <Card
      id="lost-redirects"
      title="Redirects to nothing"
      about="These end at an address that isn't in the list of pages."
      items={workspace.findings.lost_redirects}
    >
      view row(address) { <Hops journey={Journey(workspace.today.site, address)}/> }
    </Card>
    <Card
      id="forwarded-links"
      title="Links to old addresses"
      about="These get there, but would be quicker if they pointed straight at the end."
      items={group_links(workspace.findings.forwarded_links)}
      total={workspace.findings.forwarded_links.size}
      row={LinkRow}
    />
  </div>
}

view Card<T: Copy + Equal + Owned>(
  id: HtmlName,
  title: Str,
  about: Str,
  items: [T],
  row: view(T),
  total: Int? = none,
) {
  <section class="panel" id={id} class.clear={items.is_empty()}>
    <h3>
      <Icon name={if items.is_empty() { icons.circle_check } else { icons.triangle_alert }}/>
      {title}<Count of={total else items.size}/>
    </h3>
    <p class="muted">
      if items.is_empty() { "There are none." } else { {about} }
    </p>
    <ShortList items={items} row={row}/>
  </section>
}

view Loop(ring: Text) {
  live journey = Journey(workspace.today.site, ring)
  live shown = Set.of([ring] + @journey.shown_hops())
  live ways_in = (workspace.findings.loops.get(ring) else []).filter(from => not @shown.has(from))

  <Hops journey={@journey}/>
  if not @ways_in.is_empty() { <small>" It also catches {@ways_in.join(", ")}"</small> }
}

view PageRow(page: Text) {
  <PageLink page={page}/> " " <span class="hops"><code>{page}</code></span>
}

view LinkRow(group: LinkGroup) {
  live journey = Journey(workspace.today.site, group.to)

  <LinkEntry group={group}>
    if group.placement == :menu { "In a menu on " } else { "On " }
    <LinkSource group={group}/> " " <LandingBadge landing={@journey.landing}/> " "
    <Hops journey={@journey}/>
  </LinkEntry>
}
