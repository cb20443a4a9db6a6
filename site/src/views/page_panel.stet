// The page that the editor is standing on: its depth, its route from home, and its links.
import icons { Icon }
import ../connections { Journey }
import ../navigation
import ../patterns { is_pattern }
import ../preview
import ../website { Link, Placement }
import ../workspace
import ./parts { Count, Hops, LandingBadge, PageLink, ShortList }

pub view PagePanel(address: Text) {
  live journey = Journey(workspace.today.site, address)

  // No page is at the made-up address that stands for a pattern, however well that works.
  live is_whole_pattern = is_pattern(address)
    and workspace.today.site.rules.has(address)
    and not workspace.findings.lost_redirects.has(address)

  <article class="panel" aria-label="Where you stand">
    match @journey.landing {
      :page(page) => <PageDetails page={page} arrival={@journey}/>
      :missing(_) if @is_whole_pattern => <NoPage journey={@journey} title="This is a pattern"/>
      :missing(_) => <NoPage journey={@journey} title="There's no page here"/>
      :off_site(_) => <NoPage journey={@journey} title="This leads to another site"/>
      :looping => <NoPage journey={@journey} title="This address forwards forever"/>
    }
  </article>
}

view NoPage(journey: Journey, title: Str) {
  <header><h2 id="here" tabindex="-1">{title}</h2><Hops journey={journey}/></header>
  if workspace.today.home_page() is some(home) {
    <p>"Start again from " <PageLink page={home}/> "."</p>
  }
}

view PageDetails(page: Text, arrival: Journey) {
  live incoming = connections.incoming(workspace.today.site, page)
  live outgoing = connections.outgoing(workspace.today.site, page)

  <header>
    <h2 id="here" tabindex="-1">{workspace.today.site.title(page)}</h2>
    <Hops journey={arrival}/>
  </header>
  <Depth page={page}/>
  if workspace.today.dead_ends.has(page) {
    <p class="alert warning">"This is a dead end. No working link leads on to another page."</p>
  }
  <WhatIf page={page}/>
  <div class="directions">
    <Links id="incoming" title="Links in" links={@incoming}>
      view row(link) { <IncomingLink link={link}/> }
    </Links>
    <Links id="outgoing" title="Links out" links={@outgoing}>
      view row(link) { <OutgoingLink link={link}/> }
    </Links>
  </div>
}

view Depth(page: Text) {
  if workspace.today.clicks(page) is some(clicks) {
    <div class="depth verdict">
      <p>
        <strong>"{clicks}"</strong> if clicks == 1 {
          " click from home"
        } else {
          " clicks from home"
        }
      </p>
      <ol class="route" aria-label="Shortest route">
        for step in workspace.today.routes[page] { <li><PageLink page={step}/></li> }
      </ol>
    </div>
  } else {
    <div class="depth verdict bad">
      <p><strong>"Unreachable"</strong></p>
      <small>"No chain of working links leads here from home."</small>
    </div>
  }
}

view WhatIf(page: Text) {
  live stranded = preview.strands.get(page) else 0

  fn open_preview() {
    if not preview.plan.has(page) { preview.retire(page) }
    navigation.show(:retire)
  }

  <div class="what-if">
    <p>"Retiring just this page would strand {@stranded.with_noun("page", "pages")}."</p>
    <button class="primary" on.click={open_preview()}>
      if preview.plan.is_empty() or preview.plan.has(page) {
        "Preview"
      } else {
        "Add to the preview"
      }
    </button>
  </div>
}

view Links(id: HtmlName, title: Str, links: [Link], row: view(Link)) {
  <section id={id}>
    <h3>{title}<Count of={links.size}/></h3>
    for placement in [Placement.text, Placement.menu] {
      group = links.filter(link => link.placement == placement)
      <div class="links in-{placement.name}">
        <h4>
          match placement {
            :text => { <Icon name={icons.pilcrow}/> "In the text" }
            :menu => { <Icon name={icons.menu}/> "In menus" }
          }
          <Count of={group.size}/>
        </h4>
        <ShortList items={group} first={6} row={row}/>
      </div>
    }
  </section>
}

view IncomingLink(link: Link) {
  live journey = Journey(workspace.today.site, link.to)

  <PageLink page={link.from}/>
  if not workspace.today.routes.has(link.from) {
    " " <span class="badge warning">"Unreachable"</span>
  }
  if not @journey.hops.is_empty() { " " <Hops journey={@journey}/> }
}

view OutgoingLink(link: Link) {
  live journey = Journey(workspace.today.site, link.to)

  if @journey.landing is :page(page) {
    <PageLink page={page}/>
    if not @journey.hops.is_empty() { " " <Hops journey={@journey}/> }
  } else {
    <LandingBadge landing={@journey.landing}/> " " <Hops journey={@journey}/>
  }
}
