// The preview of retiring pages, on the map and in words.
import ../dependents
import ../patterns { is_pattern, matches }
import ../preview
import ../scene
import ../undoable
import ../workspace
import ./depth_map { DepthMap, LineKey, MarkKey }
import ./finder { Finder }
import ./impact_report { ImpactReport }
import ./parts { PageLink, ShortList }

live kept_pages = preview.afterward.site.pages.keys()

pub view Retire() {
  live sections = preview.retired_sections.keys()
  live lone_pages =
    preview.plan.keys().filter(page => not @sections.any(section => matches(section, page)))

  <div class="with-panel">
    <DepthMap
      scene={scene.retiring(workspace.today, preview.afterward, preview.impact)}
      verb="Retire or keep"
      on.pick={preview.toggle(value)}
    >
      <strong>"Click a page to retire or keep it"</strong>
      <MarkKey label="Retired" mark={:retired}/>
      <MarkKey label="Stranded" mark={:stranded}/>
      <MarkKey label="Deeper than now" mark={:deeper}/>
      <LineKey label="Lost route" stroke={:lost}/>
      <LineKey label="New route" stroke={:detour}/>
    </DepthMap>
    <article class="panel" aria-label="Retirement preview">
      <header>
        <h2>"What if a page went?"</h2>
        <p class="muted">"This is only a preview. Your lists stay as they are."</p>
      </header>
      <Finder
        label="Find a page to retire"
        placeholder="Find a page to retire, or a section such as /news/*"
        among={@kept_pages}
        offers_sections={true}
        on.pick={
          if is_pattern(value) { preview.retire_section(value) } else { preview.retire(value) }
        }
      />
      if preview.plan.is_empty() {
        <Suggestions/>
      } else {
        for section in @sections { <Section section={section}/> }
        for page in @lone_pages { <Retiree page={page}/> }
        <ImpactReport impact={preview.impact}/>
        <button on.click={undoable.keep_every_page()}>"Keep every page"</button>
      }
    </article>
  </div>
}

view Suggestions() {
  live gateways = dependents.most_relied_on(preview.strands, 5)

  if not @gateways.is_empty() {
    <section class="suggestions">
      <h3>"Or try one that others depend on"</h3>
      for page in @gateways {
        <button on.click={preview.retire(page)}>
          {workspace.today.site.title(page)} " "
          <span class="badge danger">"strands {preview.strands.get(page) else 0}"</span>
        </button>
      }
    </section>
  }
}

view Retiree(page: Text) {
  live title = workspace.today.site.title(page)

  <div class="retiree">
    <p>
      <span>"Retiring " <PageLink page={page}/></span>
      <button class="small" aria-label="Keep {@title}" on.click={preview.keep(page)}>"Keep"</button>
    </p>
    if not is_pattern(page) {
      <Forward
        name={@title}
        heir={preview.own_forwards.get(page) else none}
        among={@kept_pages}
        on.choose={preview.retire(page, heir: value)}
      />
    }
  </div>
}

view Section(section: Text) {
  live pages = preview.plan.keys().filter(page => matches(section, page))
  live kept = @kept_pages.count(page => matches(section, page))

  <div class="retiree section">
    <p>
      <span>"Retiring " <code>{section}</code></span>
      <button
        class="small"
        aria-label="Keep all of {section}"
        on.click={preview.keep_section(section)}
      >
        "Keep all"
      </button>
    </p>
    <Forward
      name={section}
      heir={preview.retired_sections.get(section) else none}
      among={@kept_pages.filter(page => not matches(section, page))}
      on.choose={preview.forward_section(section, value)}
    />
    <details class="link-entry">
      <summary>
        if @kept > 0 { "{@pages.size.with_commas()} of " }
        {(@pages.size + @kept).with_noun("page", "pages")}
      </summary>
      <ShortList items={@pages}>
        view row(page) { <Retiree page={page} key={page}/> }
      </ShortList>
    </details>
  </div>
}

view Forward(name: Str, heir: Text?, among: [Text], on.choose: Text?) {
  if heir is some(page) {
    <p>
      <span>"Forwarding it to " <PageLink page={page}/></span>
      <button class="small" aria-label="Don't forward {name}" on.click={on.choose(none)}>
        "Don't forward"
      </button>
    </p>
  } else {
    <Finder
      label="Forward {name} to"
      placeholder="Forward its {if is_pattern(name) { "pages" } else { "address" }} to… (optional)"
      among={among}
      on.pick={on.choose(value)}
    />
  }
}
