// The preview of retiring pages, on the map and in words.
import widgets/toasts
import ../dependents
import ../preview
import ../retirement { Plan }
import ../scene
import ../workspace
import ./depth_map { DepthMap, LineKey, MarkKey }
import ./finder { Finder }
import ./impact_report { ImpactReport }
import ./parts { PageLink }

action keep_every_page() {
  overlap if running

  (old_lists, old_plan) = (copy workspace.pasted, copy preview.whole_plan)
  preview.set_plan(Plan())
  if not await toasts.show_with_button("Every page is kept.", "Undo") { return }
  if workspace.is_fresh and workspace.pasted != old_lists {
    toasts.show("The lists have since been changed, so nothing was undone.")
  } else {
    preview.bring_back(old_plan)
  }
}

pub view Retire() {
  <div class="with-panel">
    <DepthMap
      scene={scene.retiring(workspace.today, preview.planned, preview.impact)}
      verb="Retire or keep"
      on.pick={preview.toggle(value)}
    >
      <strong>"Click a page to retire or keep it"</strong>
      <MarkKey label="Retired" mark={:retired}/>
      <MarkKey label="Stranded" mark={:stranded}/>
      <MarkKey label="Deeper than now" mark={:deeper}/>
      <LineKey label="Lost route" stroke={:lost}/>
      <LineKey label="New route" stroke={:detour}/>
    </DepthMap>
    <article class="panel" aria-label="Retirement preview">
      <header>
        <h2>"What if a page went?"</h2>
        <p class="muted">"This is only a preview. Your lists stay as they are."</p>
      </header>
      <Finder
        label="Find a page to retire"
        among={preview.planned.site.pages.keys()}
        on.pick={preview.retire(value)}
      />
      if preview.plan.is_empty() {
        <Suggestions/>
      } else {
        for page in preview.plan.keys() { <Retiree page={page}/> }
        <ImpactReport impact={preview.impact}/>
        <button on.click={keep_every_page()}>"Keep every page"</button>
      }
    </article>
  </div>
}

view Suggestions() {
  live gateways = dependents.most_relied_on(preview.strands, 5)

  if not @gateways.is_empty() {
    <section class="suggestions">
      <h3>"Or try one that others depend on"</h3>
      for page in @gateways {
        <button on.click={preview.retire(page)}>
          {workspace.today.site.title(page)} " "
          <span class="badge danger">"strands {preview.strands.get(page) else 0}"</span>
        </button>
      }
    </section>
  }
}

view Retiree(page: Text) {
  live title = workspace.today.site.title(page)

  <div class="retiree">
    <p>
      <span>"Retiring " <PageLink page={page}/></span>
      <button class="small" aria-label="Keep {@title}" on.click={preview.keep(page)}>"Keep"</button>
    </p>
    if preview.plan.get(page) is some(some(heir)) {
      <p>
        <span>"Forwarding it to " <PageLink page={heir}/></span>
        <button class="small" aria-label="Don't forward {@title}" on.click={preview.retire(page)}>
          "Don't forward"
        </button>
      </p>
    } else {
      <Finder
        label="Forward {@title} to"
        placeholder="Forward its address to… (optional)"
        among={preview.planned.site.pages.keys()}
        on.pick={preview.retire(page, heir: value)}
      />
    }
  </div>
}
