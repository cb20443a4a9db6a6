// The pages that the editor is thinking of retiring. This never changes their lists.
import json { Json }
import storage
import ./dependents { count_dependents }
import ./retirement { Impact, Plan }
import ./sections { Sections, in_use, keep_all, retire_all, with_forwards }
import ./survey { Survey }
import ./workspace

pub data SavedPlan { heirs: Plan = Map(), sections: Sections = Map() }
pub SavedPlan is Json

live saved_plan = storage.slot("plan", SavedPlan {})

// This keeps the pages that aren't listed just now, since they may be again.
pub live whole_plan: SavedPlan = @saved_plan.value

// Each retired page with its own forward, and then with its section's if it has none.
pub live chosen: Plan = still_listed(@whole_plan.heirs, workspace.today)
pub live retired_sections: Sections = in_use(@whole_plan.sections, @chosen)
pub live plan: Plan = with_forwards(@chosen, @retired_sections)

// The site as it would be afterward.
pub live planned = Survey(retirement.retire(workspace.today.site, @plan))
pub live impact = Impact(workspace.today, @planned)

// How many pages each page would strand by itself.
pub live strands: Map<Text, Int> = count_dependents(workspace.today)

fn still_listed(take heirs: Plan, today: Survey) -> Plan {
  heirs.retain((page, _) => today.site.pages.has(page))
  heirs
}

pub fn retire(page: Str, heir: Text? = none) {
  @saved_plan.change(it => it.heirs[page] = copy heir)
}

pub fn keep(page: Str) {
  @saved_plan.change(it => {
    it.heirs.retain((other, _) => other != page)
    it.sections = in_use(it.sections, it.heirs)
  })
}

pub fn retire_section(section: Str) {
  site = copy workspace.today.site
  @saved_plan.change(it => {
    it.heirs = retire_all(it.heirs, site, section)
    if not it.sections.has(section) { it.sections[section] = none }
  })
}

pub fn forward_section(section: Str, heir: Text?) {
  @saved_plan.change(it => it.sections[section] = copy heir)
}

pub fn keep_section(section: Str) {
  @saved_plan.change(it => {
    it.heirs = keep_all(it.heirs, section)
    it.sections = in_use(it.sections, it.heirs)
  })
}

pub fn toggle(page: Str) {
  if @plan.has(page) { keep(page) } else { retire(page) }
}

pub fn set_plan(whole: SavedPlan) { @saved_plan.set(whole) }

pub fn bring_back(earlier: SavedPlan) {
  @saved_plan.change(it => {
    it.heirs = retirement.combine(earlier.heirs, it.heirs)
    it.sections = retirement.combine(earlier.sections, it.sections)
  })
}
