// The pages that the editor is thinking of retiring. This never changes their lists.
import json { Json }
import storage
import ./dependents { count_dependents }
import ./retirement { Impact, Plan }
import ./sections { Sections, in_use, keep_all, retire_all, with_forwards }
import ./survey { Survey }
import ./workspace

pub data SavedPlan { heirs: Plan = Map(), sections: Sections = Map() }
pub SavedPlan is Json

live slot = storage.slot("plan", SavedPlan {})

// This keeps the pages that aren't listed just now, since they may be again.
pub live saved: SavedPlan = @slot.value

// Each listed page that's retired, with just the forward that was chosen for it.
pub live own_forwards: Plan = still_listed(@saved.heirs, workspace.today)
pub live retired_sections: Sections = in_use(@saved.sections, @own_forwards)

// The same pages, each with its section's forward if it has none. The screens show this one.
pub live plan: Plan = with_forwards(@own_forwards, @retired_sections)

// The site as it would be afterward.
pub live afterward = Survey(retirement.retire(workspace.today.site, @plan))
pub live impact = Impact(workspace.today, @afterward)

// How many pages each page would strand by itself.
pub live strands: Map<Text, Int> = count_dependents(workspace.today)

fn still_listed(take heirs: Plan, today: Survey) -> Plan {
  heirs.retain((page, _) => today.site.pages.has(page))
  heirs
}

pub fn retire(page: Str, heir: Text? = none) { @slot.change(it => it.heirs[page] = copy heir) }

pub fn keep(page: Str) {
  @slot.change(it => {
    it.heirs.retain((other, _) => other != page)
    it.sections = in_use(it.sections, it.heirs)
  })
}

pub fn retire_section(section: Str) {
  site = copy workspace.today.site
  @slot.change(it => {
    it.heirs = retire_all(it.heirs, site, section)
    if not it.sections.has(section) { it.sections[section] = none }
  })
}

pub fn forward_section(section: Str, heir: Text?) {
  @slot.change(it => it.sections[section] = copy heir)
}

pub fn keep_section(section: Str) {
  @slot.change(it => {
    it.heirs = keep_all(it.heirs, section)
    it.sections = in_use(it.sections, it.heirs)
  })
}

pub fn toggle(page: Str) {
  if @plan.has(page) { keep(page) } else { retire(page) }
}

pub fn set_plan(next: SavedPlan) { @slot.set(next) }

pub fn bring_back(earlier: SavedPlan) {
  @slot.change(it => {
    it.heirs = retirement.combine(earlier.heirs, it.heirs)
    it.sections = retirement.combine(earlier.sections, it.sections)
  })
}
