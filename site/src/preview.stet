// The pages that the editor is thinking of retiring. This never changes their lists.
import json { Json }
import storage
import ./dependents { count_dependents }
import ./retirement { Impact, Plan }
import ./survey { Survey }
import ./workspace

data SavedPlan { heirs: Plan = Map() }
SavedPlan is Json

live saved_plan = storage.slot("plan", SavedPlan {})

// This keeps the pages that aren't listed just now, since they may be again.
pub live whole_plan: Plan = @saved_plan.value.heirs
pub live plan: Plan = still_listed(@whole_plan, workspace.today)

// The site as it would be afterward.
pub live planned = Survey(retirement.retire(workspace.today.site, @plan))
pub live impact = Impact(workspace.today, @planned)

// How many pages each page would strand by itself.
pub live strands: Map<Text, Int> = count_dependents(workspace.today)

fn still_listed(take heirs: Plan, today: Survey) -> Plan {
  heirs.retain((page, _) => today.site.pages.has(page))
  heirs
}

pub fn retire(page: Str, heir: Text? = none) {
  @saved_plan.change(it => it.heirs[page] = copy heir)
}

pub fn keep(page: Str) {
  @saved_plan.change(it => it.heirs.retain((other, _) => other != page))
}

pub fn toggle(page: Str) {
  if @plan.has(page) { keep(page) } else { retire(page) }
}

pub fn set_plan(heirs: Plan) { @saved_plan.set(SavedPlan { heirs }) }

pub fn bring_back(earlier: Plan) {
  @saved_plan.change(it => it.heirs = retirement.combine(earlier, it.heirs))
}
