// The steps that can be undone for ten seconds, and the rule for when that's still safe.
import widgets/toasts
import ./example { example_lists }
import ./lists { ListName, Lists }
import ./navigation
import ./preview { SavedPlan }
import ./workspace

// All of the editor's work, just before a step.
data Snapshot { site_number: Int, lists: Lists, plan: SavedPlan }

fn snapshot() -> Snapshot {
  Snapshot { site_number: workspace.site_number, lists: workspace.pasted, plan: preview.saved }
}

type Step =
  | started_over(before: Snapshot)
  | replaced_list(list: ListName, old_text: Text, new_text: Text)
  | kept_every_page(before: Snapshot)

// Undo mustn't erase what has been entered in the lists since, or put one site's plan on another.
// This goes by what's saved, so it covers what other tabs have done too.
fn Step.is_safe_to_undo(self) -> Bool {
  match self {
    :started_over(_) => is_fresh(workspace.pasted)
    :replaced_list(list, _, new_text) => workspace.pasted.text_of(list) == new_text
    :kept_every_page(before) => is_same_site_as(before)
  }
}

// Whether the lists are as starting over leaves them, with nothing of the editor's in them.
fn is_fresh(lists: Lists) -> Bool { lists == Lists {} or lists == example_lists }

// A site lasts through any edit to its lists, but one that leaves them fresh. It ends at starting
// over too, whatever is entered next, and that's told by its number.
fn is_same_site_as(before: Snapshot) -> Bool {
  workspace.site_number == before.site_number
    and (workspace.pasted == before.lists or not is_fresh(workspace.pasted))
}

// Typing in this tab doesn't wait for an Undo of starting over to be refused, but takes it back.
pub fn type_in_list(list: ListName, text: Str) {
  start_over.stop()
  workspace.set_list(list, text)
  navigation.forget_place()
}

pub action start_over(lists: Lists, message: Text) {
  overlap if running

  step = Step.started_over(snapshot())
  workspace.begin_site(lists)
  preview.set_plan(SavedPlan {})
  navigation.forget_place()
  await offer_undo(step, message)
}

pub action replace_list(list: ListName, text: Text, message: Text) {
  overlap if running

  step = Step.replaced_list(list, workspace.pasted.text_of(list), text)
  workspace.set_list(list, text)
  navigation.forget_place()
  await offer_undo(step, message)
}

pub action keep_every_page() {
  overlap if running

  step = Step.kept_every_page(snapshot())
  preview.set_plan(SavedPlan {})
  await offer_undo(step, "Every page is kept.")
}

fn offer_undo(step: Step, message: Str) {
  if not await toasts.show_with_button(message, "Undo") { return }
  if step.is_safe_to_undo() {
    step.undo()
  } else {
    subject = if step is :replaced_list(..) { "That list has" } else { "The lists have" }
    toasts.show("{subject} since been changed, so nothing was undone.")
  }
}

fn Step.undo(self) {
  match self {
    :started_over(before) => {
      workspace.return_to_site(before.site_number, before.lists)
      preview.set_plan(before.plan)
    }
    :replaced_list(list, old_text, _) => workspace.set_list(list, old_text)
    :kept_every_page(before) => preview.bring_back(before.plan)
  }
}
