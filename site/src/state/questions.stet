// The changes that wait for a yes. Each asks its own question, so a view only has to call it. One
// that returns a Bool returns false if she declines, or if the change is refused.
//
// Another tab may change the plan while she's being asked, and a yes is only for what she saw.
import widgets/dialog
import ../rules/boxes { Box }
import ../rules/edits { Edit }
import ../rules/jobs { Job }
import ../rules/plans { Plan }
import ./changes { check_is_latest, check_is_unaltered }
import ./chosen
import ./current

pub action remove_box(box: Box) {
  skip if running

  detail = "What's listed in it goes too. Undo brings it back."
  if await ask("Remove {box.name}?", detail, "Remove") and check_is_unaltered(box) {
    await apply_or_ask(:remove_box(box.id))
  }
}

pub fn empty_box(box: Box, into: Box) -> Bool {
  detail =
    "The emptied box goes, and the other takes its things, stars and marks. Undo brings it back."
  if not await ask("Empty {box.name} into {into.name}?", detail, "Empty it") { return false }
  if not check_is_unaltered(box) or not check_is_unaltered(into) { return false }
  await apply_or_ask(:empty_box(box.id, into.id))
}

// A job's stars are all over the unit, so the yes is for the whole plan.
pub action remove_job(job: Job) {
  skip if running

  detail = "Its stars go too, but no box does. Undo brings it back."
  if await ask_about_plan("Remove {job.name}?", detail, "Remove") {
    changes.edit_jobs(:remove(job))
  }
}

// This returns whether she agreed, even if the change is then refused.
pub fn replace_plan(other: Plan, question: Str) -> Bool {
  detail = "It replaces the unit that's here. Undo brings that back, until you leave the page "
    + "or change it in another tab."
  is_agreed = await ask(question, detail, "Replace")
  if is_agreed { changes.replace_plan(other) }
  is_agreed
}

// An edit that upsets the moves that are being tried can be made only by taking them as done, which
// is up to her. Any other is made at once.
pub fn apply_or_ask(take change: Edit) -> ignorable Bool {
  if not current.plan.is_upset_by(change) { return changes.apply(change) }
  detail = "This change doesn't fit the moves that you're trying. To make it, the page has to "
    + "take them as done, and forget where the boxes stood before."
  await ask_to_keep(detail) and changes.keep_moves_and_apply(change)
}

pub fn load_back() -> Bool {
  loaded_for = chosen.job_id
  detail = "The sheet starts from the moves that you're trying, so the page has to take them as "
    + "done, and forget where the boxes stood before."
  if not current.plan.moves.is_empty() and not await ask_to_keep(detail) { return false }
  changes.load_back(loaded_for)
}

fn ask_to_keep(detail: Str) -> Bool { await ask_about_plan("Keep this layout?", detail, "Keep it") }

// This is false if anything in the plan has changed by the time that she says yes.
fn ask_about_plan(question: Str, detail: Str, accept: Str) -> Bool {
  asked_about = copy current.plan
  await ask(question, detail, accept) and check_is_latest(asked_about)
}

fn ask(question: Str, detail: Str, accept: Str) -> Bool {
  await dialog.confirm(question, detail: detail, accept: accept, is_destructive: true)
}
