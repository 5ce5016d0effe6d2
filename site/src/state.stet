// The plan that's on the page, kept in the browser, and every way to change it.
import storage
import extra/undo
import widgets/dialog
import widgets/toasts
import ./rules/boxes { Box }
import ./rules/edits { Edit, EmptyingCrush, IdTaken }
import ./rules/jobs { Job, JobEdit, JobRefusal }
import ./rules/moves { Move, NoSuchPlace }
import ./rules/plans { Plan, SavedPlan, UpsetsMoves }
import ./rules/sample
import ./rules/stacks { Crush }
import ./rules/wording

// A plan as it was, with the job that was chosen then.
pub data Version { plan: Plan, job: Int }

pub var history = undo.History<Version>.new(max_steps: 200)

// Undoing past another tab's change would erase its work.
live saved = storage.slot(
  "plan",
  sample.plan().saved(),
  from_text: read_if_sound,
  on.outside_change: @history.clear(),
)

pub live is_unreadable = @saved.is_unreadable
pub live plan = Plan.from_saved(@saved.value) else panic("an unsound plan was saved")
pub live unit = @plan.unit

// Each tab has its own choice of job, and a new tab starts with the latest.
var choice = (Storage.get(:session, "job") else Storage.get(:local, "job"))?.to_int()

// The job whose stars are shown, and its id.
pub live chosen = @plan.jobs.list.first_where(it => it.id == @choice) else @plan.jobs.list[0]
pub live job = @chosen.id

pub fn choose(id: Int) { @choice = id }

// The first job takes the place of one that has gone, and stays chosen if it's then moved.
task keep_choice {
  restart on @job, @choice

  @choice = @job
  save_choice(@job)
}

fn save_choice(id: Int) {
  claim before Storage.set(_, key, _) { key == "job" }

  _ = Storage.set(:session, "job", "{id}")
  _ = Storage.set(:local, "job", "{id}")
}

// The id of the box whose contents and buttons are showing.
pub var open_box: Int? = none

pub fn toggle_open(id: Int) {
  @open_box = if @open_box == id { none } else { id }
}

pub fn show_box(id: Int) {
  @open_box = id
  Window.scroll_into_view("box-{id}")
}

pub fn make(move: Move) { attempt(now => now.make(move)) }

// Returns false if the edit was refused.
pub fn apply(change: Edit) -> ignorable Bool { attempt(now => now.apply(change)) }

// The same for an edit that may upset the moves that are being tried. It can then be made only by
// taking them as done, which is up to her.
pub fn apply_or_ask(take change: Edit) -> ignorable Bool {
  if not @plan.is_upset_by(change) { return apply(change) }
  detail = "This change doesn't fit the moves that you're trying. To make it, the page has to "
    + "take them as done, and forget where the boxes stood before."
  if not await ask_to_keep(detail) { return false }
  attempt(now => {
    now.keep_moves()
    now.apply(change)
  })
}

// Returns false if she declines, or if it's refused.
pub fn load_back() -> Bool {
  loaded_for = @job
  detail = "The sheet starts from the moves that you're trying, so the page has to take them as "
    + "done, and forget where the boxes stood before."
  if not @plan.moves.is_empty() and not await ask_to_keep(detail) { return false }
  attempt(now => now.load_back(loaded_for))
}

// A yes is only for the plan that she was asked about.
fn ask_to_keep(detail: Str) -> Bool {
  asked_about = copy @plan
  is_agreed = await dialog.confirm(
    "Keep this layout?",
    detail: detail,
    accept: "Keep it",
    is_destructive: true,
  )
  is_agreed and check_is_latest(asked_about)
}

pub fn remove(box: Box) {
  if check_is_unaltered(box) { await apply_or_ask(:remove_box(box.id)) }
}

// Returns false if she declines to keep the layout, or if it's refused.
pub fn empty(box: Box, into: Box) -> Bool {
  if not check_is_unaltered(box) or not check_is_unaltered(into) { return false }
  await apply_or_ask(:empty_box(box.id, into.id))
}

// A yes is only for the box that she was asked about. Ids are used again, so another tab may even
// have given this one to a new box.
fn check_is_unaltered(box: Box) -> Bool {
  is_there = @unit.boxes().has(box)
  if not is_there { refuse("Another tab has altered or removed “{box.name}”.") }
  is_there
}

pub fn add_job(name: Str) -> Bool {
  id = @plan.jobs.unused_id()
  was_added = edit_jobs(:add(name))
  if was_added { choose(id) }
  was_added
}

pub fn edit_jobs(change: JobEdit) -> ignorable Bool { attempt(now => now.edit_jobs(change)) }

// Another tab may give the job more stars while she's being asked, and a yes isn't for those.
pub action remove_job(doomed: Job) {
  skip if running

  asked_about = copy @plan
  detail = "Its stars go too, but no box does. Undo brings it back."
  if await dialog.confirm(
    "Remove {doomed.name}?",
    detail: detail,
    accept: "Remove",
    is_destructive: true,
  ) and check_is_latest(asked_about) {
    edit_jobs(:remove(doomed))
  }
}

pub fn keep_moves() { attempt(now => now.keep_moves()) }

pub fn put_back() { attempt(now => now.put_back()) }

pub fn replace_plan(other: Plan) {
  @open_box = none
  if attempt(now => now = other) { choose(other.jobs.list[0].id) }
}

// Every change comes through here. One that's refused changes nothing, and says why.
fn attempt(
  change: fn(edit Plan) fails Crush | EmptyingCrush | NoSuchPlace | IdTaken | UpsetsMoves | JobRefusal,
) -> ignorable Bool {
  refuse.stop()
  var changed = copy @plan
  if not check_is_latest(changed) { return false }
  change(edit changed) catch problem {
    refuse(match problem {
      Crush(crush) => wording.refusal(crush)
      EmptyingCrush(refused) => wording.emptying_refusal(refused)
      NoSuchPlace(_) => "That's no longer in the unit."
      IdTaken(_) => "That box is in the unit already."
      UpsetsMoves(_) => "That doesn't fit the moves that you're trying."
      JobRefusal(reason) => wording.job_refusal(reason)
    })

    return false
  }

  if changed == @plan { return true }
  @history.record(version_now())
  save(changed)
  true
}

fn version_now() -> Version { Version { plan: @plan, job: @job } }

pub fn step_back() {
  var earlier = version_now()
  if check_is_latest(earlier.plan) and @history.undo(edit earlier) { restore(earlier) }
}

pub fn step_forward() {
  var later = version_now()
  if check_is_latest(later.plan) and @history.redo(edit later) { restore(later) }
}

// Choosing a job isn't a step of Undo, but a change to the list may have chosen another.
fn restore(version: Version) {
  if version.plan.jobs != @plan.jobs { choose(version.job) }
  save(version.plan)
}

// A change is meant for the plan that she saw, so it's refused if another tab has saved since. The
// browser may not have told this tab yet.
fn check_is_latest(seen: Plan) -> Bool {
  @saved.read_again()
  if @plan != seen { refuse("Another tab has changed the unit.") }
  @plan == seen
}

fn save(latest: Plan) { @saved.set(latest.saved()) }

// The slot keeps a copy of any text that this refuses, before it saves over it.
fn read_if_sound(text: Str) -> SavedPlan? { Plan.from_text(text)?.saved() }

// Each saved text that couldn't be read, the latest first. The slot numbers its copies, as
// "plan.unread", "plan.unread.2" and so on.
pub fn unreadable_saves() -> List<Text> {
  keys = Storage.keys(:local).filter(key => key.starts_with("plan.unread"))
  copies = keys
    .sorted_by(key => (key.size, key[..]))
    .filter_map(key => Storage.get(:local, key))
    .reversed()
  current = Storage.get(:local, "plan") else return copies
  if read_if_sound(current) is not none { return copies }
  [current].list() + copies.filter(text => text != current)
}

// Only the latest refusal shows.
action refuse(reason: Text) {
  restart if running

  _ = await toasts.show_with_button("{reason} Nothing has changed.", "OK", kind: :error)
}
