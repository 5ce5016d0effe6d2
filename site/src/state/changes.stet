// Every way to change the plan. None of these asks, and those that need a yes are reached through
// questions.stet. One that returns a Bool returns false if it was refused.
import widgets/toasts
import ../rules/boxes { Box }
import ../rules/edits { Edit, EmptyingCrush, IdTaken }
import ../rules/jobs { JobEdit, JobRefusal }
import ../rules/moves { Move, NoSuchPlace }
import ../rules/plans { Plan, UpsetsMoves }
import ../rules/stacks { Crush }
import ../rules/wording
import ./chosen
import ./current
import ./history { Version }
import ./open_box

pub fn make(move: Move) { attempt(now => now.make(move)) }

pub fn keep_moves() { attempt(now => now.keep_moves()) }

pub fn put_back() { attempt(now => now.put_back()) }

pub fn apply(change: Edit) -> ignorable Bool { attempt(now => now.apply(change)) }

// The two are one step of Undo.
pub fn keep_moves_and_apply(change: Edit) -> Bool {
  attempt(now => {
    now.keep_moves()
    now.apply(change)
  })
}

pub fn load_back(job_id: Int) -> Bool { attempt(now => now.load_back(job_id)) }

pub fn edit_jobs(change: JobEdit) -> ignorable Bool { attempt(now => now.edit_jobs(change)) }

pub fn add_job(name: Str) -> Bool {
  id = current.plan.jobs.unused_id()
  was_added = edit_jobs(:add(name))
  if was_added { chosen.choose(id) }
  was_added
}

pub fn replace_plan(other: Plan) {
  open_box.close()
  if attempt(now => now = other) { chosen.choose(other.jobs.list[0].id) }
}

// Each change above comes through here. One that's refused changes nothing, and says why.
fn attempt(
  change: fn(
    edit Plan,
  ) fails Crush | EmptyingCrush | NoSuchPlace | IdTaken | UpsetsMoves | JobRefusal,
) -> ignorable Bool {
  refuse.stop()
  var changed = copy current.plan
  if not check_is_latest(changed) { return false }
  change(edit changed) catch problem {
    refuse(match problem {
      Crush(crush) => wording.refusal(crush)
      EmptyingCrush(refused) => wording.emptying_refusal(refused)
      NoSuchPlace(_) => "That's no longer in the unit."
      IdTaken(_) => "That box is in the unit already."
      UpsetsMoves(_) => "That doesn't fit the moves that you're trying."
      JobRefusal(reason) => wording.job_refusal(reason)
    })

    return false
  }

  if changed == current.plan { return true }
  history.record(version_now())
  current.save(changed)
  true
}

pub fn undo() {
  var earlier = version_now()
  if check_is_latest(earlier.plan) and history.step_back(edit earlier) { restore(earlier) }
}

pub fn redo() {
  var later = version_now()
  if check_is_latest(later.plan) and history.step_forward(edit later) { restore(later) }
}

fn version_now() -> Version { Version { plan: current.plan, job_id: chosen.job_id } }

// Choosing a job isn't a step of Undo, but a change to the list may have chosen another.
fn restore(version: Version) {
  if version.plan.jobs != current.plan.jobs { chosen.choose(version.job_id) }
  current.save(version.plan)
}

// A change is meant for the plan that she saw, so it's refused if another tab has saved since.
pub fn check_is_latest(seen: Plan) -> Bool {
  current.read_again()
  if current.plan != seen { refuse("Another tab has changed the unit.") }
  current.plan == seen
}

// Ids are used again, so another tab may even have given this box's to a new one.
pub fn check_is_unaltered(box: Box) -> Bool {
  is_there = current.unit.boxes().has(box)
  if not is_there { refuse("Another tab has altered or removed “{box.name}”.") }
  is_there
}

// Only the latest refusal shows.
action refuse(reason: Text) {
  restart if running

  _ = await toasts.show_with_button("{reason} Nothing has changed.", "OK", kind: :error)
}
