// What Undo and Redo can bring back.
import extra/undo
import ../rules/plans { Plan }

// A plan as it was, with the job that was chosen then.
pub data Version { plan: Plan, job_id: Int }

var versions = undo.History<Version>.new(max_steps: 200)

pub live can_undo = @versions.can_undo()
pub live can_redo = @versions.can_redo()

pub fn record(take before: Version) { @versions.record(before) }

pub fn clear() { @versions.clear() }

// These two exchange the version that's shown for the one to show, or return false if there's none.
pub fn step_back(edit shown: Version) -> Bool { @versions.undo(edit shown) }

pub fn step_forward(edit shown: Version) -> Bool { @versions.redo(edit shown) }
