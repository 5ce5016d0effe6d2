// The plan that's on the page, which is kept in the browser. Only changes.stet saves one.
import storage
import ../rules/plans { Plan, SavedPlan }
import ../rules/sample
import ./history

// Undoing past another tab's change would erase its work.
live saved = storage.slot(
  "plan",
  sample.plan().saved(),
  from_text: read_if_sound,
  on.outside_change: history.clear(),
)

pub live is_unreadable = @saved.is_unreadable
pub live plan = Plan.from_saved(@saved.value) else panic("an unsound plan was saved")
pub live unit = @plan.unit

// Another tab may have saved a plan that the browser hasn't yet told this one of.
pub fn read_again() { @saved.read_again() }

pub fn save(latest: Plan) { @saved.set(latest.saved()) }

// The slot keeps a copy of any text that this refuses, before it saves over it.
fn read_if_sound(text: Str) -> SavedPlan? { Plan.from_text(text)?.saved() }
