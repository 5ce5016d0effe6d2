// The unit that's on the page, and what follows from it.
import widgets/toasts
import ./rules/edits { Edit, edited }
import ./rules/moves { Move, NoSuchPlace, moved }
import ./rules/sample
import ./rules/stacks { Crush }
import ./rules/units { Unit }
import ./rules/wording

pub var unit = sample.unit()

// The id of the box whose contents and buttons are showing.
pub var open_box: Int? = none

pub fn toggle_open(id: Int) {
  @open_box = if @open_box == id { none } else { id }
}

pub fn show_box(id: Int) {
  @open_box = id
  Window.scroll_into_view("box-{id}")
}

pub fn make(move: Move) { attempt(now => moved(now, move)) }

pub fn apply(change: Edit) { attempt(now => edited(now, change)) }

// Every change comes through here. One that's refused changes nothing, and says why.
fn attempt(change: fn(Unit) -> Unit fails Crush | NoSuchPlace) {
  refuse.stop()
  @unit = change(@unit) catch problem {
    refuse(match problem {
      Crush(crush) => wording.refusal(crush)
      NoSuchPlace(_) => "That's no longer in the unit."
    })

    return
  }
}

// Only the latest refusal shows.
action refuse(reason: Text) {
  restart if running

  _ = await toasts.show_with_button("{reason} Nothing has changed.", "OK", kind: :error)
}
