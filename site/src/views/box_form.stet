// The dialog that adds a box, or changes one.
import unicode
import widgets/dialog
import ../rules/boxes { Box, Kind }
import ../rules/listing { Listing }
import ../rules/moves { Landing }
import ../rules/revising { revised, things_for }
import ../rules/units { Bay }
import ../state/current
import ../state/questions
import ./things_field { ThingsField }

// These are ids, since another tab may rearrange the unit while the dialog is open.
pub type Subject = new_in_row(Int) | box(Int)

var subject: Subject? = none

pub fn open(what: Subject) { @subject = what }

fn close() { @subject = none }

// Ids are used again, so the dialog mustn't wait for a box or a row that has gone.
task close_if_gone {
  run while match @subject {
    some(:box(id)) => current.unit.find(id) is none
    some(:new_in_row(id)) => current.unit.find_row(id) is none
    none => false
  }

  close()
}

pub view BoxDialog() {
  what = @subject else return

  match what {
    :box(id) => if current.unit.find(id) is some(spot) {
      <BoxForm key={id} box={current.unit.box(spot)}/>
    }
    :new_in_row(id) => if current.unit.find_row(id) is some(row) {
      <BoxForm key={id} box={Box { id: current.unit.unused_box_id(), name: "" }} new_in={row}/>
    }
  }
}

view BoxForm(box: Box, new_in: Size? = none) {
  var opened = box
  var name = box.name
  var kind = box.kind
  var is_heavy = box.is_heavy
  var is_fragile = box.is_fragile
  var things = Listing(box)
  var depth = if new_in is some(row) { max(0, current.unit.rows[row].stacks.size - 1) } else { 0 }
  var is_asking = false

  live answers = (@name, @kind, @is_heavy, @is_fragile, @things.names(), @depth)
  var first_answers = @answers

  live title = if new_in is some(row) {
    "Add a box to {current.unit.rows[row].name}"
  } else {
    "Edit this box"
  }

  live clean_name: Text = unicode.trim(@name)

  // Another tab may have given this id to a different box, as by opening a backup.
  fn confirm_same_box() -> Bool {
    var agreed = @opened.name
    while box.name != agreed {
      agreed = box.name
      detail = "Another tab has renamed “{@opened.name}”, or put this box in its place."
      if not await dialog.confirm("Save to “{agreed}”?", detail: detail, accept: "Save to it") {
        return false
      }
    }

    true
  }

  fn save() {
    if not await confirm_same_box() { return }
    filled = Box {
      ..box,
      name: @clean_name,
      kind: @kind,
      is_heavy: @is_heavy,
      is_fragile: @is_fragile,
      things: things_for(box, @opened, @things.entries),
    }

    was_made = await questions.apply_or_ask(
      if new_in is some(row) {
        :add_box(filled, landing(row, @depth))
      } else {
        :update_box(revised(box, @opened, filled, @things.entered))
      }
    )
    if was_made { close() }
  }

  // Undo can't bring back what's in the form.
  fn leave() {
    if @answers != @first_answers or @things.has_unentered_text() {
      @is_asking = true
    } else {
      close()
    }
  }

  task ask_to_discard {
    run while @is_asking

    if await dialog.confirm(
      "Discard your changes?",
      accept: "Discard",
      decline: "Keep editing",
      is_destructive: true,
    ) {
      close()
    }

    @is_asking = false
  }

  // Chromium would send the question's Escape to the form as well, which would ask again.
  task keep_editing_at_escape {
    run while @is_asking

    await Window.wait_for_key("Escape")
    @is_asking = false
  }

  <dialog.AlertDialog aria-label={@title} on.close={leave()}>
    <form on.submit={await save()}>
      <h2>{@title}</h2>
      <label>"Name" <input autofocus maxlength="60" value={edit @name}/></label>
      <KindPicker kind={edit @kind}/>
      <ThingsField things={edit @things} is_paused={@is_asking} on.escape={leave()}/>
      <div class="row">
        <label><input type="checkbox" checked={edit @is_heavy}/>"Heavy"</label>
        <label><input type="checkbox" checked={edit @is_fragile}/>"Fragile"</label>
      </div>
      if new_in is some(row) { <PlacePicker row={row} depth={edit @depth}/> }
      <footer>
        <button type="button" on.click={close()}>"Cancel"</button>
        <button class="primary" disabled={@clean_name.is_empty()}>"Save"</button>
      </footer>
    </form>
  </dialog.AlertDialog>
}

view KindPicker(edit kind: Kind) {
  <div class="kinds" role="group" aria-label="Picture">
    for choice in Kind.all {
      <button
        type="button"
        class="plain"
        aria-label={choice.label}
        title={choice.label}
        aria-pressed={choice == @kind}
        on.click={@kind = choice}
      >
        {choice.emoji}
      </button>
    }
  </div>
}

view PlacePicker(row: Size, edit depth: Int) {
  stacks = current.unit.rows[row].stacks

  <label>
    "Where"
    <select value={edit @depth}>
      for index, stack in stacks key index {
        <option value={index}>"Stack {index + 1}, on top of {stack.top().name}"</option>
      }
      <option value={stacks.size}>"A new stack at the back"</option>
    </select>
  </label>
}

// On top of the stack at this depth, or else on the floor at the back.
fn landing(row: Size, depth: Int) -> Landing {
  bay = Bay { row, depth: min(depth, current.unit.rows[row].stacks.size) }
  if current.unit.has_stack(bay) { :into(bay.spot(0)) } else { :floor(bay) }
}
