// The dialog that adds a box, or changes one.
import browser
import unicode
import widgets/combobox { MultiSelect, Option }
import widgets/dialog
import ../rules/boxes { Box, Kind }
import ../rules/listing { Entry, entries_of, names_in, relisted, with_correction }
import ../rules/moves { Landing }
import ../rules/revising { revised, things_for }
import ../rules/units { Bay }
import ../state

// These are ids, since another tab may rearrange the unit while the dialog is open.
pub type Subject = new_in_row(Int) | box(Int)

var subject: Subject? = none

pub fn open(what: Subject) { @subject = what }

fn close() { @subject = none }

// Ids are used again, so the dialog mustn't wait for a box or a row that has gone.
task close_if_gone {
  run while match @subject {
    some(:box(id)) => state.unit.find(id) is none
    some(:new_in_row(id)) => state.unit.find_row(id) is none
    none => false
  }

  close()
}

pub view BoxDialog() {
  what = @subject else return

  match what {
    :box(id) => if state.unit.find(id) is some(spot) {
      <BoxForm key={id} box={state.unit.box(spot)}/>
    }
    :new_in_row(id) => if state.unit.find_row(id) is some(row) {
      <BoxForm key={id} box={Box { id: state.unit.unused_box_id(), name: "" }} new_in={row}/>
    }
  }
}

view BoxForm(box: Box, new_in: Size? = none) {
  var opened = box
  var name = box.name
  var kind = box.kind
  var is_heavy = box.is_heavy
  var is_fragile = box.is_fragile
  var contents = entries_of(box)
  var depth = if new_in is some(row) { max(0, state.unit.rows[row].stacks.size - 1) } else { 0 }
  var typing = Typing {}
  var entered: List<Text> = []
  var is_asking = false

  live answers = (@name, @kind, @is_heavy, @is_fragile, @contents.map(entry => entry.name), @depth)
  var first_answers = @answers

  live title = if new_in is some(row) {
    "Add a box to {state.unit.rows[row].name}"
  } else {
    "Edit this box"
  }

  live clean_name: Text = unicode.trim(@name)

  // Another tab may have given this id to a different box, as by opening a backup.
  fn confirm_same_box() -> Bool {
    var agreed = @opened.name
    while box.name != agreed {
      agreed = box.name
      detail = "Another tab has renamed “{@opened.name}”, or put this box in its place."
      if not await dialog.confirm("Save to “{agreed}”?", detail: detail, accept: "Save to it") {
        return false
      }
    }

    true
  }

  fn save() {
    if not await confirm_same_box() { return }
    things = things_for(box, @opened, @contents)
    filled = Box {
      ..box,
      name: @clean_name,
      kind: @kind,
      is_heavy: @is_heavy,
      is_fragile: @is_fragile,
      things,
    }

    was_made = await state.apply_or_ask(
      if new_in is some(row) {
        :add_box(filled, landing(row, @depth))
      } else {
        :update_box(revised(box, @opened, filled, @entered))
      }
    )
    if was_made { close() }
  }

  // Undo can't bring back what's in the form.
  fn leave() {
    if @answers != @first_answers or @typing.is_unentered() { @is_asking = true } else { close() }
  }

  task ask_to_discard {
    run while @is_asking

    if await dialog.confirm(
      "Discard your changes?",
      accept: "Discard",
      decline: "Keep editing",
      is_destructive: true,
    ) {
      close()
    }

    @is_asking = false
  }

  // Chromium would send the question's Escape to the form as well, which would ask again.
  task keep_editing_at_escape {
    run while @is_asking

    await Window.wait_for_key("Escape")
    @is_asking = false
  }

  <dialog.AlertDialog aria-label={@title} on.close={leave()}>
    <form on.submit={await save()}>
      <h2>{@title}</h2>
      <label>"Name" <input autofocus maxlength="60" value={edit @name}/></label>
      <KindPicker kind={edit @kind}/>
      <ThingsField
        contents={edit @contents}
        typing={edit @typing}
        is_paused={@is_asking}
        on.enter={@entered += value}
        on.escape={leave()}
      />
      <div class="row">
        <label><input type="checkbox" checked={edit @is_heavy}/>"Heavy"</label>
        <label><input type="checkbox" checked={edit @is_fragile}/>"Fragile"</label>
      </div>
      if new_in is some(row) { <PlacePicker row={row} depth={edit @depth}/> }
      <footer>
        <button type="button" on.click={close()}>"Cancel"</button>
        <button class="primary" disabled={@clean_name.is_empty()}>"Save"</button>
      </footer>
    </form>
  </dialog.AlertDialog>
}

// What's in the field for things, and the thing that it's a correction of, if any.
data Typing { text: Text = "", corrects: Entry? = none }

fn Typing.is_unentered(self) -> Bool { @text != (@corrects?.name else "") }

// `on.enter` is given the names that she enters, even those that are listed already. `on.escape` is
// sent for an Escape that would drop her typing. While `is_paused`, losing the focus doesn't enter
// what's typed.
view ThingsField(
  edit contents: List<Entry>,
  edit typing: Typing,
  is_paused: Bool,
  on.enter: List<Text>,
  on.escape,
) {
  // The field's text as she has just made it, before MultiSelect takes any things out of it.
  var edited: Text? = none

  // With `capture`, these hear an event before MultiSelect, whose Escape would drop a correction.
  fn listen(wrapper: HTMLElement) {
    wrapper.on_input(event => @edited = event.target?.as<HTMLInputElement>()?.value, capture: true)
    wrapper.on_paste(event => @edited = text_after(event), capture: true)
    wrapper.on_keydown(event => take_escape(event), capture: true)
    wrapper.on_focusout(_ => end_empty_correction())
  }

  // A comma with nothing before it makes MultiSelect drop the thing that's being corrected. For us
  // the correction goes on, until she leaves the field empty.
  fn end_empty_correction() {
    is_dropped = @typing.corrects is some(was) and not @contents.has(was)
    if is_dropped and @typing.text.is_empty() { @typing = Typing {} }
  }

  fn take_escape(event: KeyboardEvent) {
    if event.key != "Escape" or event.is_composing { return }
    if not @typing.is_unentered() {
      @typing = Typing {}
      return
    }

    event.stop_propagation()
    event.prevent_default()
    on.escape()
  }

  // MultiSelect tells what's left in the field, so any things that came before that were entered.
  fn follow(left: Str) {
    was_edited = @edited is not none
    names = names_in(@edited.take() else @typing.text)
    entered = names.first_items(max(0, names.size - names_in(left).size))
    if not entered.is_empty() {
      if @typing.corrects is some(was) {
        @contents = with_correction(@contents, was, entered[0], entered[1..])
      }

      @typing = Typing { text: left }
      on.enter(entered.list())
    } else if was_edited {
      @typing.text = left
    } else {
      // MultiSelect has emptied the field, or put a thing there to be corrected.
      @typing = Typing { text: left, corrects: @contents.first_where(entry => entry.name == left) }
    }
  }

  <div class="contents" on.mount={listen(element)}>
    <label for="contents">"Things inside"</label>
    <MultiSelect
      id="contents"
      allows_custom={not is_paused}
      options={[]}
      no_options=""
      chosen={@contents.map(entry => Option { value: entry.name, label: entry.name })}
      on.search={follow(value)}
      on.change={@contents = relisted(@contents, value.map(option => option.label))}
    />
    <small class="muted">
      "Press Enter after each one, or paste one on each line. A comma also ends one."
    </small>
  </div>
}

// What a field would hold after this paste. MultiSelect takes one that ends a thing for itself, so
// there's no input event.
fn text_after(paste: ClipboardEvent) -> Text? {
  field = try paste.target?.as<HTMLInputElement>()
  pasted = try paste.clipboard_data?.get_data("text/plain")
  if pasted.is_empty() { return none }
  before = String.slice(field.value, 0, try field.selection_start)
  after = String.slice(field.value, try field.selection_end, field.value.utf16_size())
  "{before}{pasted}{after}"
}

view KindPicker(edit kind: Kind) {
  <div class="kinds" role="group" aria-label="Picture">
    for choice in Kind.all {
      <button
        type="button"
        class="plain"
        aria-label={choice.label}
        title={choice.label}
        aria-pressed={choice == @kind}
        on.click={@kind = choice}
      >
        {choice.emoji}
      </button>
    }
  </div>
}

view PlacePicker(row: Size, edit depth: Int) {
  stacks = state.unit.rows[row].stacks

  <label>
    "Where"
    <select value={edit @depth}>
      for index, stack in stacks key index {
        <option value={index}>"Stack {index + 1}, on top of {stack.top().name}"</option>
      }
      <option value={stacks.size}>"A new stack at the back"</option>
    </select>
  </label>
}

// On top of the stack at this depth, or else on the floor at the back.
fn landing(row: Size, depth: Int) -> Landing {
  bay = Bay { row, depth: min(depth, state.unit.rows[row].stacks.size) }
  if state.unit.has_stack(bay) { :into(bay.spot(0)) } else { :floor(bay) }
}
