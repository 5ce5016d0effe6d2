// The field for the things in a box. It only tells the Listing what has happened.
import browser
import widgets/combobox { MultiSelect, Option }
import ../rules/listing { Listing }

// `on.escape` is sent for an Escape that would drop her typing. While `is_paused`, losing the focus
// doesn't enter what's typed.
pub view ThingsField(edit things: Listing, is_paused: Bool, on.escape) {
  // The field's text as she has just made it. MultiSelect tells only what's left once it has taken
  // out the things that are ended, and that doesn't say which of them a correction came to.
  var unsplit: Text? = none

  live chosen = @things.entries.map(entry => Option { value: entry.name, label: entry.name })

  // One key or paste is heard in this order: here, by `capture`, then by MultiSelect's `on.search`
  // if the field's text has changed, and last by its `on.change` if the list has.
  fn listen(wrapper: HTMLElement) {
    wrapper.on_input(event => @unsplit = event.target?.as<HTMLInputElement>()?.value, capture: true)
    wrapper.on_paste(event => @unsplit = text_after(event), capture: true)
    wrapper.on_keydown(event => take_escape(event), capture: true)
    wrapper.on_focusout(_ => @things.follow(:left_field))
  }

  // MultiSelect's own Escape would drop a correction, so it gets only one that loses nothing.
  fn take_escape(event: KeyboardEvent) {
    if event.key != "Escape" or event.is_composing { return }
    if not @things.has_unentered_text() {
      @things.follow(:escaped)
      return
    }

    event.stop_propagation()
    event.prevent_default()
    on.escape()
  }

  <div class="contents" on.mount={listen(element)}>
    <label for="contents">"Things inside"</label>
    <MultiSelect
      id="contents"
      allows_custom={not is_paused}
      options={[]}
      no_options=""
      chosen={@chosen}
      on.search={@things.follow(@things.change_to(value, @unsplit.take()))}
      on.change={@things.follow(:relisted(value.map(option => option.label)))}
    />
    <small class="muted">
      "Press Enter after each one, or paste one on each line. A comma also ends one."
    </small>
  </div>
}

// What a field would hold after this paste. MultiSelect takes one that ends a thing for itself, so
// there's no input event.
fn text_after(paste: ClipboardEvent) -> Text? {
  field = try paste.target?.as<HTMLInputElement>()
  pasted = try paste.clipboard_data?.get_data("text/plain")
  if pasted.is_empty() { return none }
  before = String.slice(field.value, 0, try field.selection_start)
  after = String.slice(field.value, try field.selection_end, field.value.utf16_size())
  "{before}{pasted}{after}"
}
