// Adding, renaming and removing rows.
import icons { Icon }
import unicode
import widgets/menus
import ../rules/units { Row }
import ../state/changes
import ../state/questions

pub view AddRow() {
  <button class="ghost add-row" on.click={changes.apply(:add_row)}>
    <Icon name={icons.plus}/>"Add a row"
  </button>
}

pub view RowEditor(row: Row) {
  <menus.Popover
    class="small ghost icon"
    aria-label="Edit {row.name}"
    data-tip="Rename or remove"
    popup_label="Edit this row"
  >
    view label() { <Icon name={icons.pencil}/> }
    <RowForm key={row.id} row={row}/>
  </menus.Popover>
}

action remove(id: Int) {
  skip if running

  await questions.apply_or_ask(:remove_empty_row(id))
}

view RowForm(row: Row) {
  var name = row.name

  live clean_name: Text = unicode.trim(@name)

  fn rename() {
    changes.apply(:rename_row(row.id, @clean_name))
    menus.close_popover()
  }

  <form on.submit={rename()}>
    <label>"Row name" <input autofocus maxlength="40" value={edit @name}/></label>
    if not row.stacks.is_empty() {
      <small class="muted">"To remove this row, empty it first."</small>
    }
    <footer>
      <button type="button" disabled={not row.stacks.is_empty()} on.click={remove(row.id)}>
        "Remove row"
      </button>
      <button class="primary" disabled={@clean_name.is_empty()}>"Rename"</button>
    </footer>
  </form>
}
