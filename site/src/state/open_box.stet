// The box whose contents and buttons are showing.

pub var id: Int? = none

pub fn toggle(box_id: Int) {
  @id = if @id == box_id { none } else { box_id }
}

pub fn show(box_id: Int) {
  @id = box_id
  Window.scroll_into_view("box-{box_id}")
}

pub fn close() { @id = none }
