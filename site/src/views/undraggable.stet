// A menu is inside the box or the stack that it's for, and a press in it mustn't start a drag.
pub view Undraggable(children: view()) {
  <div class="undraggable" role="presentation" on.pointerdown={event.stop_propagation()}>
    children()
  </div>
}
