// Moves and refusals in words. A place is named by its neighbors, since the stacks' numbers change.
import ./moves { Move, without_box, without_stack }
import ./stacks { Crush, Stack }
import ./units { Bay, Unit }

pub fn refusal(crush: Crush) -> Text {
  "“{crush.heavy.name}” is heavy, so it can't be above “{crush.fragile.name}”, which is fragile."
}

pub fn stack_name(stack: Stack) -> Text { "the {stack.top().name} stack" }

// Where a move goes within its row, such as "on top of Napkins".
pub fn destination(unit: Unit, move: Move) -> Text {
  match move {
    :box(from, :into(to)) => {
      rest = without_box(unit, from)
      others = rest.stack(to.bay()).boxes
      if to.level == 0 { "on top of {others[0].name}" } else { "under {others[to.level - 1].name}" }
    }
    :box(from, :floor(to)) => "on the floor {floor_place(without_box(unit, from), to)}"
    :stack(from, to) => floor_place(without_stack(unit, from), to)
  }
}

fn floor_place(rest: Unit, bay: Bay) -> Text {
  if bay.depth == 0 { return "by the door" }
  "behind {stack_name(rest.rows[bay.row].stacks[bay.depth - 1])}"
}

pub fn instruction(unit: Unit, move: Move) -> Text {
  (subject, row) = match move {
    :box(from, to) => (unit.box(from).name, to.spot().row)
    :stack(from, to) => (stack_name(unit.stack(from)), to.row)
  }

  "Put {subject} {destination(unit, move)} ({unit.rows[row].name})."
}
