// Moves and refusals in words. A place is named by its neighbors, since the stacks' numbers change.
// Only a box that shares its name is given numbers, which are those from just before the move.
import ./boxes { Box }
import ./edits { EmptyingCrush }
import ./jobs { JobRefusal }
import ./loading { Placing }
import ./moves { Move, without_box, without_stack }
import ./names { name_key }
import ./plans { Plan }
import ./stacks { Crush, Stack }
import ./units { Bay, Spot, Unit }

pub fn refusal(crush: Crush) -> Text {
  "“{crush.heavy.name}” is heavy, so it can't be above “{crush.fragile.name}”, which is fragile."
}

// The box that would be filled hasn't got the mark yet, so this says what it would be.
pub fn emptying_refusal(refused: EmptyingCrush) -> Text {
  EmptyingCrush { emptied, into, crush } = refused
  (heavy, fragile) = ("“{crush.heavy.name}”", "“{crush.fragile.name}”")
  "With “{emptied.name}” in it, "
    + if crush.heavy.id == into {
      "{heavy} would be heavy, so it can't be above {fragile}, which is fragile."
    } else {
      "{fragile} would be fragile, so it can't be under {heavy}, which is heavy."
    }
}

pub fn job_refusal(reason: JobRefusal) -> Text {
  match reason {
    :blank_name => "A job needs a name."
    :name_taken(other) => "There's already a job called “{other.name}”."
    :only_job => "The only job can't be removed."
    :no_such_job => "Another tab has renamed or removed that job."
  }
}

pub fn stack_name(stack: Stack) -> Text { "the {stack.top().name} stack" }

// Where each move goes within its row, such as "on top of Napkins".
pub fn destinations(unit: Unit, offered: [Move]) -> List<Text> {
  scene = Scene { unit, shared: shared_names(unit) }
  offered.map(move => scene.goal(move).without_row())
}

// What to call each of these boxes in a list of its row's.
pub fn box_names(unit: Unit, listed: [Box]) -> List<Text> {
  scene = Scene { unit, shared: shared_names(unit) }
  listed.map(box => scene.box_phrase(box).without_row())
}

pub fn instruction(unit: Unit, move: Move) -> Text {
  Scene { unit, shared: shared_names(unit) }.instruction(move)
}

// One for each of the plan's moves. No move changes which names are shared.
pub fn instructions(plan: Plan) -> List<Text> {
  shared = shared_names(plan.unit)
  plan.steps().map(step => Scene { unit: step.before, shared }.instruction(step.move))
}

// What to call each box on the sheet for loading back.
pub fn placed_names(unit: Unit, placings: [Placing]) -> List<Text> {
  shared = shared_names(unit)
  placings.map(it => {
    name = it.box.name
    if shared.has(name_key(name)) { "{name} (from {spot_name(it.from)})" } else { name }
  })
}

pub fn spot_name(spot: Spot) -> Text { "stack {spot.depth + 1}, box {spot.level + 1}" }

// `place` is where to look within a row, if the words alone could mean more than one box.
data Phrase { words: Text, place: Text? = none }

fn Phrase.after(self, lead: Str) -> Phrase { Phrase { ..self, words: "{lead} {@words}" } }

fn Phrase.without_row(self) -> Text {
  if @place is some(place) { "{@words} ({place})" } else { @words }
}

fn Phrase.with_row(self, row: Str) -> Text {
  if @place is some(place) { "{@words} ({row}, {place})" } else { "{@words} ({row})" }
}

// The unit just before a move, and the names that its boxes share.
data Scene { unit: read Unit, shared: read Set<Text> }

fn Scene.instruction(self, move: Move) -> Text {
  (subject, from_row, to_row) = match move {
    :box(from, to) => (@box_phrase(@unit.box(from)), from.row, to.spot().row)
    :stack(from, to) => (@stack_phrase(@unit.stack(from)), from.row, to.row)
  }

  what = if subject.place is none {
    subject.words
  } else {
    subject.with_row(@unit.rows[from_row].name)
  }

  "Put {what} {@goal(move).with_row(@unit.rows[to_row].name)}."
}

fn Scene.goal(self, move: Move) -> Phrase {
  match move {
    :box(from, :into(to)) => {
      rest = without_box(@unit, from)
      others = rest.stack(to.bay()).boxes
      if to.level == 0 { return @box_phrase(others[0]).after("on top of") }
      @box_phrase(others[to.level - 1]).after("under")
    }
    :box(from, :floor(to)) => @floor_phrase(without_box(@unit, from), to).after("on the floor")
    :stack(from, to) => @floor_phrase(without_stack(@unit, from), to)
  }
}

// The bay is counted in `rest`, which is the unit without what's being moved.
fn Scene.floor_phrase(self, rest: Unit, bay: Bay) -> Phrase {
  if bay.depth == 0 { return Phrase { words: "by the door" } }
  @stack_phrase(rest.rows[bay.row].stacks[bay.depth - 1]).after("behind")
}

fn Scene.box_phrase(self, box: Box) -> Phrase {
  place = @spot_if_shared(box).map(spot_name)
  Phrase { words: box.name, place }
}

fn Scene.stack_phrase(self, stack: Stack) -> Phrase {
  place = @spot_if_shared(stack.top()).map(spot => "stack {spot.depth + 1}")
  Phrase { words: stack_name(stack), place }
}

fn Scene.spot_if_shared(self, box: Box) -> Spot? {
  if @shared.has(name_key(box.name)) { @unit.find(box.id) } else { none }
}

// The key of each name that more than one box has.
fn shared_names(unit: Unit) -> Set<Text> {
  var seen = Set<Text>(), shared = Set<Text>()
  for box in unit.boxes() {
    key = name_key(box.name)
    if seen.has(key) { shared.add(key) } else { seen.add(key) }
  }

  shared
}
