import ./choices
import ./moves { moved }
import ./sketches { Layout, bay, laid_out, renamed, spot, unit_of }

test "an instruction names the new neighbor and the new row" {
  unit = unit_of("a, b | c d e")
  expect instruction(unit, :box(spot(0, 0, 0), :into(spot(1, 0, 2)))) == "Put a under d (Row 2)."
  expect instruction(unit, :box(spot(1, 0, 0), :into(spot(1, 0, 1)))) == "Put c under d (Row 2)."
  expect instruction(unit, :stack(bay(1, 0), bay(0, 1)))
    == "Put the c stack behind the a stack (Row 1)."
}

// Each list has some ways to type one name.
const spellings: List<List<Text>> = [
  ["Linens", "linens", " LINENS "],
  ["Bride's veils", "bride’s  veils", "Bride‘s\u{a0}veils"],
  [`"Love" décor`, "“Love” DÉCOR", "‘Love’ de\u{301}cor", "„Love“ décor", "«Love» décor"],
  ["Linen"],
  ["Lin ens"],
  ["Brides veils"],
]

test "a name is shared across rows, whatever its case, its extra spaces and its kind of quote" {
  for ways in spellings {
    for name in ways {
      for other in spellings.flat_map(them => them) {
        unit = renamed(unit_of("a b | c"), ["Urns", name, other])
        place = if ways.has(other) { " (Row 1, stack 1, box 2)" } else { "" }
        expect instruction(unit, :box(spot(0, 0, 1), :into(spot(0, 0, 0))))
          == "Put {name}{place} on top of Urns (Row 1)."
      }
    }
  }
}

type Name = linens | drapes | urns

// The first boxes take these names, and the rest keep ones of their own.
fn with_names(layout: Layout, names: [Name]) -> Unit {
  renamed(laid_out(layout), names.map(name => name.name))
}

// Every move that a drag could ask for, whether or not it's allowed.
fn every_move(unit: Unit) -> List<Move> {
  var found = List<Move>()
  for from in unit.spots() {
    for index, row in without_box(unit, from).rows {
      if from.level == 0 { found += choices.stack_moves(unit, from.bay(), index) }
      for depth in 0..=row.stacks.size { found.push(:box(from, :floor(bay(index, depth)))) }
      for depth, stack in row.stacks {
        for level in 0..=stack.boxes.size {
          found.push(:box(from, :into(spot(index, depth, level))))
        }
      }
    }
  }

  found
}

test "no two moves read the same" (layout: Layout, names: List<Name>) {
  set_time_limit(120s)
  unit = with_names(layout, names)
  var meanings = Map<Text, Move>()
  for move in every_move(unit) {
    expect meanings.get_or_insert(instruction(unit, move), move) == move
  }
}

// The ids of the boxes that she could take some words to mean, as she stands in the unit.
fn boxes_meant(unit: Unit, words: Str) -> List<Int> {
  meant = unit.spots().filter(at => {
    name = unit.box(at).name
    stack = "{unit.rows[at.row].name}, stack {at.depth + 1}"
    phrases: List<Text> = [
      name,
      "{name} ({unit.rows[at.row].name})",
      "{name} ({stack}, box {at.level + 1})",
      "the {name} stack",
      "the {name} stack ({unit.rows[at.row].name})",
      "the {name} stack ({stack})",
    ]
    phrases.has(words)
  })

  meant.map(at => unit.box(at).id)
}

fn means_stack_of(unit: Unit, words: Str, id: Int) -> Bool {
  meant = boxes_meant(unit, words)
  meant.has(id) and meant.all(other => unit.find(other)?.bay() == unit.find(id)?.bay())
}

test "the words lead to just what's moved and its new neighbor" (
  layout: Layout,
  names: List<Name>,
) {
  set_time_limit(120s)
  unit = with_names(layout, names)
  for move in every_move(unit) {
    after = moved(unit, move) catch _ { continue }
    sentence = instruction(unit, move)
    (to, link) = match move {
      :box(_, :into(at)) => (at, if at.level == 0 { " on top of " } else { " under " })
      :box(_, :floor(at)) => (
        at.spot(0),
        if at.depth == 0 { " on the floor by the door " } else { " on the floor behind " },
      )
      :stack(_, at) => (at.spot(0), if at.depth == 0 { " by the door " } else { " behind " })
    }

    (subject, some(landmark)) =
      sentence["Put ".size..sentence.size - 1].cut_text(link) else panic("no link")
    if move is :box(_, _) {
      expect boxes_meant(unit, subject) == [after.box(to).id]
    } else {
      expect means_stack_of(unit, subject, after.box(to).id)
    }

    if move is :box(_, :into(_)) {
      neighbor = after.box(to.bay().spot(if to.level == 0 { 1 } else { to.level - 1 }))
      expect boxes_meant(unit, landmark) == [neighbor.id]
    } else if to.depth > 0 {
      expect means_stack_of(unit, landmark, after.box(spot(to.row, to.depth - 1, 0)).id)
    } else {
      expect landmark == "({unit.rows[to.row].name})"
    }
  }
}
