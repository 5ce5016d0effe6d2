// Lemmas that tie the count of an id to the places where boxes are.
part of units

pub proof fn ids_tell_boxes_apart(unit: Unit) {
  claim if has_unique_ids(unit) {
    every a: Spot {
      every b: Spot {
        if share_an_id(unit, a, b) { a == b }
      }
    }
  }

  if not has_unique_ids(unit) { return }
  prove every a: Spot {
    every b: Spot {
      if share_an_id(unit, a, b) { a == b }
    }
  } by {
    same_id_means_same_spot(unit, a, b)
  }
}

spec fn share_an_id(unit: Unit, a: Spot, b: Spot) -> Bool {
  unit.has_box(a) and unit.has_box(b) and unit.box(a).id == unit.box(b).id
}

proof fn same_id_means_same_spot(unit: Unit, a: Spot, b: Spot) {
  require has_unique_ids(unit) and share_an_id(unit, a, b)
  claim a == b

  id = unit.box(a).id
  sum_covers_two(unit.rows, a.row, b.row, row => row.stacks.sum(stack => in_stack(stack, id)))
  if a.row == b.row {
    sum_covers_two(unit.rows[a.row].stacks, a.depth, b.depth, stack => in_stack(stack, id))
  }
}

proof fn sum_covers_two<T: Exact>(items: [T], a: Int, b: Int, amount: fn(T) -> Int) {
  require 0 <= a < items.size and 0 <= b < items.size and every item in items { amount(item) >= 0 }
  claim items.sum(amount) >= amount(items[a]) + if a == b { 0 } else { amount(items[b]) }
}

proof fn distinct_ids_count_once(boxes: [Box]) {
  claim boxes.all_distinct(box => box.id) == every id: Int { boxes.count(box => box.id == id) <= 1 }

  last = boxes.last() else return
  others = boxes[..boxes.size - 1]
  distinct_ids_count_once(others)

  prove (boxes.count(box => box.id == last.id) <= 1) == every box in others { box.id != last.id }
}
