// A stack of boxes, which can't be built with a heavy box above a fragile one.
import json { Json }
import ./boxes { Box }

// The boxes go from the top down.
pub type Stack { pub readonly boxes: List<Box> }
  claim @boxes.size > 0
  // allow(slow-guard): A stack is only as tall as someone can reach.
  claim every lower in 0..@boxes.size {
    every upper in 0..lower { not (@boxes[upper].is_heavy and @boxes[lower].is_fragile) }
  }

pub Stack is Json

// The reason that some boxes can't be stacked.
pub data Crush { heavy: Box, fragile: Box }

pub spec fn would_crush(boxes: [Box]) -> Bool {
  any lower in 0..boxes.size {
    any upper in 0..lower { boxes[upper].is_heavy and boxes[lower].is_fragile }
  }
}

// Whether the reason names a heavy box that really is above a fragile one.
pub spec fn is_true_of(crush: Crush, boxes: [Box]) -> Bool {
  crush.heavy.is_heavy and crush.fragile.is_fragile and any lower in 0..boxes.size {
    any upper in 0..lower {
      boxes[upper] == crush.heavy and boxes[lower] == crush.fragile
    }
  }
}

fn find_crush(boxes: [Box]) -> Crush? {
  claim (result is not none) == would_crush(boxes)
  claim if result is some(crush) { is_true_of(crush, boxes) }

  highest_heavy = try boxes.find_where(box => box.is_heavy)
  lowest_fragile = try boxes.find_last_where(box => box.is_fragile)
  if highest_heavy >= lowest_fragile { return none }
  Crush { heavy: boxes[highest_heavy], fragile: boxes[lowest_fragile] }
}

pub fn Stack.new(take boxes: List<Box>) -> Stack {
  require boxes.size > 0
  claim fails == would_crush(boxes)
  claim if succeeds { result.boxes == boxes }
  claim if fails Crush(crush) { is_true_of(crush, boxes) }

  if find_crush(boxes) is some(crush) { fail crush }
  Stack { boxes }
}

pub fn Stack.top(self) -> read Box { @boxes[0] }

pub fn Stack.bottom(self) -> read Box { @boxes[@boxes.size - 1] }

// Taking a box out can't put a heavy one above a fragile one, so this is never refused.
pub fn Stack.remove(edit self, level: Size) {
  require @boxes.size > 1

  @boxes.remove(level)
}
