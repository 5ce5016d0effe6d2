import ./jobs { first_job }
import ./sketches { Layout, laid_out, sketch_of, unit_of }

fn advised(sketch: Str) -> Text? {
  unit = unit_of(sketch)
  sketch_of(moved(unit, (try suggest(unit, first_job)).move))
}

test "the suggestion is the move that saves the most" {
  expect advised("a b*, c | d e, f g*") == "g* a b*, c | d e, f"
}

test "it keeps a heavy box off a fragile one, and off a stack that's tall enough" {
  expect advised("a! b#* | c d! e f") is none
  expect advised("a! b#* | c!") == "b#* | a! c!"
}

test "there's none when nothing is in the way" {
  expect advised("a* b") is none and advised("|") is none
}

fn heights(unit: Unit) -> List<Int> {
  unit.rows.flat_map(row => row.stacks.map(stack => Int(stack.boxes.size)))
}

test "a suggestion never starts a stack, or builds above four or the tallest" (layout: Layout) {
  unit = laid_out(layout)
  found = suggest(unit, first_job) else return
  (before, after) = (heights(unit), heights(moved(unit, found.move)))
  expect after.size <= before.size
  expect after.all(height => height <= 4 or before.any(other => other >= height))
}
