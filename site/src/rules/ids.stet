// The ids of boxes, rows and jobs.

// One more than the highest. If a backup has used the very last Int, this looks for a gap.
pub fn unused_id(ids: [Int], first: Int) -> Int {
  var id = ids.max()?.checked_add(1) else first
  while ids.has(id) { id += 1 }
  id
}

pub fn has_repeats(ids: [Int]) -> Bool {
  claim result == not ids.all_distinct(id => id)

  Set.of(ids).size < ids.size
}
