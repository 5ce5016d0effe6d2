// What saving a box's form does to the box, which another tab may have changed meanwhile.
import ./boxes { Box, Thing }
import ./listing { Entry }

// The things that a form lists, which was `opened` with an earlier version of `box`. Each has
// every job's stars from the things that it stands for, and no others.
pub fn things_for(box: Box, opened: Box, entries: [Entry]) -> List<Thing> {
  claim result.size == entries.size and every at, entry in entries {
    result[at].name == entry.name and every job: Int {
      result[at].is_starred(job)
        == any thing in box.things { stands_for(entry, thing, opened) and thing.is_starred(job) }
    }
  }

  entries.map(entry => Thing {
    name: entry.name,
    stars: box.things.filter(it => stands_for(entry, it, opened)).flat_map(it => it.stars),
  })
}

// Another tab may have added a thing of the same name since the form opened.
fn stands_for(entry: Entry, thing: Thing, opened: Box) -> Bool {
  entry.first_names.has(thing.name) or (thing.name == entry.name and not opened.holds(entry.name))
}

// The box once a form is saved, which was `opened` with one version of it and `filled` in as
// another. Another tab may have changed the box meanwhile, so only what she changed in the form is
// taken. That includes a thing whose name she has `entered`, even if the form opened with that
// name.
pub fn revised(box: Box, opened: Box, filled: Box, entered: [Text]) -> Box {
  claim result.id == box.id and result.stars == box.stars
  claim if opened == box { result == Box { ..filled, id: box.id, stars: box.stars } }

  // A mark or a thing goes only if she saw it, and took it away.
  claim if box.is_heavy and not result.is_heavy { opened.is_heavy and not filled.is_heavy }
  claim if box.is_fragile and not result.is_fragile { opened.is_fragile and not filled.is_fragile }
  claim every thing in box.things {
    result.holds(thing.name) or (opened.holds(thing.name) and not filled.holds(thing.name))
  }

  // A mark or a thing that she added is there, whatever the other tab did.
  claim if filled.is_heavy and not opened.is_heavy { result.is_heavy }
  claim if filled.is_fragile and not opened.is_fragile { result.is_fragile }
  claim every thing in filled.things { opened.holds(thing.name) or result.things.has(thing) }
  claim every thing in filled.things { not entered.has(thing.name) or result.things.has(thing) }

  // A thing that the other tab removed stays removed, unless she has entered it.
  claim every thing in opened.things {
    box.holds(thing.name) or entered.has(thing.name) or not result.holds(thing.name)
  }

  listed = filled.things.filter(
    thing => box.holds(thing.name) or entered.has(thing.name) or not opened.holds(thing.name)
  )
  unseen = box.things.filter(thing => not opened.holds(thing.name) and not filled.holds(thing.name))
  Box {
    ..box,
    name: if filled.name == opened.name { box.name } else { filled.name },
    kind: if filled.kind == opened.kind { box.kind } else { filled.kind },
    is_heavy: if filled.is_heavy == opened.is_heavy { box.is_heavy } else { filled.is_heavy },
    is_fragile: if filled.is_fragile == opened.is_fragile {
      box.is_fragile
    } else {
      filled.is_fragile
    },
    things: listed + unseen,
  }
}
