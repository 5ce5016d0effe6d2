// Finding a box or a thing by its name.
import unicode
import ./boxes { Box }
import ./names { search_key }
import ./units { Unit }

// `thing` is its position in the box, or none for the box itself.
pub data Hit { box: Box, thing: Size?, name: Text, place: Text, is_starred: Bool }

// Whatever has every word of the query in its name, in the outline's order.
pub fn find(unit: Unit, job: Int, query: Str) -> List<Hit> {
  typed = search_key(query)
  words = unicode.words(typed)
  if words.is_empty() { return [] }
  everything(unit, job).filter(hit => words.all(word => search_key(hit.name).contains(word)))
}

fn everything(unit: Unit, job: Int) -> List<Hit> {
  var hits = List<Hit>()
  for spot in unit.spots() {
    box = unit.box(spot)
    place = "{unit.rows[spot.row].name}, stack {spot.depth + 1}"
    hits.push(Hit { box, thing: none, name: box.name, place, is_starred: box.is_wanted(job) })
    for index, thing in box.things {
      inside = "In {box.name} · {place}"
      hits.push(Hit {
        box,
        thing: index,
        name: thing.name,
        place: inside,
        is_starred: thing.is_starred(job),
      })
    }
  }

  hits
}

// The box, once this has gained or lost the job's star.
pub fn Hit.toggled(self, job: Int) -> Box {
  if @thing is some(index) {
    @box.with_thing_toggled(index, job)
  } else {
    @box.with_star_toggled(job)
  }
}
