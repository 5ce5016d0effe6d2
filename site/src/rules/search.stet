// Finding a box or a thing by its name.
import unicode
import ./boxes { Box }
import ./units { Unit }

// `thing` is its position in the box, or none for the box itself.
pub data Hit { box: Box, thing: Size?, name: Text, place: Text, is_starred: Bool }

// Whatever has every word of the query in its name, in the outline's order.
pub fn find(unit: Unit, query: Str) -> List<Hit> {
  if query.is_blank() { return [] }
  lower = unicode.lower(query)
  words = lower.words().list()
  everything(unit).filter(hit => words.all(word => unicode.lower(hit.name).contains(word)))
}

fn everything(unit: Unit) -> List<Hit> {
  var hits = List<Hit>()
  for spot in unit.spots() {
    box = unit.box(spot)
    place = "{unit.rows[spot.row].name}, stack {spot.depth + 1}"
    hits.push(Hit { box, thing: none, name: box.name, place, is_starred: box.is_wanted() })
    for index, thing in box.things {
      inside = "In {box.name} · {place}"
      hits.push(Hit {
        box,
        thing: index,
        name: thing.name,
        place: inside,
        is_starred: thing.is_starred,
      })
    }
  }

  hits
}

// The box, once this has gained or lost its star.
pub fn Hit.toggled(self) -> Box {
  if @thing is some(index) { @box.with_thing_toggled(index) } else { @box.with_star_toggled() }
}
