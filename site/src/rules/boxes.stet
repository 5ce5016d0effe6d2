// A box, and the things that it holds.
import json { Json }

// A box's kind only chooses its picture.
pub table Kind | label: Str      | emoji: Str {
  other        | "Odds and ends" | "📦"
  fabric       | "Fabric"        | "🎀"
  flowers      | "Flowers"       | "🌸"
  greenery     | "Greenery"      | "🌿"
  lights       | "Lights"        | "💡"
  candles      | "Candles"       | "🕯️"
  glass        | "Glass"         | "🥂"
  tableware    | "Tableware"     | "🍰"
  signs        | "Signs"         | "💌"
  party        | "Party"         | "🎈"
  hardware     | "Hardware"      | "🔨"
}

pub data Thing { name: Text, is_starred: Bool = false }

pub data Box {
  key id: Int,
  name: Text,
  kind: Kind = :other,
  is_heavy: Bool = false,
  is_fragile: Bool = false,
  is_starred: Bool = false,
  things: List<Thing> = [],
}

pub Box is Json

// The next job needs a box if it has a star, or if anything in it has.
pub fn Box.is_wanted(self) -> Bool {
  claim result == (@is_starred or any thing in @things { thing.is_starred })

  @is_starred or @things.any(thing => thing.is_starred)
}

// Whether two boxes differ in nothing but stars: they have the same label, marks and things.
pub spec fn is_same_but_for_stars(a: Box, b: Box) -> Bool {
  a == Box { ..b, is_starred: a.is_starred, things: a.things }
    and a.things.size == b.things.size
    and every index, thing in a.things {
      thing == Thing { ..b.things[index], is_starred: thing.is_starred }
    }
}

// Taking a box's star away takes those of its things too, or it would still be wanted.
pub fn Box.unstarred(self) -> Box {
  claim not result.is_wanted()
  claim is_same_but_for_stars(result, self)

  things = @things.map(thing => Thing { ..thing, is_starred: false })
  Box { ..self, is_starred: false, things }
}

pub fn Box.with_star_toggled(self) -> Box {
  claim result.is_wanted() != @is_wanted()
  claim is_same_but_for_stars(result, self)

  if @is_wanted() { @unstarred() } else { Box { ..self, is_starred: true } }
}

pub fn Box.with_thing_toggled(self, index: Size) -> Box {
  claim is_same_but_for_stars(result, self) and result.is_starred == @is_starred
  claim every at, thing in @things {
    (result.things[at].is_starred != thing.is_starred) == (at == index)
  }

  var box = self
  box.things[index].is_starred = not @things[index].is_starred
  box
}

// A thing as a box's form lists it. `first_name` is what it was called before any correction.
pub data Entry { name: Text, first_name: Text }

pub fn Entry.new(name: Str) -> Entry { Entry { name, first_name: name } }

// The form's list after one change to its names. A new name that takes the place of one that has
// gone is a correction of it.
pub fn relisted(entries: [Entry], names: [Text]) -> List<Entry> {
  claim result.map(entry => entry.name) == names

  List.filled_by(names.size, at => {
    name = names[at]
    if entries.first_where(entry => entry.name == name) is some(kept) { return kept }
    is_correction = at < entries.size and not names.has(entries[at].name)
    if is_correction { Entry { ..entries[at], name } } else { Entry(name) }
  })
}

// The things that a form lists. Those that were in the box already keep their stars.
pub fn Box.things_for(self, entries: [Entry]) -> List<Thing> {
  claim result.size == entries.size and every at, entry in entries {
    result[at].name == entry.name
      and result[at].is_starred == @things.has(Thing { name: entry.first_name, is_starred: true })
  }

  entries.map(entry => Thing {
    name: entry.name,
    is_starred: @things.any(it => it.name == entry.first_name and it.is_starred),
  })
}

// The box once a form is saved, which was `opened` with one version of it and `filled` in as
// another. Another tab may have changed the box meanwhile, so only what she changed in the form is
// taken.
pub fn Box.revised(self, opened: Box, filled: Box) -> Box {
  claim result.id == @id and result.is_starred == @is_starred
  claim if opened == self { result == Box { ..filled, id: @id, is_starred: @is_starred } }

  // A mark or a thing goes only if she saw it, and took it away.
  claim if @is_heavy and not result.is_heavy { opened.is_heavy and not filled.is_heavy }
  claim if @is_fragile and not result.is_fragile { opened.is_fragile and not filled.is_fragile }
  claim every thing in @things {
    result.holds(thing.name) or (opened.holds(thing.name) and not filled.holds(thing.name))
  }

  // A mark or a thing that she added is there, whatever the other tab did.
  claim if filled.is_heavy and not opened.is_heavy { result.is_heavy }
  claim if filled.is_fragile and not opened.is_fragile { result.is_fragile }
  claim every thing in filled.things { opened.holds(thing.name) or result.things.has(thing) }

  listed = filled.things.filter(thing => @holds(thing.name) or not opened.holds(thing.name))
  unseen = @things.filter(thing => not opened.holds(thing.name) and not filled.holds(thing.name))
  Box {
    ..self,
    name: if filled.name == opened.name { @name } else { filled.name },
    kind: if filled.kind == opened.kind { @kind } else { filled.kind },
    is_heavy: if filled.is_heavy == opened.is_heavy { @is_heavy } else { filled.is_heavy },
    is_fragile: if filled.is_fragile == opened.is_fragile {
      @is_fragile
    } else {
      filled.is_fragile
    },
    things: listed + unseen,
  }
}

fn Box.holds(self, name: Str) -> Bool { @things.any(thing => thing.name == name) }
