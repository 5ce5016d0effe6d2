// A box, and the things that it holds.
import json { Json }
import ./jobs { first_job }

// A box's kind only chooses its picture.
pub table Kind | label: Str      | emoji: Str {
  other        | "Odds and ends" | "📦"
  fabric       | "Fabric"        | "🎀"
  flowers      | "Flowers"       | "🌸"
  greenery     | "Greenery"      | "🌿"
  lights       | "Lights"        | "💡"
  candles      | "Candles"       | "🕯️"
  glass        | "Glass"         | "🥂"
  tableware    | "Tableware"     | "🍰"
  signs        | "Signs"         | "💌"
  party        | "Party"         | "🎈"
  hardware     | "Hardware"      | "🔨"
}

// A star is the id of the job that gave it.
pub data Thing { name: Text, stars: List<Int> = [] }

pub data Box {
  key id: Int,
  name: Text,
  kind: Kind = :other,
  is_heavy: Bool = false,
  is_fragile: Bool = false,
  stars: List<Int> = [],
  things: List<Thing> = [],
}

// What was saved before there were jobs gives its stars to the first.
pub Box is Json {
  version = 2
  fn upgrade(take old: BoxV1) -> Box {
    Box {
      id: old.id,
      name: old.name,
      kind: old.kind,
      is_heavy: old.is_heavy,
      is_fragile: old.is_fragile,
      stars: if old.is_starred { [first_job] } else { [] },
      things: old.things,
    }
  }
}

pub Thing is Json {
  version = 2
  fn upgrade(take old: ThingV1) -> Thing {
    Thing { name: old.name, stars: if old.is_starred { [first_job] } else { [] } }
  }
}

data ThingV1 { name: Text, is_starred: Bool = false }

data BoxV1 {
  id: Int,
  name: Text,
  kind: Kind = :other,
  is_heavy: Bool = false,
  is_fragile: Bool = false,
  is_starred: Bool = false,
  things: List<Thing> = [],
}

pub ThingV1 is Json
pub BoxV1 is Json

pub fn Thing.is_starred(self, job: Int) -> Bool { @stars.has(job) }

// A job needs a box if it has starred it, or anything in it.
pub fn Box.is_wanted(self, job: Int) -> Bool {
  claim result == (@stars.has(job) or any thing in @things { thing.stars.has(job) })

  @stars.has(job) or @things.any(thing => thing.is_starred(job))
}

// Whether two boxes differ in nothing but one job's stars. They have the same label, marks and
// things, and the same stars from every other job.
pub spec fn is_same_but_for_stars(a: Box, b: Box, job: Int) -> Bool {
  a == Box { ..b, stars: a.stars, things: a.things }
    and others_agree(a.stars, b.stars, job)
    and a.things.size == b.things.size
    and every index, thing in a.things {
      thing == Thing { ..b.things[index], stars: thing.stars }
        and others_agree(thing.stars, b.things[index].stars, job)
    }
}

spec fn others_agree(a: [Int], b: [Int], job: Int) -> Bool {
  every other: Int { other == job or a.has(other) == b.has(other) }
}

fn without_star(stars: [Int], job: Int) -> List<Int> { stars.filter(other => other != job) }

// Taking a box's star away takes those of its things too, or it would still be wanted.
pub fn Box.unstarred(self, job: Int) -> Box {
  claim not result.is_wanted(job)
  claim is_same_but_for_stars(result, self, job)

  things = @things.map(thing => Thing { ..thing, stars: without_star(thing.stars, job) })
  Box { ..self, stars: without_star(@stars, job), things }
}

pub fn Box.with_star_toggled(self, job: Int) -> Box {
  claim result.is_wanted(job) != @is_wanted(job)
  claim is_same_but_for_stars(result, self, job)

  if @is_wanted(job) { @unstarred(job) } else { Box { ..self, stars: @stars + [job] } }
}

pub fn Box.with_thing_toggled(self, index: Size, job: Int) -> Box {
  claim is_same_but_for_stars(result, self, job) and result.stars == @stars
  claim every at, thing in @things {
    (result.things[at].is_starred(job) != thing.is_starred(job)) == (at == index)
  }

  stars = @things[index].stars
  var box = self
  box.things[index].stars = if stars.has(job) { without_star(stars, job) } else { stars + [job] }
  box
}

// This box, once another has been emptied into it. The stars and the marks go with the contents.
pub fn Box.with_contents_of(self, emptied: Box) -> Box {
  claim result.id == @id and result.name == @name and result.kind == @kind
  claim result.is_heavy == (@is_heavy or emptied.is_heavy)
  claim result.is_fragile == (@is_fragile or emptied.is_fragile)
  claim every job: Int {
    result.stars.has(job) == (@stars.has(job) or emptied.stars.has(job))
  }

  claim lists_each_once(result.things, @things + emptied.things)

  // No thing is lost, and no job gains or loses its reason to fetch the box.
  claim every thing in @things { result.holds(thing.name) }
  claim every thing in emptied.things { result.holds(thing.name) }
  claim every job: Int {
    result.is_wanted(job) == (@is_wanted(job) or emptied.is_wanted(job))
  }

  Box {
    ..self,
    is_heavy: @is_heavy or emptied.is_heavy,
    is_fragile: @is_fragile or emptied.is_fragile,
    stars: stars_of_both(@stars, emptied.stars),
    things: listed_once(@things + emptied.things),
  }
}

// As in a box's form, two things are the same only if they're spelled exactly alike.
fn listed_once(things: [Thing]) -> List<Thing> {
  claim lists_each_once(result, things)

  var listed = List<Thing>()
  for thing in things {
    if listed.find_where(earlier => earlier.name == thing.name) is some(at) {
      listed[at].stars = stars_of_both(listed[at].stars, thing.stars)
    } else {
      listed.push(thing)
    }
  }

  listed
}

// Each name is there once, in the order of its first place, with just the stars that it had in any.
spec fn lists_each_once(listed: [Thing], things: [Thing]) -> Bool {
  listed.map(thing => thing.name) == first_of_each(things) and every thing in listed {
    every job: Int {
      thing.is_starred(job) == any it in things { it.name == thing.name and it.is_starred(job) }
    }
  }
}

spec fn first_of_each(things: [Thing]) -> [Text] {
  claim every name: Text {
    result.has(name) == any thing in things { thing.name == name }
  }

  claim result.all_distinct(name => name)

  last = things.last() else return []
  earlier = first_of_each(things[..things.size - 1])
  if earlier.has(last.name) { earlier } else { earlier + [last.name] }
}

fn stars_of_both(a: [Int], b: [Int]) -> List<Int> { a + b.filter(job => not a.has(job)) }

// A thing as a box's form lists it. `first_names` are the things that it stands for, as they were
// called when the form opened. One that she has added has none.
pub data Entry { name: Text, first_names: List<Text> = [] }

pub fn Box.entries(self) -> List<Entry> {
  @things.map(thing => Entry { name: thing.name, first_names: [thing.name] })
}

// The things that some typed or pasted text comes to. The form's MultiSelect ends them in the same
// way, but doesn't tell of one that's listed already.
pub fn names_in(text: Str) -> List<Text> {
  var names = List<Text>(), name = "", is_quoted = false
  for char in "{text}\n".chars {
    if char is '\n' | '\r' or (char is ',' | ';' | '\t' and not is_quoted) {
      if not name.is_blank() { names.push(name.trim()) }
      name.clear()
      is_quoted = false
    } else {
      name.push_char(char)
      if char == '"' { is_quoted = not is_quoted }
    }
  }

  names
}

// The form's list once it has just these names. Those that are new to it go last.
pub fn relisted(entries: [Entry], names: [Text]) -> List<Entry> {
  claim every name: Text { lists(result, name) == names.has(name) }
  claim every entry in entries { result.has(entry) == names.has(entry.name) }
  claim every entry in result { entries.has(entry) or entry == Entry { name: entry.name } }

  added = names.filter(name => not lists(entries, name)).map(name => Entry { name })
  entries.filter(entry => names.has(entry.name)) + added
}

// A correction that came to several things has made the rest of them new, and they follow it. If
// `to` is listed already, that entry stands for both.
pub fn with_correction(entries: [Entry], was: Entry, to: Text, rest: [Text]) -> List<Entry> {
  claim every name: Text {
    lists(result, name)
      == (name == to or rest.has(name) or (name != was.name and lists(entries, name)))
  }

  // What the corrected entry stood for goes to its new name, and no other gains or loses anything.
  claim every name: Text {
    every first: Text {
      carries(result, name, first)
        == ((name == to and was.first_names.has(first))
          or (name != was.name and carries(entries, name, first)))
    }
  }

  var listed = entries.filter(entry => entry.name != was.name)
  if not lists(listed, to) {
    place = entries.find_where(entry => entry.name == was.name) else listed.size
    listed.insert(place, Entry { name: to })
  }

  var at = listed.find_where(entry => entry.name == to) else panic("it was just listed")
  listed[at].first_names += was.first_names
  for name in rest {
    if lists(listed, name) { continue }
    at += 1
    listed.insert(at, Entry { name })
  }

  listed
}

fn lists(entries: [Entry], name: Str) -> Bool { entries.any(entry => entry.name == name) }

// Whether the entry of this name stands for the thing that was first called `first`.
spec fn carries(entries: [Entry], name: Text, first: Text) -> Bool {
  any entry in entries { entry.name == name and entry.first_names.has(first) }
}

// The things that a form lists, which was `opened` with an earlier version of this box. Each has
// every job's stars from the things that it stands for, and no others.
pub fn Box.things_for(self, opened: Box, entries: [Entry]) -> List<Thing> {
  claim result.size == entries.size and every at, entry in entries {
    result[at].name == entry.name and every job: Int {
      result[at].is_starred(job)
        == any thing in @things { entry.stands_for(thing, opened) and thing.is_starred(job) }
    }
  }

  entries.map(entry => Thing {
    name: entry.name,
    stars: @things.filter(it => entry.stands_for(it, opened)).flat_map(it => it.stars),
  })
}

// Another tab may have added a thing of the same name since the form opened.
fn Entry.stands_for(self, thing: Thing, opened: Box) -> Bool {
  @first_names.has(thing.name) or (thing.name == @name and not opened.holds(@name))
}

// The box once a form is saved, which was `opened` with one version of it and `filled` in as
// another. Another tab may have changed the box meanwhile, so only what she changed in the form is
// taken. That includes a thing whose name she has `entered`, even if the form opened with that
// name.
pub fn Box.revised(self, opened: Box, filled: Box, entered: [Text]) -> Box {
  claim result.id == @id and result.stars == @stars
  claim if opened == self { result == Box { ..filled, id: @id, stars: @stars } }

  // A mark or a thing goes only if she saw it, and took it away.
  claim if @is_heavy and not result.is_heavy { opened.is_heavy and not filled.is_heavy }
  claim if @is_fragile and not result.is_fragile { opened.is_fragile and not filled.is_fragile }
  claim every thing in @things {
    result.holds(thing.name) or (opened.holds(thing.name) and not filled.holds(thing.name))
  }

  // A mark or a thing that she added is there, whatever the other tab did.
  claim if filled.is_heavy and not opened.is_heavy { result.is_heavy }
  claim if filled.is_fragile and not opened.is_fragile { result.is_fragile }
  claim every thing in filled.things { opened.holds(thing.name) or result.things.has(thing) }
  claim every thing in filled.things { not entered.has(thing.name) or result.things.has(thing) }

  // A thing that the other tab removed stays removed, unless she has entered it.
  claim every thing in opened.things {
    @holds(thing.name) or entered.has(thing.name) or not result.holds(thing.name)
  }

  listed = filled.things.filter(
    thing => @holds(thing.name) or entered.has(thing.name) or not opened.holds(thing.name)
  )
  unseen = @things.filter(thing => not opened.holds(thing.name) and not filled.holds(thing.name))
  Box {
    ..self,
    name: if filled.name == opened.name { @name } else { filled.name },
    kind: if filled.kind == opened.kind { @kind } else { filled.kind },
    is_heavy: if filled.is_heavy == opened.is_heavy { @is_heavy } else { filled.is_heavy },
    is_fragile: if filled.is_fragile == opened.is_fragile {
      @is_fragile
    } else {
      filled.is_fragile
    },
    things: listed + unseen,
  }
}

fn Box.holds(self, name: Str) -> Bool { @things.any(thing => thing.name == name) }
