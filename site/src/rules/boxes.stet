// A box, and the things that it holds.
import json { Json }
import ./jobs { first_job }

// A box's kind only chooses its picture.
pub table Kind | label: Str      | emoji: Str {
  other        | "Odds and ends" | "📦"
  fabric       | "Fabric"        | "🎀"
  flowers      | "Flowers"       | "🌸"
  greenery     | "Greenery"      | "🌿"
  lights       | "Lights"        | "💡"
  candles      | "Candles"       | "🕯️"
  glass        | "Glass"         | "🥂"
  tableware    | "Tableware"     | "🍰"
  signs        | "Signs"         | "💌"
  party        | "Party"         | "🎈"
  hardware     | "Hardware"      | "🔨"
}

// A star is the id of the job that gave it.
pub data Thing { name: Text, stars: List<Int> = [] }

pub data Box {
  key id: Int,
  name: Text,
  kind: Kind = :other,
  is_heavy: Bool = false,
  is_fragile: Bool = false,
  stars: List<Int> = [],
  things: List<Thing> = [],
}

// What was saved before there were jobs gives its stars to the first.
pub Box is Json {
  version = 2
  fn upgrade(take old: BoxV1) -> Box {
    Box {
      id: old.id,
      name: old.name,
      kind: old.kind,
      is_heavy: old.is_heavy,
      is_fragile: old.is_fragile,
      stars: if old.is_starred { [first_job] } else { [] },
      things: old.things,
    }
  }
}

pub Thing is Json {
  version = 2
  fn upgrade(take old: ThingV1) -> Thing {
    Thing { name: old.name, stars: if old.is_starred { [first_job] } else { [] } }
  }
}

data ThingV1 { name: Text, is_starred: Bool = false }

data BoxV1 {
  id: Int,
  name: Text,
  kind: Kind = :other,
  is_heavy: Bool = false,
  is_fragile: Bool = false,
  is_starred: Bool = false,
  things: List<Thing> = [],
}

pub ThingV1 is Json
pub BoxV1 is Json

pub fn Thing.is_starred(self, job: Int) -> Bool { @stars.has(job) }

pub fn Box.holds(self, name: Str) -> Bool { @things.any(thing => thing.name == name) }

// A job needs a box if it has starred it, or anything in it.
pub fn Box.is_wanted(self, job: Int) -> Bool {
  claim result == (@stars.has(job) or any thing in @things { thing.stars.has(job) })

  @stars.has(job) or @things.any(thing => thing.is_starred(job))
}

// Whether two boxes differ in nothing but one job's stars. They have the same label, marks and
// things, and the same stars from every other job.
pub spec fn is_same_but_for_stars(a: Box, b: Box, job: Int) -> Bool {
  a == Box { ..b, stars: a.stars, things: a.things }
    and others_agree(a.stars, b.stars, job)
    and a.things.size == b.things.size
    and every index, thing in a.things {
      thing == Thing { ..b.things[index], stars: thing.stars }
        and others_agree(thing.stars, b.things[index].stars, job)
    }
}

spec fn others_agree(a: [Int], b: [Int], job: Int) -> Bool {
  every other: Int { other == job or a.has(other) == b.has(other) }
}

fn without_star(stars: [Int], job: Int) -> List<Int> { stars.filter(other => other != job) }

// Taking a box's star away takes those of its things too, or it would still be wanted.
pub fn Box.unstarred(self, job: Int) -> Box {
  claim not result.is_wanted(job)
  claim is_same_but_for_stars(result, self, job)

  things = @things.map(thing => Thing { ..thing, stars: without_star(thing.stars, job) })
  Box { ..self, stars: without_star(@stars, job), things }
}

pub fn Box.with_star_toggled(self, job: Int) -> Box {
  claim result.is_wanted(job) != @is_wanted(job)
  claim is_same_but_for_stars(result, self, job)

  if @is_wanted(job) { @unstarred(job) } else { Box { ..self, stars: @stars + [job] } }
}

pub fn Box.with_thing_toggled(self, index: Size, job: Int) -> Box {
  claim is_same_but_for_stars(result, self, job) and result.stars == @stars
  claim every at, thing in @things {
    (result.things[at].is_starred(job) != thing.is_starred(job)) == (at == index)
  }

  stars = @things[index].stars
  var box = self
  box.things[index].stars = if stars.has(job) { without_star(stars, job) } else { stars + [job] }
  box
}

// This box, once another has been emptied into it. The stars and the marks go with the contents.
pub fn Box.with_contents_of(self, emptied: Box) -> Box {
  claim result.id == @id and result.name == @name and result.kind == @kind
  claim result.is_heavy == (@is_heavy or emptied.is_heavy)
  claim result.is_fragile == (@is_fragile or emptied.is_fragile)
  claim every job: Int {
    result.stars.has(job) == (@stars.has(job) or emptied.stars.has(job))
  }

  claim lists_each_once(result.things, @things + emptied.things)

  // No thing is lost, and no job gains or loses its reason to fetch the box.
  claim every thing in @things { result.holds(thing.name) }
  claim every thing in emptied.things { result.holds(thing.name) }
  claim every job: Int {
    result.is_wanted(job) == (@is_wanted(job) or emptied.is_wanted(job))
  }

  Box {
    ..self,
    is_heavy: @is_heavy or emptied.is_heavy,
    is_fragile: @is_fragile or emptied.is_fragile,
    stars: stars_of_both(@stars, emptied.stars),
    things: listed_once(@things + emptied.things),
  }
}

// As in a box's form, two things are the same only if they're spelled exactly alike.
fn listed_once(things: [Thing]) -> List<Thing> {
  claim lists_each_once(result, things)

  var listed = List<Thing>()
  for thing in things {
    if listed.find_where(earlier => earlier.name == thing.name) is some(at) {
      listed[at].stars = stars_of_both(listed[at].stars, thing.stars)
    } else {
      listed.push(thing)
    }
  }

  listed
}

// Each name is there once, in the order of its first place, with just the stars that it had in any.
spec fn lists_each_once(listed: [Thing], things: [Thing]) -> Bool {
  listed.map(thing => thing.name) == first_of_each(things) and every thing in listed {
    every job: Int {
      thing.is_starred(job) == any it in things { it.name == thing.name and it.is_starred(job) }
    }
  }
}

spec fn first_of_each(things: [Thing]) -> [Text] {
  claim every name: Text {
    result.has(name) == any thing in things { thing.name == name }
  }

  claim result.all_distinct(name => name)

  last = things.last() else return []
  earlier = first_of_each(things[..things.size - 1])
  if earlier.has(last.name) { earlier } else { earlier + [last.name] }
}

fn stars_of_both(a: [Int], b: [Int]) -> List<Int> { a + b.filter(job => not a.has(job)) }
