// The things that a box's form lists, and what she does to them there.
import ./boxes { Box }

// A thing as a box's form lists it. `first_names` are the things that it stands for, as they were
// called when the form opened. One that she has added has none.
pub data Entry { name: Text, first_names: List<Text> = [] }

pub fn entries_of(box: Box) -> List<Entry> {
  box.things.map(thing => Entry { name: thing.name, first_names: [thing.name] })
}

// The things that some typed or pasted text comes to. The form's MultiSelect ends them in the same
// way, but doesn't tell of one that's listed already.
pub fn names_in(text: Str) -> List<Text> {
  var names = List<Text>(), name = "", is_quoted = false
  for char in "{text}\n".chars {
    if char is '\n' | '\r' or (char is ',' | ';' | '\t' and not is_quoted) {
      if not name.is_blank() { names.push(name.trim()) }
      name.clear()
      is_quoted = false
    } else {
      name.push_char(char)
      if char == '"' { is_quoted = not is_quoted }
    }
  }

  names
}

// The form's list once it has just these names. Those that are new to it go last.
pub fn relisted(entries: [Entry], names: [Text]) -> List<Entry> {
  claim every name: Text { lists(result, name) == names.has(name) }
  claim every entry in entries { result.has(entry) == names.has(entry.name) }
  claim every entry in result { entries.has(entry) or entry == Entry { name: entry.name } }

  added = names.filter(name => not lists(entries, name)).map(name => Entry { name })
  entries.filter(entry => names.has(entry.name)) + added
}

// A correction that came to several things has made the rest of them new, and they follow it. If
// `to` is listed already, that entry stands for both.
pub fn with_correction(entries: [Entry], was: Entry, to: Text, rest: [Text]) -> List<Entry> {
  claim every name: Text {
    lists(result, name)
      == (name == to or rest.has(name) or (name != was.name and lists(entries, name)))
  }

  // What the corrected entry stood for goes to its new name, and no other gains or loses anything.
  claim every name: Text {
    every first: Text {
      carries(result, name, first)
        == ((name == to and was.first_names.has(first))
          or (name != was.name and carries(entries, name, first)))
    }
  }

  var listed = entries.filter(entry => entry.name != was.name)
  if not lists(listed, to) {
    place = entries.find_where(entry => entry.name == was.name) else listed.size
    listed.insert(place, Entry { name: to })
  }

  var at = listed.find_where(entry => entry.name == to) else panic("it was just listed")
  listed[at].first_names += was.first_names
  for name in rest {
    if lists(listed, name) { continue }
    at += 1
    listed.insert(at, Entry { name })
  }

  listed
}

fn lists(entries: [Entry], name: Str) -> Bool { entries.any(entry => entry.name == name) }

// Whether the entry of this name stands for the thing that was first called `first`.
spec fn carries(entries: [Entry], name: Text, first: Text) -> Bool {
  any entry in entries { entry.name == name and entry.first_names.has(first) }
}
