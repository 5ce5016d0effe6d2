// The things that a box's form lists, and what she does to them there.
import ./boxes { Box }

// A thing as a box's form lists it. `first_names` are the things that it stands for, as they were
// called when the form opened. One that she has added has none.
pub data Entry { name: Text, first_names: List<Text> = [] }

// What's in the field for things, and the entry that it's a correction of, if any.
pub data Typing { text: Text = "", corrects: Entry? = none }

// All that she has done to the things since the form opened. `entered` has each name that she has
// entered, even one that was listed already, so that Save keeps it whatever another tab has done.
pub type Listing {
  pub readonly entries: List<Entry>,
  pub readonly entered: List<Text> = [],
  pub readonly typing: Typing = Typing {},
}

pub fn Listing.new(box: Box) -> Listing {
  Listing {
    entries: box.things.map(thing => Entry { name: thing.name, first_names: [thing.name] }),
  }
}

pub fn Listing.names(self) -> List<Text> { @entries.map(entry => entry.name) }

// Whether the field has typing that would be lost with the form. A thing that she has clicked to
// correct, and hasn't altered, isn't that.
pub fn Listing.has_unentered_text(self) -> Bool { @typing.text != (@typing.corrects?.name else "") }

// What can happen to the things. Entering some is two changes, in this order: `entered` passes on
// what a corrected thing stood for, while it's still listed, and then `relisted` adds the new ones.
pub type Change =
  | typed(Text)  // She has changed the field's text, and that has ended no thing.
  | entered(names: List<Text>, left: Text)  // She has ended these things, and this text is left.
  | refilled(Text)  // The field has been emptied, or given a thing's name to be corrected.
  | relisted(List<Text>)  // The list now has just these names.
  | escaped  // She has called off a correction that she hadn't begun to type.
  | left_field

pub fn Listing.follow(edit self, change: Change) {
  match change {
    :typed(text) => @typing.text = text
    :entered(names, left) => {
      if @typing.corrects is some(was) {
        @entries = with_correction(@entries, was, names[0], names[1..])
      }

      @entered += names
      @typing = Typing { text: left }
    }
    :refilled(text) => {
      @typing = Typing { text, corrects: @entries.first_where(entry => entry.name == text) }
    }
    :relisted(names) => @entries = relisted(@entries, names)
    :escaped => @typing = Typing {}

    // A comma with nothing before it takes the thing that's being corrected off the list. The
    // correction still goes on, until she leaves the field empty.
    :left_field => {
      is_off_list = @typing.corrects is some(was) and not @entries.has(was)
      if is_off_list and @typing.text.is_empty() { @typing = Typing {} }
    }
  }
}

// What it means that the field now holds `left`. If she has just typed or pasted, `unsplit` is the
// text that she made. Any things that were in the field and aren't left have been entered.
pub fn Listing.change_to(self, left: Str, unsplit: Text?) -> Change {
  names = names_in(unsplit else @typing.text)
  ended = names.size - names_in(left).size
  if ended > 0 { return :entered(names[..ended], left) }
  if unsplit is none { :refilled(left) } else { :typed(left) }
}

// The things that some typed or pasted text comes to. This is a copy of MultiSelect's rule, which
// is needed because it doesn't tell of a name that's listed already. A generated test in
// correcting.tests compares the two.
fn names_in(text: Str) -> List<Text> {
  var names = List<Text>(), name = "", is_quoted = false
  for char in "{text}\n".chars {
    if char is '\n' | '\r' or (char is ',' | ';' | '\t' and not is_quoted) {
      if not name.is_blank() { names.push(name.trim()) }
      name.clear()
      is_quoted = false
    } else {
      name.push_char(char)
      if char == '"' { is_quoted = not is_quoted }
    }
  }

  names
}

// The form's list once it has just these names. Those that are new to it go last.
fn relisted(entries: [Entry], names: [Text]) -> List<Entry> {
  claim every name: Text { lists(result, name) == names.has(name) }
  claim every entry in entries { result.has(entry) == names.has(entry.name) }
  claim every entry in result { entries.has(entry) or entry == Entry { name: entry.name } }

  added = names.filter(name => not lists(entries, name)).map(name => Entry { name })
  entries.filter(entry => names.has(entry.name)) + added
}

// A correction that came to several things has made the rest of them new, and they follow it. If
// `to` is listed already, that entry stands for both.
fn with_correction(entries: [Entry], was: Entry, to: Text, rest: [Text]) -> List<Entry> {
  claim every name: Text {
    lists(result, name)
      == (name == to or rest.has(name) or (name != was.name and lists(entries, name)))
  }

  // What the corrected entry stood for goes to its new name, and no other gains or loses anything.
  claim every name: Text {
    every first: Text {
      carries(result, name, first)
        == ((name == to and was.first_names.has(first))
          or (name != was.name and carries(entries, name, first)))
    }
  }

  var listed = entries.filter(entry => entry.name != was.name)
  if not lists(listed, to) {
    place = entries.find_where(entry => entry.name == was.name) else listed.size
    listed.insert(place, Entry { name: to })
  }

  var at = listed.find_where(entry => entry.name == to) else panic("it was just listed")
  listed[at].first_names += was.first_names
  for name in rest {
    if lists(listed, name) { continue }
    at += 1
    listed.insert(at, Entry { name })
  }

  listed
}

fn lists(entries: [Entry], name: Str) -> Bool { entries.any(entry => entry.name == name) }

// Whether the entry of this name stands for the thing that was first called `first`.
spec fn carries(entries: [Entry], name: Text, first: Text) -> Bool {
  any entry in entries { entry.name == name and entry.first_names.has(first) }
}
