// When two names count as the same, for people and for tools.
import unicode
import ./state { State, UserName }

// Pasted text can bring characters that don't show, such as a mark for the direction of writing.
pub fn visible_key(name: Str) -> Text {
  var visible = ""
  for character in name.chars {
    if not unicode.is_default_ignorable(character) { visible.push_char(character) }
  }

  unicode.name_key(visible)
}

pub const taken: Literal = "Someone else has that name. Add a surname or an initial."

// Whether this person may be given `name`. They may always respell the one that they have.
pub fn is_free(db: State, id: Str, name: UserName) -> Bool {
  claim result
    == (not differ(db.names.row(id), name)
      or every other_id: Text { other_id == id or differ(db.names.row(other_id), name) })

  key = visible_key(name)
  if db.names.get(id) is some(own) and visible_key(own) == key { return true }
  db.names.all().values().all(other => visible_key(other) != key)
}

// Someone who has no name differs from everyone.
spec fn differ(one: UserName?, other: UserName?) -> Bool {
  (some(name), some(other_name)) = (one, other) else return true
  if visible_key(name) returns key {
    if visible_key(other_name) returns other_key { key != other_key }
  }
}

// Any two people whose names differed before a change still have different names after it.
pub spec fn makes_no_namesakes(before: State, after: State) -> Bool {
  every id: Text {
    every other_id: Text {
      if id != other_id and differ(before.names.row(id), before.names.row(other_id)) {
        differ(after.names.row(id), after.names.row(other_id))
      }
    }
  }
}
