// The workshop's air tools. Everyone can see them, and the owner keeps the list.
import calls
import unicode
import server/backend { Tx, User }
import ../share/compressor { Flow }
import ../share/plan { Remark }
import ./access
import ./state { State, ToolName }

pub data ToolDetails { name: ToolName, purpose: Remark, draw: Flow }
pub data Tool { key id: Text, details: ToolDetails }

fn shown(id: Str, saved: state.Tool) -> Tool {
  Tool { id, details: ToolDetails { name: saved.name, purpose: saved.purpose, draw: saved.draw } }
}

pub fn name_of(db: State, id: Str) -> Text {
  db.tools.get(id)?.name else panic("tools are never removed")
}

// Gives the tools in the order that they were added.
pub fn all(db: State) -> List<Tool> { db.tools.all().map(row => shown(row.key(), row.value())) }

export query list(_user: User, db: State) -> List<Tool> { all(db) }

export mutation add(user: User, edit db: State, edit tx: Tx, details: ToolDetails) -> Text {
  access.check_owner(user)
  id = tx.new_id()
  check_name_is_free(db, id, details.name)
  ToolDetails { name, purpose, draw } = details
  db.tools.insert(id, state.Tool { name, purpose, draw })
  id
}

fn check_name_is_free(db: State, id: Str, name: Str) {
  for row in db.tools.all() {
    if row.key() != id and unicode.name_key(row.value().name) == unicode.name_key(name) {
      fail calls.invalid(
        "Another tool has that name. Add a number to tell them apart.",
        field: "name",
      )
    }
  }
}
