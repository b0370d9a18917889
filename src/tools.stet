// The workshop's air tools. Everyone can see them, and the owner keeps the list.
import calls { Edit }
import fields
import server/backend { Tx, User }
import ../share/air { Stint }
import ../share/compressor { Flow }
import ../share/minutes { end_text, Minute }
import ../share/plan { Remark }
import ./access
import ./account
import ./book
import ./booking_rules
import ./bookings
import ./in_the_way
import ./names { visible_key }
import ./sound_book { matches_the_tools }
import ./state { Booking, State, ToolName }
import ./wall_clock

pub data ToolDetails { name: ToolName, purpose: Remark, draw: Flow }
pub data Tool { key id: Text, details: ToolDetails, is_in_service: Bool }

pub Tool is fields.Fields

fn shown(id: Str, saved: state.Tool) -> Tool {
  details = ToolDetails { name: saved.name, purpose: saved.purpose, draw: saved.draw }
  Tool { id, details, is_in_service: saved.is_in_service }
}

pub fn name_of(db: State, id: Str) -> Text {
  db.tools.get(id)?.name else panic("tools are never removed")
}

// Gives the tools in the order that they were added.
pub fn all(db: State) -> List<Tool> { db.tools.all().map(row => shown(row.key(), row.value())) }

export query list(_user: User, db: State) -> List<Tool> { all(db) }

export mutation add(user: User, edit db: State, edit tx: Tx, details: ToolDetails) -> Text {
  access.check_owner(user)
  id = tx.new_id()
  check_name_is_free(db, id, details.name)
  ToolDetails { name, purpose, draw } = details
  db.tools.insert(id, state.Tool { name, purpose, draw })
  check_bookings_agree(db, wall_clock.minute_at(tx.now))
  id
}

export mutation change(
  user: User,
  edit db: State,
  edit tx: Tx,
  id: Text,
  edited: Edit<ToolDetails>,
) -> ToolDetails {
  saved = access.tool_to_change(db, user, id)
  details = edited.over(shown(id, saved).details)
  check_name_is_free(db, id, details.name)
  ToolDetails { name, purpose, draw } = details
  db.tools.put(id, state.Tool { ..saved, name, purpose, draw })
  if draw != saved.draw { apply_draw(edit db, id, draw, wall_clock.minute_at(tx.now)) }
  if details != shown(id, saved).details { check_bookings_agree(db, wall_clock.minute_at(tx.now)) }
  details
}

fn apply_draw(edit db: State, tool_id: Str, draw: Flow, now: Minute) {
  claim if succeeds {
    every id: Text {
      db.bookings.row(id) == with_draw((old db).bookings.row(id), tool_id, draw, now)
    }
  }

  check_is_idle(db, tool_id, now)
  unfinished = book.unfinished(db, now)
  for done, (id, booking) in unfinished {
    invariant every other_id: Text {
      held = (old db).bookings.row(other_id)
      db.bookings.row(other_id) == held
        or db.bookings.row(other_id) == with_draw(held, tool_id, draw, now)
    }

    invariant every i in 0..done {
      db.bookings.row(unfinished[i].0) == with_draw(unfinished[i].1, tool_id, draw, now)
    }

    if booking.stint.tool_id == tool_id {
      _ = db.bookings.update(id, it => { it.stint.draw = draw })
    }
  }

  in_the_way.check_all_fit(db, now)
}

spec fn with_draw(held: Booking?, tool_id: Str, draw: Flow, now: Minute) -> Booking? {
  booking = try held
  if booking.stint.tool_id != tool_id or booking.stint.span.end <= now { return booking }
  Booking { ..booking, stint: Stint { ..booking.stint, draw } }
}

export mutation set_in_service(
  user: User,
  edit db: State,
  edit tx: Tx,
  id: Text,
  is_in_service: Bool,
) {
  saved = access.tool_to_change(db, user, id)
  db.tools.put(id, state.Tool { ..saved, is_in_service })
  now = wall_clock.minute_at(tx.now)
  if not is_in_service {
    check_is_idle(db, id, now)
    bookings.cancel_coming(edit db, tx, :tool_withdrawn, it => it.stint.tool_id == id)
  }

  if is_in_service != saved.is_in_service { check_bookings_agree(db, now) }
}

// If the clock has been set back, work that was over when its tool changed counts as coming again.
fn check_bookings_agree(db: State, now: Minute) {
  claim succeeds == matches_the_tools(db, now)

  if not booking_rules.all_agree(db, now) {
    fail calls.invalid("The tools can't be changed just now. Check the server's clock.")
  }
}

fn check_is_idle(db: State, tool_id: Str, now: Minute) {
  claim succeeds == every id: Text {
    if db.bookings.row(id)?.stint is some(held) and held.tool_id == tool_id {
      not held.span.has(now)
    }
  }

  for (_, booking) in book.unfinished(db, now) {
    stint = booking.stint
    if stint.tool_id == tool_id and stint.span.has(now) {
      fail calls.invalid(
        "{account.name_of(db, stint.preparator_id)} is using it until {end_text(stint.span.end)}. "
          + "Try again after that, or finish their booking early."
      )
    }
  }
}

fn check_name_is_free(db: State, id: Str, name: Str) {
  for row in db.tools.all() {
    if row.key() != id and visible_key(row.value().name) == visible_key(name) {
      fail calls.invalid(
        "Another tool has that name. Add a number to tell them apart.",
        field: "name",
      )
    }
  }
}
