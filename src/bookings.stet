// Making and changing bookings. Each mutation is one transaction, so of two people who want the
// last of the air, the second is judged with the first one's booking already in the book.
import calls
import server/backend { Tx }
import ../share/air { Stint }
import ../share/plan { out_of_order, Plan }
import ../share/schedule { Schedule }
import ./book
import ./state { Booking, State }
import ./wall_clock

export mutation reserve(edit db: State, edit tx: Tx, plan: Plan) -> Text {
  booking = checked_booking(db, tx, plan, replacing: none)
  id = tx.new_id()
  db.bookings.insert(id, booking)
  id
}

// Gives the caller's booking for this plan, or fails with the reason that they can't have it.
fn checked_booking(db: State, tx: Tx, plan: Plan, replacing: Stint? = none) -> Booking {
  compressor =
    db.compressor else fail calls.invalid("The owner hasn't entered the compressor's figures yet.")
  tool = db.tools.get(plan.tool_id) else fail calls.not_found("There's no such tool.")
  span = plan.span() else fail calls.invalid(out_of_order)
  wanted = Stint { preparator_id: tx.user_id, tool_id: plan.tool_id, span, draw: tool.draw }
  schedule = Schedule {
    compressor,
    hours: db.hours,
    now: wall_clock.minute_at(tx.now),
    stints: book.stints_near(db, span, compressor),
  }

  if schedule.refusal(wanted, replacing) is some(refusal) {
    fail calls.invalid(schedule.explain(refusal))
  }

  Booking { stint: wanted, specimen: plan.specimen }
}
