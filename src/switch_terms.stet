// What a switch is, and the terms on which it's allowed, for the claims to use.
import ../share/air { Stint }
import ../share/minutes { Minute, Span }
import ../share/terms { all_but, has_room }
import ./book { all_stints }
import ./state { Booking, State }

// The two bookings that `held` becomes. It gives none unless `held` is under way and goes on past
// the next mark, and the tool is another one that's in service.
pub spec fn parts_of(db: State, held: Booking, tool_id: Str, now: Minute) -> (Booking, Booking)? {
  Span { start, end } = held.stint.span
  at = now.floor_div(5) * 5 + 5
  tool = try db.tools.row(tool_id)
  if now < start or end <= at or tool_id == held.stint.tool_id or not tool.is_in_service {
    return none
  }

  first = Stint { ..held.stint, span: Span { start, end: at } }
  second = Stint { ..held.stint, tool_id, span: Span { start: at, end }, draw: tool.draw }
  (Booking { ..held, stint: first }, Booking { ..held, stint: second })
}

// Whether it's this user's booking, any job of its is open, and the whole book has room.
pub spec fn may_switch(db: State, user_id: Str, held: Booking, tool_id: Str, now: Minute) -> Bool {
  held.stint.preparator_id == user_id
    and (if held.job_id is some(job_id) {
      db.jobs.row(job_id) is some(job) and job.preparator_id == user_id and not job.is_ended
    })
    and parts_of(db, held, tool_id, now) is some((first, second))
    and db.compressor is some(compressor)
    and has_room(all_but(all_stints(db), held.stint) + [first.stint], second.stint, compressor, now)
}

pub spec fn is_at_work(db: State, user_id: Text, minute: Minute) -> Bool {
  any id: Text {
    db.bookings.row(id)?.stint is some(stint)
      and stint.preparator_id == user_id
      and stint.span.start <= minute < stint.span.end
  }
}
