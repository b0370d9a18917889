part of jobs

// Whether every booking is as it was, apart from new ones for this job and its specimen.
spec fn only_adds_sittings(before: State, after: State, job_id: Str, specimen: Str) -> Bool {
  every id: Text {
    after.bookings.row(id) == before.bookings.row(id)
      or (before.bookings.row(id) is none
        and after.bookings.row(id) is some(added)
        and added.job_id == job_id
        and added.specimen == specimen)
  }
}

// It doesn't matter whether the earlier sittings have been saved, or are only counted as booked.
proof fn follows_just_if_allowed(
  first: State,
  db: State,
  user_id: Str,
  tool_id: Str,
  now: Minute,
  earlier: [Sitting],
  next: Sitting,
) {
  require is_permutation(book.all_stints(db), book_with(first, user_id, tool_id, earlier))
  claim if first.compressor is some(compressor)
      and first.tools.row(tool_id) is some(tool)
      and tool.is_in_service {
    wanted = stint_of(user_id, tool_id, tool.draw, next)
    may_follow(first, user_id, tool_id, now, earlier, next)
      == may_book(book.all_stints(db), compressor, first.hours, now, wanted, none)
  }

  figures = first.compressor else return
  draw = first.tools.row(tool_id)?.draw else return
  nearby_stints_decide(
    book.all_stints(db),
    book_with(first, user_id, tool_id, earlier),
    figures,
    first.hours,
    now,
    stint_of(user_id, tool_id, draw, next),
    none,
  )
}

spec fn time_for(db: State, job_id: Text) -> Int { book.minutes_for(db.bookings.entries(), job_id) }
