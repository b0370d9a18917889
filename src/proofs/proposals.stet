part of proposals

spec fn is_for(search: Search, db: State) -> Bool {
  db.compressor == search.compressor
    and db.tools.row(search.choices.tool_id) is some(tool)
    and tool.is_in_service
    and tool.draw == search.draw
}

// The search only looks at the bookings and the sittings that are near a day's window.
proof fn room_nearby_is_enough(
  search: Search,
  db: State,
  found: [Sitting],
  others: [Stint],
  window: Span,
  next: Sitting,
) {
  require is_for(search, db)
  require agree_near(
    others,
    book_with(db, search.preparator_id, search.choices.tool_id, found),
    search.compressor,
    window,
  )
  require window.covers(next.span()) and search.now < window.start
  require db.hours.opens <= next.from and next.until <= db.hours.closes
  require next.day.day_number() <= search.now.floor_div(1440) + 90
  require has_room(others, search.stint(next.span()), search.compressor, next.span().start)
  claim may_follow(db, search.preparator_id, search.choices.tool_id, search.now, found, next)

  Search { preparator_id, choices, compressor, draw, now } = search
  wanted = stint_of(preparator_id, choices.tool_id, draw, next)
  whole = book_with(db, preparator_id, choices.tool_id, found)
  prove wanted == search.stint(next.span())
  prove agree_near(others, whole, compressor, wanted.span)
  prove may_book(others, compressor, db.hours, now, wanted, none)
  nearby_stints_decide(others, whole, compressor, db.hours, now, wanted, none)
}

proof fn picks_the_near_ones(search: Search, found: [Sitting], window: Span, reach: Span) {
  require every other: Span {
    other.overlaps(reach) == search.compressor.is_near(other, window)
  }

  spec picked = found.filter(it => it.span().overlaps(reach)).map(it => search.stint(it.span()))
  spec stints =
    found.map(it => stint_of(search.preparator_id, search.choices.tool_id, search.draw, it))
  claim agree_near(picked, stints, search.compressor, window)

  prove stints == found.map(it => search.stint(it.span()))
  prove picked == found.map(it => search.stint(it.span())).filter(it => it.span.overlaps(reach))
}
