// Tests the book against an owner's new figures or draw, and says which booking is in the way.
import calls
import ../share/air { Stint }
import ../share/compressor { Compressor }
import ../share/limits { strain }
import ../share/minutes { day_of, day_text, Minute, Span }
import ./account
import ./book
import ./sound_book { spares_the_compressor }
import ./state { State }

pub fn check_all_fit(db: State, now: Minute) {
  claim if db.compressor is not none { succeeds == spares_the_compressor(db, now) }

  compressor = db.compressor else return
  found = book.strain_from(db, compressor, now) else return
  strained = found.span().left_at(now) else panic("what's over isn't tested")
  Stint { preparator_id, span, .. } = stint_to_blame(db, compressor, strained, now)
  advice = if span.stage(now) is :coming {
    "Cancel it or have it moved first."
  } else {
    "It has begun, so finish it early, and try again once it's over."
  }

  fail calls.invalid(
    "{account.name_of(db, preparator_id)}'s booking on {day_text(day_of(span.start))}, "
      + "{span.text()}, would no longer fit. {found.explain(compressor)} {advice}"
  )
}

// Some of the stints in a strained time may only be beside the trouble. So this leaves them out one
// after another, and gives the one whose going ends it.
fn stint_to_blame(db: State, compressor: Compressor, strained: Span, now: Minute) -> Stint {
  nearby = book.stints_near(db, strained, compressor)
  over = nearby.filter(stint => stint.span.stage(now) is :over)
  suspects = nearby.filter(stint => stint.span.overlaps(strained))
  left_out = List
    .filled_by(suspects.size, count => count)
    .partition_point(
      count => strain(copy over + suspects[count..], compressor, strained) is not none
    )
  suspects[left_out - 1]
}
