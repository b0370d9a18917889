// Decides whether a booking can be made. The server asks before it saves, and the page asks as
// someone chooses, so both give the same answer in the same words.
import json { Json }
import time { Date }
import ./air { Stint }
import ./compressor { Compressor }
import ./limits { is_within_limits, strain, Strain }
import ./minutes { clock_text, ClockTime, day_length, last_mark, midnight, Minute, Span, time_text }
import ./terms

pub const days_ahead = 90

pub data Hours { opens: ClockTime, closes: ClockTime }
  where opens < closes, "The workshop has to close later than it opens."

pub Hours is Json

pub fn Hours.text(self) -> Text { "{clock_text(@opens)}–{clock_text(@closes)}" }

pub fn Hours.on(self, day: Date) -> Span {
  Span { start: midnight(day) + @opens, end: midnight(day) + @closes }
}

fn Hours.cover(self, span: Span) -> Bool {
  from = span.start.floor_mod(day_length)
  @opens <= from and from + span.length() <= @closes
}

// A part of the book. It has to have every stint that's within the compressor's reach of what's
// asked, and then it answers as the whole book would (terms.nearby_stints_decide).
pub data Schedule { compressor: Compressor, hours: Hours, now: Minute, stints: List<Stint> }

pub type Refusal =
  | has_passed
  | has_begun
  | too_far_ahead
  | closed
  | tool_taken(Span)
  | already_working(Span)
  | strained(Strain)

// Says why `wanted` can't be booked, if it can't. For a change, `replacing` is the stint as it is.
pub fn Schedule.refusal(self, wanted: Stint, replacing: Stint? = none) -> Refusal? {
  claim (result is none) == terms.may_book(@stints, @compressor, @hours, @now, wanted, replacing)

  // The reason that's given is true.
  spec others = terms.all_but(@stints, replacing)
  claim if result is some(reason) {
    match reason {
      :has_passed => not terms.leaves_the_past(wanted, replacing, @now)
      :has_begun => not terms.leaves_the_past(wanted, replacing, @now)
        and replacing is some(begun)
        and begun.span.has(@now)
      :too_far_ahead => not terms.is_soon_enough(wanted.span, @now)
      :closed => not terms.is_open_or_held(wanted.span, replacing, @hours)
      :tool_taken(span) => span.overlaps(wanted.span) and any other in others {
        other.span == span
          and other.tool_id == wanted.tool_id
          and other.preparator_id != wanted.preparator_id
      }
      :already_working(span) => span.overlaps(wanted.span) and any other in others {
        other.span == span and other.preparator_id == wanted.preparator_id
      }
      :strained(_) => wanted.span.left_at(@now) is some(time_left)
        and not is_within_limits(others + [wanted], @compressor, time_left)
    }
  }

  // These are the harms, a minute at a time. Nobody gains or loses a minute that's five or more in
  // the past, or is given one when the workshop is shut.
  claim if result is none {
    every minute: Minute {
      had = replacing is some(held) and held.span.has(minute)
      has = wanted.span.has(minute)
      (if minute <= @now - 5 { has == had })
        and if has and not had { @hours.opens <= minute.floor_mod(24 * 60) < @hours.closes }
    }
  }

  if @timing_refusal(wanted, replacing) is some(refusal) { return refusal }
  clash(@without(replacing), wanted, @compressor, @now)
}

// No two stints are equal, since they would need the same tool at once.
pub fn Schedule.without(self, left_out: Stint?) -> List<Stint> {
  @stints.filter(stint => some(stint) != left_out)
}

fn Schedule.timing_refusal(self, wanted: Stint, replacing: Stint?) -> Refusal? {
  span = wanted.span
  if span.end <= @now { return :has_passed }
  if replacing is some(begun) and begun.span.start <= @now {
    if begun.span.end <= @now { return :has_passed }
    if span.start != begun.span.start or wanted.tool_id != begun.tool_id { return :has_begun }
  } else if span.start < last_mark(@now) {
    return :has_passed
  }

  if span.start.floor_div(day_length) - @now.floor_div(day_length) > days_ahead {
    return :too_far_ahead
  }

  // Someone keeps the time that they have, even if the hours have changed since they booked it.
  is_held = replacing is some(held) and held.span.covers(span)
  if is_held or @hours.cover(span) { none } else { :closed }
}

// Says what `wanted` would run into among the other stints, if anything. Minutes that have gone by
// aren't tested, since the owner may have lowered the supply since then.
fn clash(others: [Stint], wanted: Stint, compressor: Compressor, now: Minute) -> Refusal? {
  require now < wanted.span.end
  claim (result is none) == terms.has_room(others, wanted, compressor, now)

  if double_booking(others, wanted) is some(refusal) { return refusal }
  :strained(try strain(others + [wanted], compressor, try wanted.span.left_at(now)))
}

pub fn double_booking(others: [Stint], wanted: Stint) -> Refusal? {
  for other in others {
    if not other.span.overlaps(wanted.span) { continue }
    if other.preparator_id == wanted.preparator_id { return :already_working(other.span) }
    if other.tool_id == wanted.tool_id { return :tool_taken(other.span) }
  }

  none
}

pub fn Schedule.explain(self, refusal: Refusal) -> Text {
  match refusal {
    :has_passed => "That time has passed. It's {time_text(@now)} at the workshop."
    :has_begun => "This booking has begun, so its tool and its start can't be changed."
    :too_far_ahead => "The book only goes {days_ahead} days ahead."
    :closed => "The workshop is only open {@hours.text()}."
    :tool_taken(span) => "Someone else has that tool {span.text()}."
    :already_working(span) => "You already have a booking {span.text()}."
    :strained(how) => how.explain(@compressor)
  }
}
