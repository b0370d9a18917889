// Adds up the air that's being drawn.
import json { Json }
import ./compressor { Flow }
import ./minutes { Minute, Span }

// One person at work with one tool. It's all that the rules need to know about a booking.
pub data Stint { preparator_id: Text, tool_id: Text, span: Span, draw: Flow }

// The whole workshop may see a stint, so the saved value is sent as it is.
pub Stint is Json

// What the claims mean by the air that's in use.
pub spec fn air_in_use(stints: [Stint], minute: Int) -> Int {
  stints.sum(stint => if stint.span.start <= minute < stint.span.end { stint.draw } else { 0 })
}

pub fn drawn_at(stints: [Stint], minute: Int) -> Int {
  claim result == air_in_use(stints, minute)

  stints.sum(stint => if stint.span.has(minute) { stint.draw } else { 0 })
}

pub data Peak { at: Minute, draw: Int }

// Finds the first minute of `during` in which the most air is drawn. The total only rises when a
// stint starts, so those are the only minutes to try.
pub fn peak(stints: [Stint], during: Span) -> Peak {
  claim during.has(result.at) and result.draw == air_in_use(stints, result.at)
  claim every minute in during.start..during.end { air_in_use(stints, minute) <= result.draw }

  var highest = Peak { at: during.start, draw: drawn_at(stints, during.start) }
  for stint in stints {
    at = stint.span.start
    if not during.has(at) { continue }
    draw = drawn_at(stints, at)
    if draw > highest.draw or (draw == highest.draw and at < highest.at) {
      highest = Peak { at, draw }
    }
  }

  prove every minute in during.start..during.end { air_in_use(stints, minute) <= highest.draw } by {
    only_rises_at_a_start(stints, during, highest.draw, minute)
  }

  highest
}

proof fn only_rises_at_a_start(stints: [Stint], during: Span, most: Int, minute: Int) {
  require during.has(minute) and air_in_use(stints, during.start) <= most
  require every stint in stints {
    if during.has(stint.span.start) { air_in_use(stints, stint.span.start) <= most }
  }

  claim air_in_use(stints, minute) <= most
  decreases minute - during.start

  if minute > during.start and not stints.any(stint => stint.span.start == minute) {
    only_rises_at_a_start(stints, during, most, minute - 1)

    // Nothing starts in this minute, so it draws no more than the one before.
    prove air_in_use(stints, minute) <= air_in_use(stints, minute - 1)
  }
}
