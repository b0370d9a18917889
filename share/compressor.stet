// What the owner says about the compressor.
import json { Json }
import ./minutes { day_length, mark, Span }

// An amount of air, in litres a minute.
pub type Flow = Int where 1 <= it <= 100_000, "Enter a whole number of litres, from 1 to 100,000."

pub type RunLength = Int where mark <= it <= day_length, "Enter from 5 to 1,440 minutes."
pub type RestLength = Int where 1 <= it <= day_length, "Enter from 1 to 1,440 minutes."

pub data Compressor { supply: Flow, longest_run: RunLength, rest: RestLength }

// Everyone may see all of these figures, so the saved value is sent as it is.
pub Compressor is Json

// Whether less than a longest run and a rest lies between two spans. reach.stet proves that a stint
// which is any further from `span` can't matter to it.
pub spec fn Compressor.is_near(self, other: Span, span: Span) -> Bool {
  max(other.start - span.end, span.start - other.end) < @longest_run + @rest
}

// Gives the time around `span` in which another stint could matter to it.
pub fn Compressor.reach(self, span: Span) -> Span {
  claim every other: Span { other.overlaps(result) == @is_near(other, span) }

  margin = @longest_run + @rest
  Span { start: span.start - margin, end: span.end + margin }
}
