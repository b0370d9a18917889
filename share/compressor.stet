// What the owner says about the compressor.
import json { Json }
import ./minutes { day_length, mark, Span }

// An amount of air, in litres a minute.
pub type Flow = Int where 1 <= it <= 100_000, "Enter a whole number of litres, from 1 to 100,000."

pub type RunLength = Int where mark <= it <= day_length, "Enter from 5 to 1,440 minutes."
pub type RestLength = Int where 1 <= it <= day_length, "Enter from 1 to 1,440 minutes."

pub data Compressor { supply: Flow, longest_run: RunLength, rest: RestLength }

// Everyone may see all of these figures, so the saved value is sent as it is.
pub Compressor is Json

// Gives the time around `span` in which another stint could matter to it. A run that goes on
// beyond this is already too long within it.
pub fn Compressor.reach(self, span: Span) -> Span {
  margin = @longest_run + @rest
  Span { start: span.start - margin, end: span.end + margin }
}
