// What the owner says about the compressor.

// An amount of air, in litres a minute.
pub type Flow = Int where 1 <= it <= 100_000, "Enter a whole number of litres, from 1 to 100,000."
