// The ranges of the numbers that a caller passes in.
//
// `check_ranges` in hosts/cpp/shore.hpp repeats them, field by field, so change the two together.
// If it let through a number that's out of range here, burying that fossil would abort the caller.

// Ten kilometres. It's far beyond any real shore, and keeps the arithmetic from overflowing.
export const max_length = 10_000_000

// Millimetres.
pub type Length = Int where 0 <= it <= max_length

// Millimetres, for something that can't be empty.
pub type Extent = Int where 1 <= it <= max_length

export const max_hardness = 100

// How well something stands up to the sea. Twice the hardness wears half as fast. Clay is about 5,
// and limestone about 30.
pub type Hardness = Int where 1 <= it <= max_hardness

// A weight.
pub type Grams = Int where 1 <= it
