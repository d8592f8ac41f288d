// Lengths of simulated time, which moves in whole milliseconds.
import random

pub type Millis = Size

pub type Interval = Millis where it >= 1

// The times that a message's delay or an election timeout is drawn from, with both ends.
pub data TimeRange { shortest: Millis, longest: Millis } where 1 <= shortest <= longest

pub fn TimeRange.draw(self, edit rng: random.Rng) -> Millis { rng.between(@shortest, @longest) }
