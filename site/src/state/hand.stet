// What the person at the screen is looking at and trying out. None of it is a move.

// The place in the round's log of the clue that the pointer or the focus is on.
pub var spotlight: Int? = none

pub fn light(clue: Int?) { @spotlight = clue }
