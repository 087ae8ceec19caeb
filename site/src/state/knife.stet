// The knife, with which someone hunts for a cut of their own.
import ../rules/plane { Dot }
import ./hand
import ./spinner

pub live is_out = hand.tool == :knife

// The piece that it cuts.
pub live piece = spinner.watched_split.piece
live dots: List<Dot> = @piece.crowd.cats + @piece.crowd.dogs
live ids = Set.of(@dots.map(dot => dot.id))

pub fn dims(id: Int) -> Bool { @is_out and not @ids.has(id) }
