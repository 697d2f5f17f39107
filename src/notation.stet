// How moves are typed: "park", or a direction's letter and a distance, as in "e2".
import ./crater { Direction }
import ./rules { Distance, Move }

pub fn write(move: Move) -> Text {
  match move {
    :park => "park"
    :drive(direction, distance) => "{direction.letter}{distance}"
  }
}

pub fn write_all(moves: [Move]) -> Text { moves.map(move => write(move)).join(" ") }

// The reason that's given for a word that isn't a move.
pub const reminder = "a move is park, or n, e, s or w and a distance from 1 to 6"

// Also accepts "p" for "park", and capitals.
pub fn read(word: Str) -> Move? {
  lower = word.lower_ascii()
  if lower == "park" or lower == "p" { return :park }
  direction = try Direction.all.first_where(way => lower.starts_with(way.letter))
  distance = try lower[direction.letter.size..].parse_digits(10)
  :drive(direction, try Distance.of(distance))
}

test "a move reads back as it was written" (move: Move) { expect read(write(move)) == move }

test "any word is a move or is refused" (word: Text) { _ = read(word) }

expect write_all([:park, :drive(:west, 3)]) == "park w3"
expect read("P") == :park and read("N2") == :drive(:north, 2)
expect read(each("", "e", "e0", "e7", "e-1", "x1", "2e", "é1", "e99999999999999999999")) is none
