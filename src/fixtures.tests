// Small set-ups for the tests of every module.
import markup
import random
import ./clay
import ./crater { Crater, Direction, Site, Square, squares }
import ./duel { Duel }
import ./handicap { Handicap }
import ./notation
import ./reader { View }
import ./rules { Day, Gust, Position, Strength, sunset }

pub const open_ground = "..... ..... ..... ....."

// Rows 1 and 4, with a wall between them. A rover in each can't reach the other, so it's a race.
pub const two_lanes = "..... ##### ##### ....."

pub fn square(label: Str) -> Square {
  squares.first_where(each_square => each_square.label() == label) else panic("no such square")
}

// A day on which the wind never changes.
pub fn steady_day(map: Str, toward: Direction, strength: Strength) -> Day {
  Day { crater: Crater.drawn(map), forecast: [Gust { toward, strength }; sunset] }
}

pub fn dawn(pip: Str, mo: Str, dust: Handicap = Handicap {}) -> Position {
  Position.at_dawn(square(pip), square(mo), dust)
}

// A match of the moves in a string such as "park e2".
pub fn scripted_duel(day: Day, start: Position, moves: Str) -> Duel {
  var played = Duel(day, start)
  for word in moves.words() { played.play(notation.read(word) else panic("not a move")) }
  played
}

// Four lumps each comes last.
pub const handicaps: List<Handicap> =
  List.filled_by(16, i => Handicap { pip: 1 + i / 4, mo: 1 + i % 4 })

// A match that hasn't begun, with any forecast and any two squares to start from.
pub fn random_start(site: Site, edit rng: random.Rng, dust: Handicap = Handicap {}) -> Duel {
  var forecast = [Gust { toward: :east, strength: 1 }; sunset]
  for edit gust in forecast {
    gust = Gust { toward: Direction.all[rng.below(4)], strength: rng.between(1, 3) }
  }

  starts = rng.sample(site.crater().floor(), 2)
  Duel(Day { crater: site.crater(), forecast }, Position.at_dawn(starts[0], starts[1], dust))
}

// A finished match, in which the rovers mostly park and sometimes drive at random.
pub fn random_duel(site: Site, seed: u64, dust: Handicap = Handicap {}) -> Duel {
  var rng = random.new(seed)
  var played = random_start(site, edit rng, dust)
  while not played.now().is_over() {
    moves = played.now().legal_moves(played.day)
    played.play(if rng.below(4) > 0 { :park } else { moves[rng.below(moves.size)] })
  }

  played
}

// In each run of `sample_count` samples, the first `fully_loaded` start with four lumps each, and
// the rest have each of the other handicaps twice.
const fully_loaded = 100
pub const sample_count = fully_loaded + 2 * 15

// The matches whose comics are read back. Every eighth one stops early, and the first has no moves.
pub fn sample(number: Int) -> (Site, Duel) {
  site = Site.all[number % Site.all.size]
  extra = number % sample_count - fully_loaded
  whole = random_duel(site, u64(number), if extra < 0 { Handicap {} } else { handicaps[extra / 2] })
  if number % 8 > 0 { return (site, whole) }

  var unfinished = Duel(whole.day, whole.positions[0])
  for move in whole.moves.first_items(number / 8) { unfinished.play(move) }
  (site, unfinished)
}

// Reads one picture back, as if it were the only panel of a comic in this crater.
pub fn read_picture(crater: Crater, picture: Html) -> View {
  reader.read("{clay.crater_model(crater).text()}<g class='panel'>{picture.text()}</g>").panels[0]
}
