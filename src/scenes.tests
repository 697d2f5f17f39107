// Small set-ups for the tests of every module.
import random
import ./crater { Crater, Direction, Site, Square, squares }
import ./duel { Duel }
import ./rules { Day, Gust, Position, Strength, sunset }

pub const open_ground = "..... ..... ..... ....."

pub fn square(label: Str) -> Square {
  squares.first_where(each_square => each_square.label() == label) else panic("no such square")
}

// A day on which the wind never changes.
pub fn steady_day(map: Str, toward: Direction, strength: Strength) -> Day {
  Day { crater: Crater.drawn(map), forecast: [Gust { toward, strength }; sunset] }
}

pub fn dawn(pip: Str, mo: Str) -> Position { Position.at_dawn(square(pip), square(mo)) }

// A match that hasn't begun, with any forecast and any two squares to start from.
pub fn random_start(site: Site, edit rng: random.Rng) -> Duel {
  var forecast = [Gust { toward: :east, strength: 1 }; sunset]
  for edit gust in forecast {
    gust = Gust { toward: Direction.all[rng.below(4)], strength: rng.between(1, 3) }
  }

  starts = rng.sample(site.crater().floor(), 2)
  Duel(Day { crater: site.crater(), forecast }, Position.at_dawn(starts[0], starts[1]))
}

// A finished match, in which the rovers mostly park and sometimes drive at random.
pub fn random_duel(site: Site, seed: u64) -> Duel {
  var rng = random.new(seed)
  var played = random_start(site, edit rng)
  while not played.now().is_over() {
    moves = played.now().legal_moves(played.day)
    played.play(if rng.below(4) > 0 { :park } else { moves[rng.below(moves.size)] })
  }

  played
}

pub const sample_count = 100

// The matches whose comics are read back. Every eighth one stops early, and the first has no moves.
pub fn sample(number: Int) -> (Site, Duel) {
  site = Site.all[number % Site.all.size]
  whole = random_duel(site, u64(number))
  if number % 8 > 0 { return (site, whole) }

  var unfinished = Duel(whole.day, whole.positions[0])
  for move in whole.moves.first_items(number / 8) { unfinished.play(move) }
  (site, unfinished)
}
