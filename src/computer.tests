import ./crater { Site }
import ./fixtures { dawn, open_ground, random_start, steady_day, two_lanes }
import ./rules { Ending, Player }

test "even a dozy rover takes a free shot" (seed: u64) {
  var rng = random.new(seed), solver = Solver(steady_day(open_ground, :east, 2))
  expect choose(edit solver, dawn("a1", "c1"), :dozy, edit rng) == :park
}

test "a canny rover leaves the rim, where parking gets it nowhere" (seed: u64) {
  var rng = random.new(seed), solver = Solver(steady_day(two_lanes, :east, 1))
  expect choose(edit solver, dawn("e1", "a4"), :canny, edit rng) is :drive(:west, _)
}

test "a perfect rover never does worse than the solver's verdict" (
  site: Site,
  seed: u64,
  rival: Skill,
  is_pip: Bool,
) {
  var rng = random.new(seed)
  var played = random_start(site, edit rng), solver = Solver(played.day)
  verdict = solver.verdict(played.now())
  (pip, mo) = if is_pip { (Skill.perfect, rival) } else { (rival, Skill.perfect) }
  finish(edit played, pip, mo, edit rng)

  ending = played.now().ending() else panic("the match is over")
  me: Player = if is_pip { :pip } else { :mo }
  expect points(ending, me) >= points(verdict, me)
}

fn points(ending: Ending, player: Player) -> Int {
  match ending {
    :won(winner) => if winner == player { 2 } else { 0 }
    :draw => 1
  }
}
