import ./computer

fn dealt(site: Site, seed: u64) -> Duel {
  var rng = random.new(seed)
  fair_start(site, edit rng)
}

test "a seed always deals the same day, with both rovers on the floor" {
  site = each(Site.all)
  seed = each(u64(0), 1, u64.max_value())
  start = dealt(site, seed)
  again = dealt(site, seed)
  expect start.day == again.day and start.positions == again.positions
  expect start.now().turns_played == 0
  expect [start.now().pip, start.now().mo].all(rover => site.crater().at(rover.square) == :floor)
}

test "most computer matches have a winner and some pelting" {
  var wins = 0, hits = 0
  for seed in 0..30 {
    var rng = random.new(seed)
    var played = fair_start(Site.all[seed % Site.all.size], edit rng)
    computer.finish(edit played, :canny, :canny, edit rng)
    if played.now().ending() != :draw { wins += 1 }
    for i, move in played.moves {
      if move == :park and played.positions[i].flight(played.day) == :hit { hits += 1 }
    }
  }

  expect wins > 15 and hits > 30
}
