import ./crater { Site }
import ./deal
import ./scenes { sample_count }

// The moves that `solve` rates with these words, in its order.
fn rated(duel: Duel, worth: Str) -> Text {
  lines = commentary.analysis(duel).lines().filter(line => line.ends_with(" {worth}"))
  lines.filter_map(line => line.words().first().map(word => Text(word))).join(" ")
}

test "a hint lists all of the moves that solve rates best" {
  (_, whole) = scenes.sample(each(0..sample_count))
  var duel = Duel(whole.day, whole.positions[0])
  for move in whole.moves {
    wins = rated(duel, "a forced win for {duel.now().mover().title}")
    draws = rated(duel, "a draw")
    expect hint(duel.day, duel.now()).text() == match (wins[..], draws[..]) {
      ("", "") => "Hint: nothing saves you now."
      ("", _) => "Hint (draw): {draws}"
      else => "Hint (win): {wins}"
    }

    duel.play(move)
  }
}

test "whoever types what the hints say from dawn never loses" {
  (site, player, skill) = (each(Site.all), each(Player.all), each(Skill.all))
  var rng = random.new(each(0, 1))
  var (game, _) = begin(deal.fair_start(site, edit rng), player, Rival { skill, rng })
  while game.stage == :players_turn {
    printed = game.answer(request("hint"))
    (_, some(moves)) = printed.lines()[0].cut_text("): ") else panic("the hint has no moves")
    _ = game.answer(request(rng.choice(moves.words().list())))
  }

  expect game.duel.now().is_over() and game.duel.now().ending() != :won(player.rival())
}
