import ./commentary
import ./fixtures { sample_count }

// The moves that `solve` rates with these words, in its order.
fn rated(duel: Duel, worth: Str) -> Text {
  lines = commentary.analysis(duel).lines().filter(line => line.ends_with(" {worth}"))
  lines.filter_map(line => line.words().first().map(word => Text(word))).join(" ")
}

test "a hint lists all of the moves that solve rates best" {
  (_, whole) = fixtures.sample(each(0..sample_count))
  var duel = Duel(whole.day, whole.positions[0])
  for move in whole.moves {
    wins = rated(duel, "a forced win for {duel.now().mover().title}")
    draws = rated(duel, "a draw")
    expect hint(duel.day, duel.now()).text() == match (wins[..], draws[..]) {
      ("", "") => "Hint: nothing saves you now."
      ("", _) => "Hint (draw): {draws}"
      else => "Hint (win): {wins}"
    }

    duel.play(move)
  }
}
