// These tests run the real main on a simulated machine.
import server/scenarios { CommandResult, run_command }

fn with_tool(scene: fn()) { scenarios.run(main, autostart: false, scene) }

const first_match = "e1 park s2 e1 park s1 park park park park park"

test "a watched match can be replayed from its moves" with scenarios {
  with_tool(() => {
    watched = run_command("watch")
    expect watched.exit_code == 0 and watched.stdout.contains("Moves: {first_match}\n")
    expect watched.stdout.contains("Mo threw it away on turn 2, with park.\n")
    expect run_command("play {first_match}") == watched
  })
}

test "the options choose the day and the players" with scenarios {
  with_tool(() => {
    expect run_command("play --seed 2").stdout != run_command("play").stdout
    expect run_command("play --crater boot") == run_command("play")
    expect run_command("play --crater bowl").stdout != run_command("play").stdout
    expect run_command("watch --pip perfect --mo perfect").stdout.contains("It's a draw.")
    expect run_command("watch park --mo perfect").stdout.contains("Pip threw it away on turn 1")
  })
}

test "solve rates the moves from where the supplied ones stop" with scenarios {
  with_tool(() => {
    expect run_command("solve").stdout.contains("It's Pip's turn. With best play it's a draw.\n")
    expect run_command("solve park").stdout.ends_with("""
      It's Mo's turn. With best play it's a forced win for Mo.
        park  a forced win for Mo
        e1    a draw
        w1    a forced win for Mo
        w2    a forced win for Mo

      """)
    expect run_command("solve {first_match}").stdout.contains("The escape was w1")
  })
}

table BadRun | arguments: Str                     | message: Str {
  unknown    | "play park zz"                     | "turn 2: can't play zz: a move is park, or n, e, s or w and a distance from 1 to 6"
  too_far    | "watch e3"                         | "turn 1: can't play e3: the rover has too few clean panels to drive that far"
  rock       | "solve s1"                         | "turn 1: can't play s1: a rock is in the way"
  too_late   | "play e1 p s2 e1 p s1 p p p p p p" | "turn 12: can't play p: the match is over"
}

test "a bad move is refused, with its turn and the reason" with scenarios {
  bad = each(BadRun.all)
  with_tool(() => {
    expect run_command(bad.arguments)
      == CommandResult { exit_code: 1, stderr: "eat-my-dust: {bad.message}\n" }
  })
}

test "a bad option is refused" with scenarios {
  with_tool(() => {
    expect run_command(each("", "dance", "play --seed -1", "watch --mo lucky")).exit_code == 2
  })
}
