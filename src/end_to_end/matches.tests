// What play, watch and solve print and save, and how every command refuses a bad move.
import server/scenarios { CommandResult, read_file, run_command, write_file }
import ../main { moves_in, printed_by, story, with_tool }

// The match that `watch --seed 1` plays, which Pip wins.
const seed_1_match = "e1 park s2 e1 park s1 park park park park park"

test "a watched match can be replayed from its moves" with scenarios {
  with_tool(() => {
    watched = story("watch --seed 1")
    expect watched.contains("Moves: {seed_1_match}\n")
    expect watched.contains("Mo threw it away on turn 2, by parking.\n")
    expect story("play --seed 1 {seed_1_match}") == watched
    expect run_command("play --seed 1 {seed_1_match}") == run_command("watch --seed 1")
  })
}

test "the first match that anyone sees has some of everything" with scenarios {
  with_tool(() => {
    told = story("watch")
    expect ["lands on", "bounces", "kicks up", "spotless", "threw it away"].all(
      part => told.contains(part)
    )
  })
}

test "solve rates the moves from where the supplied ones stop" with scenarios {
  with_tool(() => {
    expect printed_by("solve --seed 1").contains("It's Pip's turn. With best play it's a draw.\n")
    expect printed_by("solve --seed 1 park").ends_with("""
      It's Mo's turn. With best play it's a forced win for Mo.
        park  a forced win for Mo
        e1    a draw
        w1    a forced win for Mo
        w2    a forced win for Mo

      """)
    expect printed_by("solve --seed 1 {seed_1_match}").contains("The escape was driving 1 west")
  })
}

test "the comic is printed, unless it's saved" with scenarios {
  with_tool(() => {
    printed = printed_by("play --seed 1 park")
    expect printed.starts_with("<svg ") and printed.ends_with("</svg>\n")
    expect story("play --seed 1 park").contains("To be continued.")
    expect read_file("comic.svg") == printed
  })
}

test "a comic replaces the file that's there, unless a move is bad" with scenarios {
  command = each("play", "watch", "challenge")
  bad_moves = each("e1 zz", "e1 e6 park", "{seed_1_match} park")
  with_tool(() => {
    older = "an older, longer comic\n".repeat(10_000)
    write_file("comic.svg", older)
    refused = run_command("{command} --seed 1 {bad_moves} -o comic.svg")
    expect refused.exit_code == 1 and refused.stdout == "" and read_file("comic.svg") == older

    told = story("{command} --seed 1 e1")
    drawn = if command == "challenge" { "play {moves_in(told).join(" ")}" } else { "{command} e1" }
    expect read_file("comic.svg") == printed_by("{drawn} --seed 1")
  })
}

test "a comic that can't be saved is reported" with scenarios {
  command = each("play --seed 1", "watch")
  with_tool(() => {
    unsaved = run_command("{command} -o missing/comic.svg")
    expect unsaved.exit_code == 3 and unsaved.stdout == "" and unsaved.stderr.contains("missing")
  })
}

table BadRun | arguments: Str                     | message: Str {
  unknown    | "play park zz"                     | "turn 2: can't play zz: a move is park, or n, e, s or w and a distance from 1 to 6"
  too_far    | "watch e3"                         | "turn 1: can't play e3: the rover has too few clean panels to drive that far"
  rock       | "solve s1"                         | "turn 1: can't play s1: a rock is in the way"
  opening    | "challenge e1 park e5"             | "turn 3: can't play e5: the rover has too few clean panels to drive that far"
  too_late   | "play e1 p s2 e1 p s1 p p p p p p" | "turn 12: can't play p: the match is over"
}

test "a bad move is refused, with its turn and the reason" with scenarios {
  bad = each(BadRun.all)
  with_tool(() => {
    expect run_command("{bad.arguments} --seed 1")
      == CommandResult { exit_code: 1, stderr: "eat-my-dust: {bad.message}\n" }
  })
}

test "a move is refused after a win on the very first turn" with scenarios {
  with_tool(() => {
    expect run_command("play --dust 1,4 park park") == CommandResult {
      exit_code: 1,
      stderr: "eat-my-dust: turn 2: can't play park: the match is over\n",
    }
  })
}

test "a bad move saves nothing" with scenarios {
  with_tool(() => {
    expect run_command("play --seed 1 zz -o comic.svg").exit_code == 1
      and read_file("comic.svg") is none
  })
}

test "a bad opening is refused before a challenge prints anything" with scenarios {
  with_tool(() => {
    refused = run_command("challenge e1 park e5", input: "park\n")
    expect refused.exit_code == 1 and refused.stdout == "" and refused.stderr.contains("e5")
    expect refused == run_command("play e1 park e5")
  })
}
