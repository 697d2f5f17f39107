// The options that choose the day and the players. Those about --dust are in handicaps.tests.
import server/scenarios { run_command }
import ../main { printed_by, story, with_tool }
import ../reader

test "the options choose the day and the players" with scenarios {
  with_tool(() => {
    expect story("play --seed 2") != story("play --seed 1")
    expect story("play --seed 1 --crater boot") == story("play --seed 1")
    expect story("play --seed 1 --crater bowl") != story("play --seed 1")
    expect story("watch --seed 1 --pip perfect --mo perfect").contains("It's a draw.")
    expect story("watch --seed 1 park --mo perfect").contains("Pip threw it away on turn 1")
  })
}

test "--seed may come before the command, and the last one counts" with scenarios {
  command = each("play", "watch", "solve", "challenge")
  with_tool(() => {
    expect printed_by("--seed 1 {command}") == printed_by("{command} --seed 1")
    expect printed_by("--seed 1 {command} --seed 2") == printed_by("{command} --seed 2")
  })
}

test "the title names the crater and the seed, which is 45 unless it's given" with scenarios {
  with_tool(() => {
    expect run_command("play") == run_command("play --seed 45")
    expect reader.read(printed_by("play")).header.any(
      shape => shape.name == "title"
        and shape.words == "Eat My Dust, in the Pudding Bowl, on day 45"
    )
    expect reader.read(printed_by("play --seed 1 --crater twins")).header
      .any(shape => shape.name == "text" and shape.words.ends_with(", in Twin Pebbles, on day 1"))
  })
}

test "--pip and --mo each set their own rover's skill" with scenarios {
  (expert, dozer) = each(("Pip", "Mo"), ("Mo", "Pip"))
  skills = "--{expert.lower_ascii()} perfect --{dozer.lower_ascii()} dozy"
  with_tool(() => {
    stories = List.filled_by(5, seed => story("watch --seed {seed} {skills}"))
    expect stories.any(told => told.contains("{expert} is spotless"))
    expect not stories.any(told => told.contains("{dozer} is spotless"))
  })
}

test "a bad option is refused" with scenarios {
  bad = each(
    "",
    "dance",
    "play --seed -1",
    "watch --mo lucky",
    "challenge --as rock",
    "challenge --rival lucky",
  )
  with_tool(() => { expect run_command("--seed 1 {bad}").exit_code == 2 })
}

test "an unknown crater is refused, and the option is named" with scenarios {
  with_tool(() => {
    refused = run_command("watch --crater moon")
    expect refused.exit_code == 2 and refused.stdout == "" and refused.stderr.contains("--crater")
  })
}
