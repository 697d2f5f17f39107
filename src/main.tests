// Runs the real main on a simulated machine, for the tests in end_to_end/.
import server/scenarios { run_command }

pub fn with_tool(scene: fn()) { scenarios.run(main, autostart: false, scene) }

// Runs a command that has to succeed, and returns what it prints.
pub fn printed_by(arguments: Str, typed: [u8] = []) -> Text {
  result = run_command(arguments, input: typed)
  expect result.exit_code == 0 and result.stderr == ""
  result.stdout
}

// What a command prints when it saves its comic, as comic.svg.
pub fn story(arguments: Str) -> Text { printed_by("{arguments} -o comic.svg") }

// All that a challenge prints when this is typed.
pub fn transcript(arguments: Str, typed: [u8]) -> Text {
  printed_by("challenge {arguments}", typed)
}

// The words after "Moves: ", where a story last has them.
pub fn moves_in(told: Str) -> List<Text> {
  line = told.lines().last_where(line => line.starts_with("Moves: ")) else return []
  line.trim_prefix("Moves: ").words().map(word => Text(word))
}
