// The command line. Nothing else in the program reads or writes anything.
import cli
import io
import random
import system
import ./challenge
import ./comic
import ./commentary
import ./computer { Skill }
import ./crater { Site }
import ./deal
import ./duel { Duel }
import ./handicap { Handicap }
import ./lost_start { NoChance }
import ./notation
import ./rules { Player }

// A first run should be a good show, and this day has hits, bounces, a kick and a flag.
const showcase_seed: u64 = 45

// A duel between two dusty rovers, drawn as a plasticine comic. A move is "park", or a direction
// and a distance, such as n1 or e2. Pip moves first. A challenge is refused if --dust gives your
// rival a forced win before you can move, unless you supply an opening with a move of yours.
data Options {
  seed: u64 = showcase_seed,     // chooses the day, and the computer's moves
  crater: Site?,                 // where to play, if not where the seed says
  dust: Handicap = Handicap {},  // how many lumps Pip and Mo start with, each from 1 to 4
  command: Command,
}

type Command =
  | play(moves: List<Text>, Play)    // draw a match of these moves
  | watch(moves: List<Text>, Watch)  // let the computer play a match, after any moves given
  | solve(moves: List<Text>)         // say who can force a win after these moves
  // type your own moves against the computer, after any given
  | challenge(moves: List<Text>, Contest)

data Play {
  out: cli.File?,  // save the comic here and print the story, instead of printing the comic
}

data Watch {
  out: cli.File?,       // save the comic here and print the story, instead of printing the comic
  pip: Skill = :canny,  // how well Pip plays
  mo: Skill = :canny,   // how well Mo plays
}

data Contest {
  out: cli.File?,         // keep the comic so far in this file
  player: Player = :pip,  // your rover
  rival: Skill = :canny,  // how well the other rover plays
}

Options is cli.Cli {
  seed as "-s --seed", crater as "--crater", dust as "--dust P,M", command as "COMMAND"
}

Play is cli.Cli { out as "-o --out" }
Watch is cli.Cli { out as "-o --out", pip as "--pip", mo as "--mo" }
Contest is cli.Cli { out as "-o --out", player as "--as", rival as "--rival" }

// Each use of the seed has its own stream, so that changing one leaves the others alone.
type Stream = site | day | players

fn generator(seed: u64, stream: Stream) -> random.Rng { random.stream(seed, Int(stream)) }

fn Options.site(self) -> Site {
  var rng = generator(@seed, :site)
  @crater else Site.all[rng.below(Site.all.size)]
}

fn Options.fair_start(self) -> Duel {
  var rng = generator(@seed, :day)
  deal.fair_start(@site(), edit rng)
}

fn Options.dawn(self) -> Duel {
  claim result.moves.is_empty()
  claim result.now().pip.dust == @dust.pip and result.now().mo.dust == @dust.mo

  // With four lumps each, it's the fair deal itself.
  claim if @dust.pip == 4 and @dust.mo == 4 { result == @fair_start() }

  deal.with_handicap(@fair_start(), @dust)
}

// Only the seed and --crater choose the crater, the forecast and the starting squares.
pub proof fn dust_never_changes_the_day(a: Options, b: Options) {
  require a.seed == b.seed and a.crater == b.crater
  claim if a.dawn() returns one and b.dawn() returns other {
    one.day == other.day
      and one.now().pip.square == other.now().pip.square
      and one.now().mo.square == other.now().mo.square
  }
}

type BadMove { turn: Int, word: Text, reason: Text }

// Deals the day, and plays the supplied moves on it.
fn Options.replay(self, words: [Text]) -> Duel {
  // No move is skipped, changed or added.
  claim if succeeds {
    result.moves.size == words.size
      and every i in 0..words.size { notation.read(words[i]) == result.moves[i] }
  }

  // They're played from the day's dawn.
  claim if succeeds { result.continues(@dawn()) }

  // It only refuses a word that isn't a move, or a move that the rules refuse.
  claim if fails { notation.read returned none or Duel.play failed }

  var duel = @dawn()
  for at, word in words {
    // The record has the words so far, and nothing else.
    invariant duel.moves.size == at

    // Each is there as it was read.
    invariant every i in 0..at { notation.read(words[i]) == duel.moves[i] }

    move = notation.read(word) else fail BadMove { turn: at + 1, word, reason: notation.reminder }
    duel.play(move) catch refusal { fail BadMove { turn: at + 1, word, reason: refusal.reason } }
  }

  duel
}

fn Options.publish(self, duel: Duel, out: cli.File?) {
  file = out else return io.write_stdout(@draw(duel))
  @save(duel, file)
  io.write_stdout(commentary.story(duel))
}

fn Options.draw(self, duel: Duel) -> Text { comic.draw(duel, @site(), @seed) }

fn Options.save(self, duel: Duel, file: cli.File) {
  svg = @draw(duel)
  io.save_or_print(file.path(), add => add(svg))
}

// Plays a match against whoever is typing.
fn Options.host(self, opening: Duel, contest: Contest) {
  claim if contest.out is none { io.save_or_print never called }

  // A challenge that's refused saves and prints nothing.
  claim before io.save_or_print(_, _) { challenge.begin returned _ }
  claim before io.write_stdout(_) { challenge.begin returned _ }

  rival = challenge.Rival { skill: contest.rival, rng: generator(@seed, :players) }
  var (game, reply) = challenge.begin(opening, contest.player, rival)
  loop {
    // The comic comes first, so that it's ready for whoever sees the prompt.
    if contest.out is some(file) { @save(game.duel, file) }
    io.write_stdout(reply)
    if game.stage == :finished { return }
    reply = game.answer(challenge.request(typed_line()))
  }
}

// Waits for a line that isn't blank, and returns none at the end of the input.
fn typed_line() -> Text? {
  loop {
    line = (try io.read_stdin_line(system.no_limit)).utf8_lossy()
    if not line.is_blank() { return line }
  }
}

fn run(options: Options) uses files, Stdin, Stdout {
  claim never uses files except [io.save_or_print]
  claim never uses Stdout except [io.save_or_print, io.write_stdout]

  // Only a challenge reads any input.
  claim never uses Stdin except [io.read_stdin_line]
  claim if options.command is not :challenge(_, _) { io.read_stdin_line never called }

  // Nothing is saved or printed until the supplied moves have all been accepted.
  claim before io.save_or_print(_, _) { Options.replay returned _ }
  claim before io.write_stdout(_) { Options.replay returned _ }
  claim if succeeds { Options.replay never failed }

  match options.command {
    :play(moves, play) => options.publish(options.replay(moves), play.out)
    :watch(moves, watch) => {
      var duel = options.replay(moves), rng = generator(options.seed, :players)
      computer.finish(edit duel, watch.pip, watch.mo, edit rng)
      options.publish(duel, watch.out)
    }
    :solve(moves) => io.write_stdout(commentary.analysis(options.replay(moves)))
    :challenge(moves, contest) => options.host(options.replay(moves), contest)
  }
}

fn explain(lost: NoChance) -> LogLine {
  winner = lost.player.rival().title
  options: LogLine = if lost.computer_opened {
    "--dust, --seed or --rival"
  } else {
    "--dust or --seed"
  }

  "--dust gives {winner} a forced win before you can move. Try another {options}, or an opening with a move of yours"
}

// It can't read the clock, a file or fresh random numbers, so a command with the same input
// always gives the same comic.
fn main() -> u8 uses Console, Env, Exit.quit, Log, Stdin, Stdout, files {
  claim never uses Env except [cli.read]
  claim never uses files except [run]
  claim never uses Stdin except [run]

  options = cli.read<Options>("eat-my-dust") catch e { return cli.report(e) }
  run(options) catch e {
    return match e {
      BadMove(bad) => io.report(
        1,
        "eat-my-dust: turn {bad.turn}: can't play {bad.word}: {system.unquoted_line(bad.reason)}",
      )
      NoChance(lost) => io.report(2, "eat-my-dust: {explain(lost)}")
      io.Error(reason) => io.report(3, "eat-my-dust: {reason}")
    }
  }

  0
}
