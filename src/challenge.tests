import ./crater { Site }
import ./deal
import ./fixtures { handicaps }

test "whoever types what the hints say from dawn never loses" {
  (site, player, skill) = (each(Site.all), each(Player.all), each(Skill.all))
  var rng = random.new(each(0, 1))
  (game, _) = begin(deal.fair_start(site, edit rng), player, Rival { skill, rng })
  expect_hints_to_save(game, edit rng)
}

test "with a handicap, a challenge is refused just when the first hint would be hopeless" {
  set_time_limit(120s)
  (number, player) = (each(0..3), each(Player.all))
  var rng = random.new(u64(number))
  fair = deal.fair_start(Site.all[number], edit rng)
  for dust in handicaps {
    dawn = deal.with_handicap(fair, dust)
    for skill in Skill.all {
      var model = Model { dawn, player, rival: Rival { skill, rng }, moves: [] }
      model.let_rival_move()
      if hint(dawn.day, model.duel().now()) == :hopeless {
        expect begin(dawn, player, model.rival) fails NoChance { .. }
      } else {
        expect_hints_to_save(begin(dawn, player, model.rival).0, edit rng)
      }
    }
  }
}

fn expect_hints_to_save(take game: Challenge, edit rng: random.Rng) {
  while game.stage == :players_turn {
    printed = game.answer(request("hint"))
    (_, some(moves)) = printed.lines()[0].cut_text("): ") else panic("the hint has no moves")
    _ = game.answer(request(rng.choice(moves.words().list())))
  }

  expect game.duel.now().is_over() and game.duel.now().ending() != :won(game.player.rival())
}

// A challenge as README.md describes it. It keeps only the moves that stand, and plays them all
// again whenever it needs the match.
type Model { dawn: Duel, player: Player, rival: Rival, moves: List<Move> }

fn Model.duel(self) -> Duel {
  var duel = copy @dawn
  for move in @moves { duel.play(move) }
  duel
}

// If it's the rival's turn, this watches the rest of the match and keeps the first move.
fn Model.let_rival_move(edit self) {
  var watched = @duel(), rng = copy @rival.rng
  if watched.now().is_over() or watched.now().mover() == @player { return }
  computer.finish(edit watched, @rival.skill, @rival.skill, edit rng)
  @moves.push(watched.moves[@moves.size])
}

// Returns false if the line stops the challenge.
fn Model.read(edit self, line: Str) -> Bool {
  duel = @duel()
  if duel.now().is_over() {
    if line != "y" { return false }
    flag = postmortem.find_blunder(duel) else panic("only a flag offers a retry")
    @moves.truncate(flag.at)
  } else if line == "undo" {
    own = duel.positions[..@moves.size].find_last_where(before => before.mover() == @player)
    if own is some(at) { @moves.truncate(at) }
  } else if notation.read(line) is some(move) and duel.now().allows(duel.day, move) {
    @moves.push(move)
    @let_rival_move()
  }

  @goes_on()
}

// Whether the player is asked for a move, or offered a retry.
fn Model.goes_on(self) -> Bool {
  ending = @duel().now().ending()
  ending is none or (ending == :won(@player.rival()) and @ever_had_a_chance())
}

fn Model.ever_had_a_chance(self) -> Bool {
  duel = @duel()
  duel.positions.any(turn => turn.mover() == @player and hint(duel.day, turn) != :hopeless)
}

fn Model.is_at_a_lost_start(self) -> Bool {
  duel = @duel()
  duel.positions[..@moves.size].all(before => before.mover() != @player)
    and hint(duel.day, duel.now()) == :hopeless
}

const typed_lines = "park park park park park n1 e1 s1 w1 e2 w2 n6 undo undo hint y y oops"

test "the moves that stand agree with a plain model, whatever is typed" {
  number = each(0..60)
  (player, skill) = (Player.all[number % 2], Skill.all[number % 3])
  var rng = random.new(u64(number))
  dawn = deal.fair_start(Site.all[number % 5], edit rng)
  var model = Model { dawn, player, rival: Rival { skill, rng }, moves: [] }
  model.moves.grow_by(rng.below(6), :park)
  expect_a_session_to_agree(model, edit rng)
}

test "at every handicap, an opening with a move of the player's is played by the usual rules" {
  set_time_limit(120s)
  (number, player) = (each(0..48), each(Player.all))
  var rng = random.new(u64(number))
  whole = fixtures.random_duel(Site.all[number % 5], u64(number), handicaps[number % 16])
  shortest = if player == :pip { 1 } else { 2 }
  if whole.moves.size < shortest { return }  // Pip won before Mo could move.

  count = each(shortest, rng.between(shortest, whole.moves.size), whole.moves.size)
  dawn = Duel(whole.day, whole.positions[0])
  rival = Rival { skill: Skill.all[number % 3], rng }
  expect_a_session_to_agree(Model { dawn, player, rival, moves: whole.moves[..count] }, edit rng)
}

// Begins a challenge with the model's moves as its opening, and types random lines at both.
fn expect_a_session_to_agree(take model: Model, edit rng: random.Rng) {
  var (game, _) = begin(model.duel(), model.player, model.rival)
  model.let_rival_move()
  expect game.duel == model.duel() and (game.stage != :finished) == model.goes_on()
  if not model.goes_on() { return }

  for _ in 0..40 {
    is_retry = game.stage is :offering_retry(_) and rng.below(4) > 0
    line = if is_retry { "y" } else { rng.choice(typed_lines.words().list()) else "" }
    printed = game.answer(request(line))
    goes_on = model.read(line)
    expect game.duel == model.duel() and (game.stage != :finished) == goes_on
    if not goes_on { return }

    // Whatever it took to get here, resuming from these moves asks the same question, unless an
    // undo has gone back to a lost start.
    if model.is_at_a_lost_start() {
      expect begin(model.duel(), model.player, model.rival) fails NoChance { .. }
    } else {
      (_, resumed) = begin(model.duel(), model.player, model.rival)
      expect printed.lines().last() == resumed.lines().last()
    }
  }
}
