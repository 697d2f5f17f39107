// A match between a player and the computer. It's given what the player types, and returns what to
// print.
import random
import ./commentary
import ./computer { Skill }
import ./duel { Duel }
import ./hints { hint }
import ./lost_start {
  NoChance, first_turn, has_moved, is_lost_start, lost_without_a_turn, started_with_a_chance,
}
import ./notation
import ./postmortem
import ./rules { Move, Player, is_legal }
import ./solver { is_level }

pub type Request = play(Move) | hint | undo | yes | quit | typo

// The line is none at the end of the input.
pub fn request(line: Str?) -> Request {
  word = (line else return :quit).trim().lower_ascii()
  if notation.read(word) is some(move) { return :play(move) }
  match word {
    "hint" => :hint
    "undo" => :undo
    "y" => :yes
    "quit" => :quit
    else => :typo
  }
}

// What a challenge is waiting for. A retry is offered from the move with this index.
pub type Stage = players_turn | offering_retry(Size) | finished

// The generator never advances. Each of the rival's moves starts from it afresh, as `watch` does
// after an opening, so it doesn't matter how the match got to where it is.
pub data Rival { skill: Skill, rng: random.Rng }

fn Rival.move_if_due(self, edit duel: Duel, player: Player) {
  now = duel.now()
  if now.is_over() or now.mover() == player { return }
  move = computer.next_move(duel.day, now, @skill, @rng)
  duel.play(move) catch _ { panic("the computer only chooses legal moves") }
}

pub type Challenge {
  pub readonly player: Player,
  pub readonly rival: Rival,
  pub readonly duel: Duel,
  pub readonly stage: Stage,
}

// Whether the player is only asked for their own move, or to retry one after they've lost.
pub spec fn Challenge.asks_the_player(self) -> Bool {
  match @stage {
    :players_turn => not @duel.now().is_over() and @duel.now().mover() == @player
    :offering_retry(at) => at < @duel.moves.size
      and @duel.positions[at].mover() == @player
      and @duel.now().ending() == :won(@player.rival())
    :finished => true
  }
}

// Whether all that follows the first `count` moves is the rival's reply, if one was due. That
// depends on nothing but the day, the position and the Rival.
pub spec fn Challenge.has_replied_to(self, count: Int) -> Bool {
  if not (0 <= count <= @duel.moves.size) { return false }
  reached = @duel.positions[count]
  if reached.is_over() or reached.mover() == @player { return @duel.moves.size == count }
  @duel.moves.size == count + 1
    and @duel.moves[count] == computer.next_move(@duel.day, reached, @rival.skill, @rival.rng)
}

// Also returns all that's printed before the first wait. Fails with NoChance at a lost start.
pub fn begin(take opening: Duel, player: Player, take rival: Rival) -> (Challenge, Text) {
  claim if succeeds {
    game = result.0
    game.player == player
      and identical(game.rival, old rival)
      and game.duel.continues(old opening)
      and game.has_replied_to((old opening).moves.size)
      and game.asks_the_player()
      and (started_with_a_chance(game.duel, player) or has_moved(old opening, player))
      and not lost_without_a_turn(game.duel, player)
  }

  // It's never refused if the opening leaves the player a chance, and so never on a level day.
  claim if started_with_a_chance(old opening, player) { succeeds }
  claim if is_level((old opening).day, (old opening).positions[0]) { succeeds }

  // Nor is it refused if the opening has a move of the player's, however the match stands.
  claim if has_moved(old opening, player) { succeeds }

  supplied = opening.moves.size
  var duel = opening
  rival.move_if_due(edit duel, player)
  if is_lost_start(duel, player) {
    fail NoChance { player, computer_opened: duel.moves.size > supplied }
  }

  stage = stage_of(duel, player)
  game = Challenge { player, rival, duel, stage }
  greeting = "You are {player.title}. Type a move, hint, undo or quit.\n{game.news_from(0)}"
  (game, greeting)
}

// What to wait for, once the rival has made any move that was due.
fn stage_of(duel: Duel, player: Player) -> Stage {
  if not duel.now().is_over() { return :players_turn }
  blunder = postmortem.find_blunder(duel) else return :finished
  if blunder.loser == player { :offering_retry(blunder.at) } else { :finished }
}

pub fn Challenge.answer(edit self, request: Request) -> Text {
  require @stage != :finished
  proved require @asks_the_player()
  claim @asks_the_player()

  // No undo or retry goes back to before the player's first turn.
  claim first_turn(@duel, @player) == first_turn(old @duel, @player)
  claim started_with_a_chance(@duel, @player) == started_with_a_chance(old @duel, @player)
  claim lost_without_a_turn(@duel, @player) == lost_without_a_turn(old @duel, @player)

  // Nothing that's typed changes who plays whom, or how the rival chooses.
  claim @player == old @player and identical(@rival, old @rival)

  // A legal move is played and answered, an undo or a retry only takes moves back, and anything
  // else leaves the match alone.
  spec before = old @duel
  spec count = before.moves.size
  claim match (old @stage, request) {
    (:players_turn, :play(move)) if is_legal(before.day, before.now(), move) =>
      @duel.continues(before) and @has_replied_to(count + 1) and @duel.moves[count] == move
    (:players_turn, :undo) if count >= 2 =>
      before.continues(@duel) and @duel.moves.size == count - 2
    (:offering_retry(at), :yes) => before.continues(@duel) and @duel.moves.size == at
    else => @duel == before
  }

  if @stage is :offering_retry(flagged) {
    if request == :yes { return @go_back(flagged) }
    @stage = :finished
    return ""
  }

  match request {
    :play(move) => @play(move)
    :hint => "{hint(@duel.day, @duel.now()).text()}\n{@prompt()}"
    :undo => @undo()
    :quit => @quit()
    :yes | :typo => @refuse(notation.reminder)
  }
}

fn Challenge.play(edit self, move: Move) -> Text {
  told = @duel.moves.size
  @duel.play(move) catch refusal { return @refuse(refusal.reason) }
  @rival.move_if_due(edit @duel, @player)
  @stage = stage_of(@duel, @player)
  @news_from(told)
}

// It's the player's turn, so their rover's last move is the one before last.
fn Challenge.undo(edit self) -> Text {
  last_own = Size.of(@duel.moves.size - 2) else return "Nothing to undo.\n{@prompt()}"
  @go_back(last_own)
}

// Takes back the player's move with this index, and everything after it.
fn Challenge.go_back(edit self, at: Size) -> Text {
  @duel.rewind(at)
  @stage = :players_turn
  "Back to turn {@duel.now().turns_played + 1}.\n{@situation()}"
}

fn Challenge.quit(edit self) -> Text {
  @stage = :finished
  @situation()
}

// Tells the turns after the first `told`, which have been printed already, and where they've led.
fn Challenge.news_from(self, told: Size) -> Text {
  commentary.turns_from(@duel, told) + @situation()
}

// Shows how the match stands, and asks whatever the stage is waiting for.
fn Challenge.situation(self) -> Text {
  match @stage {
    :players_turn => "\n{commentary.board(@duel.day, @duel.now())}{@prompt()}"
    :offering_retry(at) => {
      turn = @duel.positions[at].turns_played + 1
      "{commentary.epilogue(@duel)}Retry from turn {turn}? (y/n)\n"
    }
    :finished => commentary.epilogue(@duel)
  }
}

fn Challenge.refuse(self, reason: Str) -> Text { "Can't do that: {reason}.\n{@prompt()}" }

fn Challenge.prompt(self) -> Text {
  now = @duel.now()
  moves = notation.write_all(now.legal_moves(@duel.day))
  "Turn {now.turns_played + 1}, {@player.title}: {moves}\n"
}
