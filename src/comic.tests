// Every picture is checked through `reader`. Most tests read the sample matches, which have every
// kind of turn and ending. Those whose names begin "for any seed" read random ones.
import ./crater { Crater, Direction, Site, squares }
import ./fixtures { handicaps, random_duel, read_picture, sample_count, scripted_duel }
import ./proofreader
import ./reader { Page, View }
import ./rules { Flight, Move }
import ./sulks { Cue }
import ./svg { Spot }

// One of the sample matches, and what its reader sees.
fn sample(number: Int) -> (Duel, Page) {
  (site, played) = fixtures.sample(number)
  (played, reader.read(draw(played, site, u64(number))))
}

// What a reader should see of a position, in the phrases of `View.pieces`.
fn pieces_of(crater: Crater, position: Position) -> List<Text> {
  var pieces = List<Text>()
  for player in Player.all {
    pieces.push("{player} on {position.rover(player).square.label()}")
    pieces.grow_by(position.rover(player).dust, "lump on {player}")
  }

  for square in squares {
    if crater.at(square) == :rock { pieces.push("rock on {square.label()}") }
    pieces.grow_by(position.fallen_on(square), "lump on {square.label()}")
  }

  pieces.sorted()
}

test "the crater is drawn as a map, with north at the top and no tiles on the rim" {
  site = each(Site.all)
  tiles = reader.read(draw(random_duel(site, 0), site, 0)).tiles
  inside = squares.filter(square => site.crater().at(square) != :rim)
  expect tiles.keys() == inside.map(square => square.label())
  for label, tile in tiles {
    for other_label, other in tiles {
      expect (tile.x < other.x) == (label[0] < other_label[0])
      expect (tile.y < other.y) == (label[1] < other_label[1])
    }
  }
}

// How bright a color such as "#f3d9b0" looks, as the Web Content Accessibility Guidelines have it.
fn luminance(color: Str) -> F64 {
  [(1, 0.2126), (3, 0.7152), (5, 0.0722)].sum(((at, weight)) => {
    level = F64(color[at..at + 2].parse_digits(16) else panic("not a color")) / 255.0
    weight * ((level + 0.055) / 1.055).pow(2.4)
  })
}

test "a square's label is larger than a caption, and stands out from its tile" {
  (_, page) = sample(each(0..Site.all.size))
  tile = page.header.first_where(shape => shape.attribute("id") == "tile") else panic("no tile")
  expect page.panels[0].labels.size == page.tiles.size
  for label in page.panels[0].labels {
    expect svg.number(label.attribute("font-size")) > 14.0
    contrast =
      (luminance(tile.attribute("fill")) + 0.05) / (luminance(label.attribute("fill")) + 0.05)
    expect contrast >= 7.0
  }
}

test "every rock, rover and lump is drawn where it was after that turn" {
  (played, page) = sample(each(0..sample_count))
  for at, position in played.positions {
    expect page.panels[at].pieces() == pieces_of(played.day.crater, position)
  }
}

test "for any seed and handicap, every panel has both rovers and all of the dust" (
  site: Site,
  seed: u64,
) {
  dust = each(handicaps)
  for panel in reader.read(draw(random_duel(site, seed, dust), site, seed)).panels {
    expect panel.count("#head-pip") == 1 and panel.count("#head-mo") == 1
    expect panel.count("#lump") + panel.count("#face-splatted") == dust.pip + dust.mo
  }
}

// The other tests tie each panel's scores to the match.
test "in every picture, a rover has a clean panel for each square that it could drive" {
  (_, page) = sample(each(0..sample_count))
  for panel in page.panels {
    for at, player in Player.all {
      dust = panel.scores()[at].words().last()?.to_int() else panic("a score has no number")
      expect panel.clean_panels(player.name) == max(6 - dust, 0)
    }
  }
}

fn badge(player: Player, gust: Gust) -> Text { "{player}: {gust.toward} {gust.strength}" }

test "the forecast shows each turn's gust, in the color of the rover whose turn it is" {
  (played, page) = sample(each(0..Site.all.size))
  players: List<Player> = [:pip, :mo]
  expect reader.gusts(page.header) == List.filled_by(
    played.day.forecast.size,
    turn => badge(players[turn % 2], played.day.forecast[turn]),
  )
}

test "the forecast is numbered as the captions are" {
  (_, page) = sample(0)
  numbers = page.header.filter(shape => shape.name == "text" and shape.words.to_int() is not none)
  expect numbers.sorted_by(number => number.at().x).map(number => number.words).join(" ")
    == "1 2 3 4 5 6 7 8 9 10 11 12 13 14"
}

// What a move should leave in its picture, in the phrases of `View.marks`. It goes by what changed
// between the positions, and not by commentary's account of the move.
fn marks_of(day: Day, before: Position, move: Move) -> List<Text> {
  (after, mover) = (before.after(day, move), before.mover())
  (from, to) = (before.rover(mover).square, after.rover(mover).square)
  var marks = List<Text>()
  for player in Player.all {
    if after.rover(player).dust > before.rover(player).dust { marks.push("splat on {player}") }
  }

  for square in squares {
    if after.fallen_on(square) < before.fallen_on(square) { marks.push("puff on {square.label()}") }
  }

  match move {
    :park => {
      marks.push("breeze blowing {before.gust(day).toward}")
      if before.flight(day) == :bounced { marks.push("splat on {mover}") }
    }
    :drive(direction, _) => {
      marks.push("tracks from {from.label()} to {to.label()}")
      marks.push("{mover}'s arrow from {from.label()}, pointing {direction}")
    }
  }

  marks.sorted()
}

// Crumbs are rounded to whole pixels, which can move a trail's ends by 8 each way. A square is 60.
const rounding = 16.0

fn expect_trail(panel: View, flight: Flight?, mover: Player, gust: Gust) {
  trail = panel.trail()
  expect trail.is_empty() == (flight is none or flight == :sheltered)
  if trail.is_empty() { return }

  (start, end) = reader.ends_of(trail)
  solar_panels = panel.props("#solar-panel").filter(shape => reader.owner(shape) == mover.name)
  deck = svg.middle(solar_panels.map(shape => shape.at()))
  expect start.distance(deck) < rounding
  landed = if flight is some(:fell(square)) {
    panel.props("#lump").filter(lump => panel.place(lump.at()) == square.label())
  } else {
    panel.props("#face-splatted")
  }

  expect landed.any(shape => shape.at().distance(end) < rounding)

  // A lump that bounces loops out downwind, and comes back.
  if flight == :bounced {
    expect reader.bearing(svg.middle(trail).minus(deck)) == gust.toward.name
  }
}

test "wherever the rovers are and however it blows, a trail joins its ends and crosses no rock" {
  (site, toward, strength) = (each(Site.all), each(Direction.all), each(1..=3))
  day = fixtures.steady_day(site.map, toward, strength)
  for pip in day.crater.floor() {
    for mo in day.crater.floor() {
      if pip == mo { continue }
      before = Position.at_dawn(pip, mo)
      panel = read_picture(day.crater, scene.turn(day, before, :park))
      expect not panel.trail_crosses_a_rock()
      expect_trail(panel, before.flight(day), :pip, before.gust(day))
    }
  }
}

fn scores_of(position: Position) -> List<Text> {
  ["pip: Pip {position.pip.dust}", "mo: Mo {position.mo.dust}"]
}

// The faces of the mover and its rival, by how the move went for the mover.
fn faces_of(day: Day, before: Position, move: Move) -> (Str, Str) {
  (after, mover) = (before.after(day, move), before.mover())
  if after.rover(mover.rival()).dust > before.rover(mover.rival()).dust {
    return ("smug", "splatted")
  }

  if after.rover(mover).dust < before.rover(mover).dust { return ("smug", "glum") }
  if after.rover(mover).dust > before.rover(mover).dust { return ("splatted", "smug") }
  if move != :park { return ("calm", "calm") }
  if before.flight(day) == :bounced { ("splatted", "smug") } else { ("glum", "smug") }
}

fn expect_turn(panel: View, day: Day, before: Position, move: Move) {
  expect panel.scores() == scores_of(before.after(day, move))
  expect panel.marks() == marks_of(day, before, move)
  (own, rival) = faces_of(day, before, move)
  expect panel.face(before.mover().name) == own and panel.face(before.mover().rival().name) == rival
  expect_trail(
    panel,
    if move == :park { before.flight(day) } else { none },
    before.mover(),
    before.gust(day),
  )
  expect reader.gusts(panel.shapes)
    == if move == :park { [badge(before.mover(), before.gust(day))] } else { [] }

  // The breezes center on the upwind edge of the parked rover's square.
  if move == :park {
    eye = svg.middle(panel.props("#breeze").map(breeze => breeze.at()))
    downwind = before.gust(day).toward
    spot = Spot { x: eye.x + 15.0 * F64(downwind.dx), y: eye.y + 15.0 * F64(downwind.dy) }
    expect panel.place(spot) == before.rover(before.mover()).square.label()
  }
}

test "a turn's panel shows the way that the wind blew or the rover drove, and who got dustier" {
  (played, page) = sample(each(0..sample_count))
  expect page.panels[0].marks().is_empty()
  for at, move in played.moves {
    expect_turn(page.panels[at + 1], played.day, played.positions[at], move)
  }
}

fn expect_captions(page: Page, played: Duel) {
  for at, position in played.positions { expect page.panels[at].scores() == scores_of(position) }
  for at, move in played.moves {
    (caption, before) = (page.panels[at + 1].caption(), played.positions[at])
    expect caption.starts_with("{at + 1}. {before.mover().title} ")
    expect caption == "{at + 1}. {commentary.turn(played.day, before, move)}"
  }
}

test "each caption tells its own turn, in full, beside the dust that it left" {
  (played, page) = sample(each(0..sample_count))
  expect_captions(page, played)
}

// Whether the rover says one of its lines for this cue, or nothing if there's no cue.
fn says(panel: View, player: Player, cue: Cue?) -> Bool {
  words = panel.speech(player.name) else return cue is none
  cue is some(topic) and (if player == :pip { topic.pip } else { topic.mo }).split('/').has(words)
}

table soundtrack(event: commentary.Event) -> (Str, Cue, Cue?) {
  :sheltered => ("zzz", :sheltered, none)
  :bounced   => ("BOING!", :bounced, :laughing)
  :hit       => ("SPLAT!", :throwing, :pelted)
  :fell      => ("plop", :shedding, none)
  :drove     => ("vroom", :driving, none)
  :kicked_up => ("FWUMP!", :kicking, :laughing)
}

test "a turn's noise and speech fit what happened, and who it happened to" {
  (played, page) = sample(each(0..sample_count))
  for at, move in played.moves {
    (panel, before) = (page.panels[at + 1], played.positions[at])
    (noise, remark, retort) = soundtrack(commentary.event(played.day, before, move))
    expect panel.noises() == [noise]
    expect says(panel, before.mover(), remark) and says(panel, before.mover().rival(), retort)
  }
}

test "the rovers' speech bubbles are on the same sides as the rovers" {
  (_, page) = sample(each(0..sample_count))
  for panel in page.panels {
    (some(pip), some(mo)) = (panel.tail("pip"), panel.tail("mo")) else continue
    expect (pip < mo) == (panel.wheels("pip").x <= panel.wheels("mo").x)
  }
}

test "the sun crosses the sky as the turns go by, and the sky darkens" {
  (played, page) = sample(each(0..sample_count))
  for at in 0..played.moves.size {
    (before, after) = (page.panels[at].daylight(), page.panels[at + 1].daylight())
    expect before.0 < after.0 and before.1 <= after.1
  }
}

fn expect_close_up(panel: View, end: Position) {
  expect panel.scores() == scores_of(end)
  expect panel.pieces().count(piece => piece == "lump on the plain") == end.fallen.sum()
  expect panel.count("#calling-home") == Player.all.count(player => end.rover(player).dust == 0)
  expect (panel.count("#snoring") > 0) == (end.ending() == :draw)
  for player in Player.all {
    props = panel.props_at(player.name)
    expect props.has("#head-{player}")
    expect props.count(name => name == "#lump") == end.rover(player).dust
    expect props.has("#calling-home") == (end.ending() == :won(player))
    expect props.has("#sulking") == (end.ending() == :won(player.rival()))
    expect props.has("#snoring") == (end.ending() == :draw)
    expect panel.face(player.name) == match end.ending() {
      some(:won(winner)) => if winner == player { "joyful" } else { "glum" }
      some(:draw) => "asleep"
      none => "calm"
    }

    expect says(panel, player, :winning) == (end.ending() == :won(player))
    expect says(panel, player, :losing) == (end.ending() == :won(player.rival()))
  }
}

test "the close-up shows how the match ended" {
  (played, page) = sample(each(0..sample_count))
  panel = page.panels[played.positions.size]
  expect_close_up(panel, played.now())
  expect panel.caption() == commentary.ending(played.now())
}

test "for any seed, the close-up is right wherever the match stops" (site: Site, seed: u64) {
  var script = Script(random.new(seed))
  for end in random_duel(site, seed).positions {
    framed = frame(ending_panel(end, commentary.ending(end), 1, edit script), 0)
    expect_close_up(reader.read(framed.text()).panels[0], end)
  }
}

fn expect_flags(page: Page, played: Duel) {
  blunder = postmortem.find_blunder(played)
  expect not page.header.any(shape => shape.name.starts_with("#flag"))
  for at, panel in page.panels {
    if blunder is some(found) and (at == found.at + 1 or at == page.panels.size - 3) {
      square = played.positions[found.at].rover(found.loser).square.label()
      expect panel.props("#flag").map(flag => panel.place(flag.at())) == [square]
      expect panel.props("#flagged-square").map(paint => paint.at()) == [panel.tiles[square]]
    } else {
      expect panel.count("#flag") == 0 and panel.count("#flagged-square") == 0
    }
  }
}

test "the loser's square is flagged on the fatal turn and in the solver's row, and nowhere else" {
  (played, page) = sample(each(0..sample_count))
  expect_flags(page, played)
}

fn expect_solvers_row(page: Page, played: Duel) {
  // Only the row's last two panels are daydreams.
  expect not reader.mentions(page.header, "If only")
  for at, panel in page.panels {
    expect reader.mentions(panel.shapes, "If only") == (at > played.positions.size + 1)
  }

  row = page.panels[played.positions.size + 1..]
  blunder = postmortem.find_blunder(played) else {
    expect row.is_empty()
    return
  }

  [flagged, escape, ending] = row else panic("the row has three panels")
  (day, before) = (played.day, played.positions[blunder.at])
  expect flagged.pieces() == pieces_of(day.crater, before) and flagged.scores() == scores_of(before)
  expect flagged.face(blunder.loser.name) == "glum"
  expect flagged.face(blunder.loser.rival().name) == "smug"
  expect flagged.caption() == commentary.blunder(played, blunder)
  expect reader.gusts(flagged.shapes) == [badge(blunder.loser, before.gust(day))]

  expect escape.pieces() == pieces_of(day.crater, before.after(day, blunder.escape))
  expect escape.caption() == commentary.escape(blunder)
  expect_turn(escape, day, before, blunder.escape)
  expect escape.shows(scene.turn(day, before, blunder.escape, :label(daydream_label_area)).text())
  expect says(flagged, blunder.loser, :regretting) and says(escape, blunder.loser, :escaping)

  // A reader who plays the moves in the last caption reaches the ending in the picture.
  words =
    ending.caption().strip_prefix("It could have gone: ") else panic("the caption has no moves")
  line = scripted_duel(day, before, words)
  expect line.moves[0] == blunder.escape and line.now().ending() == blunder.missed
  expect_close_up(ending, line.now())
}

test "the solver's row shows the last chance, the escape, and the ending that it leads to" {
  (played, page) = sample(each(0..sample_count))
  expect_solvers_row(page, played)
}

test "for any seed, the captions, the flags and the solver's row are right too" (
  site: Site,
  seed: u64,
) {
  played = random_duel(site, seed)
  page = reader.read(draw(played, site, seed))
  expect_captions(page, played)
  expect_flags(page, played)
  expect_solvers_row(page, played)
}

test "the panels are in reading order, on the page and clear of each other" {
  (_, page) = sample(each(0..sample_count))
  [_, _, width, height] = page.header[0].attribute("viewBox").words().map(word => svg.number(word))
    else panic("the page has no size")
  corners = page.panels.map(panel => panel.corners())
  for at, (top_left, bottom_right) in corners {
    expect 0.0 <= top_left.x < bottom_right.x <= width and bottom_right.y <= height
    expect page.header.all(shape => shape.within.has("crater") or shape.at().y < top_left.y)
    for (earlier_top_left, earlier_bottom_right) in corners[..at] {
      is_beside = top_left.y == earlier_top_left.y and top_left.x > earlier_bottom_right.x
      expect is_beside or top_left.y > earlier_bottom_right.y
    }
  }
}

// Few matches have a flag or an escape in a tight spot, so this reads more of them.
test "no words are printed over, and the flag covers no face, in any panel" {
  (_, page) = sample(each(0..5 * sample_count))
  for panel in page.panels {
    expect proofreader.clashes(panel.labels + panel.shapes) == []
    expect not proofreader.flag_covers_a_face(panel.shapes)
  }
}

test "no words are printed over in the header, however long the seed is" {
  (site, seed) = (each(Site.all), u64(10).pow(each(0..20)))
  (_, unplayed) = fixtures.sample(0)
  expect proofreader.clashes(reader.read(draw(unplayed, site, seed)).header) == []
}

// A browser silently leaves out a prop that isn't there.
test "every prop that's used is modeled, just once" {
  (_, page) = sample(each(0..sample_count))
  shapes = page.header + page.panels.flat_map(panel => panel.shapes)
  ids = shapes.filter_map(shape => shape.attributes.get("id").map(id => "#{id}"))
  modeled = Set.of(ids)
  expect modeled.size == ids.size
  for shape in shapes {
    if shape.name.starts_with("#") { expect modeled.has(shape.name) }
  }
}

test "the samples have every ending, and escapes that park, drive, win and draw" {
  matches = List.filled_by(sample_count, number => fixtures.sample(number).1)
  expect Set.of(matches.map(played => played.now().ending())).size == 4

  blunders = matches.filter_map(played => postmortem.find_blunder(played))
  for loser in Player.all {
    own = blunders.filter(blunder => blunder.loser == loser)
    expect own.any(blunder => blunder.escape == :park)
      and own.any(blunder => blunder.escape != :park)
    expect own.any(blunder => blunder.missed == :draw)
      and own.any(blunder => blunder.missed == :won(loser))
  }
}

test "the samples have every kind of turn in every direction" {
  var kinds = Set<(commentary.Event, Direction)>()
  for number in 0..sample_count {
    (_, played) = fixtures.sample(number)
    for at, move in played.moves {
      before = played.positions[at]
      way = if move is :drive(direction, _) { direction } else { before.gust(played.day).toward }
      kinds.add((commentary.event(played.day, before, move), way))
    }
  }

  expect kinds.size == commentary.Event.all.size * Direction.all.size
}
