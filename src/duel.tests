import random
import ./crater { Direction, Site, squares }
import ./fixtures { dawn, handicaps, open_ground, random_start, steady_day }

test "a refused move leaves the record as it was" {
  var duel = Duel(steady_day(open_ground, :east, 1), dawn("a1", "a2"))
  duel.play(:park)
  expect duel.play(:drive(:north, 1)) fails :rival
  expect duel.moves == [:park] and duel.now().mover() == :mo
}

// The rules again, from README.md's words. Each lump is an item of a list, which says where it is.
type Spot = (Int, Int)
type Lump = on_rover(Int) | on_ground(Spot)
type Model { map: List<Text>, spots: List<Spot>, lumps: List<Lump>, turn: Int }

fn Model.symbol(self, spot: Spot) -> u8 {
  if 0 <= spot.0 < 5 and 0 <= spot.1 < 4 { @map[spot.1][spot.0] } else { '#' }
}

fn Model.dust(self, rover: Int) -> Int { @lumps.count(lump => lump == :on_rover(rover)) }

fn Model.is_over(self) -> Bool { @turn == 14 or @dust(0) == 0 or @dust(1) == 0 }

fn moved(spot: Spot, way: Str, steps: Int) -> Spot {
  match way {
    "north" => (spot.0, spot.1 - steps)
    "south" => (spot.0, spot.1 + steps)
    "east" => (spot.0 + steps, spot.1)
    else => (spot.0 - steps, spot.1)
  }
}

fn Model.park(edit self, way: Str, strength: Int) {
  me = @turn % 2
  @turn += 1
  if @symbol(moved(@spots[me], way, -1)) == 'o' { return }
  lump = @lumps.find(:on_rover(me)) else panic("a spotless rover has won")
  side = if way == "north" or way == "south" { "east" } else { "south" }
  rival = @spots[1 - me]
  for steps in 1..=strength {
    spot = moved(@spots[me], way, steps)
    if @symbol(spot) != '.' { return }
    is_near = [-1, 0, 1].any(offset => moved(spot, side, offset) == rival)
    if is_near and @symbol(moved(rival, way, -1)) != 'o' {
      @lumps[lump] = :on_rover(1 - me)
      return
    }

    @lumps[lump] = :on_ground(spot)
  }
}

// Returns false if the drive is illegal.
fn Model.drive(edit self, way: Str, distance: Int) -> Bool {
  me = @turn % 2
  path = List.filled_by(distance, i => moved(@spots[me], way, i + 1))
  if distance > 6 - @dust(me) or path.any(spot => @symbol(spot) != '.' or @spots.has(spot)) {
    return false
  }

  for edit lump in @lumps {
    if lump is :on_ground(spot) and path.has(spot) { lump = :on_rover(me) }
  }

  @spots[me] = path[distance - 1]
  @turn += 1
  true
}

test "matches agree with a plain model of the rules" (site: Site, seed: u64) {
  dust = each(handicaps)
  var rng = random.new(seed)
  var duel = random_start(site, edit rng, dust)
  forecast = duel.day.forecast
  starts = [duel.now().pip.square, duel.now().mo.square]
  var model = Model {
    map: site.map.words().map(line => Text(line)),
    spots: starts.map(at => (Int(at.x), Int(at.y))),
    lumps: List.filled(dust.pip, Lump.on_rover(0)) + List.filled(dust.mo, Lump.on_rover(1)),
    turn: 0,
  }

  while not model.is_over() {
    expect not duel.now().is_over()
    if rng.below(4) == 0 {
      model.park(forecast[model.turn].toward.name, forecast[model.turn].strength)
      duel.play(:park)
    } else {
      direction = Direction.all[rng.below(4)]
      distance = rng.between(1, 4)
      if model.drive(direction.name, distance) {
        duel.play(:drive(direction, distance))
      } else {
        expect duel.play(:drive(direction, distance)) fails _
      }
    }

    now = duel.now()
    for i, rover in [now.pip, now.mo] {
      expect (Int(rover.square.x), Int(rover.square.y)) == model.spots[i]
      expect rover.dust == model.dust(i)
    }

    for at in squares {
      expect now.fallen_on(at) == model.lumps.count(lump => lump == :on_ground((at.x, at.y)))
    }
  }

  expect duel.play(:park) fails :over
}
