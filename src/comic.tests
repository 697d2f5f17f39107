import ./crater { Site }
import ./rules { total_dust }
import ./scenes { random_duel }

fn panels_of(svg: Str) -> List<Str> {
  var parts = svg.split_text("<g class=\"panel\"").list()
  _ = parts.remove(0)
  parts
}

test "every panel shows both rovers and all of the dust" (site: Site, seed: u64) {
  for panel in panels_of(draw(random_duel(site, seed), site, seed)) {
    expect panel.count("#head-pip") == 1 and panel.count("#head-mo") == 1
    expect panel.count("#lump") + panel.count("#face-splatted") == total_dust
  }
}

test "each turn has a panel, with its caption and the dust that it left" (site: Site, seed: u64) {
  played = random_duel(site, seed)
  panels = panels_of(draw(played, site, seed))
  inquest_size = if postmortem.find_blunder(played) is none { 0 } else { 3 }
  expect panels.size == played.moves.size + 2 + inquest_size
  for at, position in played.positions {
    expect panels[at].contains(">Pip {position.pip.dust}<")
      and panels[at].contains(">Mo {position.mo.dust}<")
    if at > 0 {
      expect panels[at].contains(">{at}. {position.mover().rival().title} ")
    }
  }
}

test "the flag stands where the loser threw it away, and the escape follows it" (
  site: Site,
  seed: u64,
) {
  played = random_duel(site, seed)
  svg = draw(played, site, seed)
  blunder = postmortem.find_blunder(played) else {
    expect not svg.contains("#flag") and not svg.contains("If only")
    return
  }

  panels = panels_of(svg)
  before = played.positions[blunder.at]
  spot = clay.center(before.rover(blunder.loser).square)
  for at, panel in panels {
    is_flagged = at == blunder.at + 1 or at == panels.size - 3
    expect panel.contains("'#flag' x='{spot.x + 33}' y='{spot.y + 22}'") == is_flagged
    expect panel.contains("If only") == (at >= panels.size - 2)
  }

  expect panels[panels.size - 2].contains(scene.turn(played.day, before, blunder.escape).text())
}
