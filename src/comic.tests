import ./crater { Site }
import ./rules { total_dust }
import ./scenes { random_duel }

fn panels_of(svg: Str) -> List<Str> {
  var parts = svg.split_text("<g class=\"panel\"").list()
  _ = parts.remove(0)
  parts
}

test "every panel shows both rovers and all of the dust" (site: Site, seed: u64) {
  for panel in panels_of(draw(random_duel(site, seed), site, seed)) {
    expect panel.count("#head-pip") == 1 and panel.count("#head-mo") == 1
    expect panel.count("#lump") + panel.count("#face-splatted") == total_dust
  }
}

test "each turn has a panel, with its caption and the dust that it left" (site: Site, seed: u64) {
  played = random_duel(site, seed)
  panels = panels_of(draw(played, site, seed))
  expect panels.size == played.moves.size + 2
  for at, position in played.positions {
    expect panels[at].contains(">Pip {position.pip.dust}<")
      and panels[at].contains(">Mo {position.mo.dust}<")
    if at > 0 {
      expect panels[at].contains(">{at}. {position.mover().rival().title} ")
    }
  }
}
