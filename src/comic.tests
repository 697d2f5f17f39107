import ./crater { Site }
import ./rules { total_dust }
import ./scenes { random_duel }

fn panels_of(svg: Str) -> List<Str> {
  var parts = svg.split_text("<g class=\"panel\"").list()
  _ = parts.remove(0)
  parts
}

test "every panel shows both rovers and all of the dust" (site: Site, seed: u64) {
  for panel in panels_of(draw(random_duel(site, seed))) {
    expect panel.count("#head-pip") == 1 and panel.count("#head-mo") == 1
    expect panel.count("#lump") + panel.count("#face-splatted") == total_dust
  }
}

test "there's a panel for dawn, and one for each turn" (site: Site, seed: u64) {
  played = random_duel(site, seed)
  expect panels_of(draw(played)).size == played.moves.size + 1
}
