import random
import ./crater { Site }
import ./fixtures { random_duel }

test "only a spotless rover calls home, and only a draw ends in snores" (site: Site, seed: u64) {
  var script = Script(random.new(seed))
  for position in random_duel(site, seed).positions {
    picture = close_up(position, 440, edit script).into_text()
    expect picture.contains("#head-pip\"/><use href=\"#face-joyful") == (position.pip.dust == 0)
    expect picture.contains("#head-mo\"/><use href=\"#face-joyful") == (position.mo.dust == 0)
    expect picture.contains("#calling-home") == (position.pip.dust == 0 or position.mo.dust == 0)
    expect picture.contains("#snoring") == (position.ending() == :draw)
  }
}
