// The comics of particular matches, which are hard to draw well.
import server/scenarios { run_command }
import ../main { printed_by, with_tool }
import ../proofreader
import ../reader
import ../svg

test "no trail flies over the rock in the first match that anyone sees" with scenarios {
  with_tool(() => {
    expect not reader.read(printed_by("watch")).panels.any(panel => panel.trail_crosses_a_rock())
  })
}

test "a rover that's been hit doesn't look as if it could drive farther than it can"
    with scenarios {
  with_tool(() => {
    expect run_command("play park n1 park e2").stderr.contains("too few clean panels")
    page = reader.read(printed_by("play park n1 park"))
    expect page.panels[2].clean_panels("mo") == 2
    expect page.panels[3].clean_panels("mo") == 1
  })
}

fn clashes_in(comic: Str) -> List<Text> { proofreader.clashes(svg.shapes(comic)) }

test "a long seed doesn't run into the forecast" with scenarios {
  with_tool(() => {
    expect clashes_in(printed_by("play --crater bowl --seed 18446744073709551615")) == []
  })
}

test "an escape in the south-west has room for its noise" with scenarios {
  with_tool(() => {
    expect clashes_in(printed_by("play --seed 296 n2 w1 p p p p p e4 p w2 p p p p")) == []
  })
}

test "the flag doesn't hide the fatal turn's noise" with scenarios {
  with_tool(() => {
    expect clashes_in(printed_by("play --seed 599 --crater bowl p p p p p p p e1 p p p p")) == []
  })
}
