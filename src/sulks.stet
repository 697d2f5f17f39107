// What the rovers say. Pip is a show-off, and Mo has been out here much too long.
import random
import ./commentary { Event }
import ./rules { Player }

// The longest line that fits in a speech bubble.
pub const max_line_size = 24

// Something to talk about, and what each rover might say, with slashes between the lines.
pub table Cue | pip: Str                                   | mo: Str {
  dawn        | "Lovely day to be clean!/Race you to spotless!/You missed a spot." | "Oh good. You again./I was here first./I dreamt of a sponge."
  throwing    | "Eat my dust!/Special delivery!/Catch!/Orange suits you!" | "Eat my dust./You dropped this./Oh dear. The wind./Keep it. I insist."
  pelted      | "My good side!/I just wiped that!/I'm telling Earth!/It's in my MOUTH!" | "I'm logging this./Typical./I have a doctorate./We are not speaking."
  bounced     | "I meant to do that./Who put that there?/It missed me. Aww." | "It came back./Even the wall hates me./Nobody saw that."
  sheltered   | "Hello? Wind?/Any minute now.../Rock, you're hovering." | "The rock understands me./I live here now./I'm not sulking."
  shedding    | "Ooh, that tickles!/Getting shiny!/Bye-bye, blob!/Spa day!" | "Good riddance./One less burden./I feel almost nothing./Adequate."
  driving     | "Beep beep!/Coming through!/I have a PLAN./Look, no hands!" | "I need some space./Don't follow me./My wheels ache./Merely relocating."
  kicking     | "Was that mine?/Shortcut! Oops./Worth it!" | "We meet again, lump./I knew it was there./Of course."
  laughing    | "Ha! Do it again!/Ten out of ten!/Got that on camera!" | "Heh./How sad for you./That cheered me up."
  winning     | "Hi, Earth! It's ME!/Look how I SHINE!/Mom! I'm clean!" | "Hello, Earth. Finally./Earth? Come and get me./So this is joy."
  losing      | "Best of three?/The wind cheated./I like being orange." | "I had nobody to call./Leave me to the dust./Tell them I was busy."
  dozing      | "Same time tomorrow?/Night night, Mo."     | "You snore./Stay on your side."
  waiting     | "Ooh, what happens next?/The suspense!"    | "Take your time./I can wait. Forever."
  regretting  | "Who put a flag there?/Oh. THAT turn./It felt right!" | "Must you mark the spot?/I knew at the time./A flag. How kind."
  escaping    | "I was about to do that!/Ohhh. Clever me." | "Obviously./In a kinder world."
}

fn Cue.lines(self, speaker: Player) -> List<Str> {
  (if speaker == :pip { @pip } else { @mo }).split('/').list()
}

// What the mover says about an event, and what its rival says back.
pub table cues(event: Event) -> (Cue, Cue?) {
  :sheltered => (:sheltered, none)
  :bounced   => (:bounced, :laughing)
  :hit       => (:throwing, :pelted)
  :fell      => (:shedding, none)
  :drove     => (:driving, none)
  :kicked_up => (:kicking, :laughing)
}

pub data Line { speaker: Player, words: Text }

// Chooses lines. A rover uses all that it has for a cue before it repeats one.
pub type Script { rng: random.Rng, unsaid: Map<(Player, Cue), List<Text>> }

pub fn Script.new(take rng: random.Rng) -> Script { Script { rng, unsaid: Map() } }

pub fn Script.say(edit self, speaker: Player, cue: Cue) -> Line {
  edit unsaid = @unsaid.get_or_insert((speaker, cue), [])
  if unsaid.is_empty() { unsaid = cue.lines(speaker).map(line => Text(line)) }
  Line { speaker, words: unsaid.remove(@rng.below(unsaid.size)) }
}

// Returns the lines for a turn.
pub fn Script.banter(edit self, mover: Player, event: Event) -> List<Line> {
  (remark, retort) = cues(event)
  var lines: List<Line> = [@say(mover, remark)]
  if retort is some(cue) { lines.push(@say(mover.rival(), cue)) }
  lines
}

test "every line fits in a bubble" {
  expect each(Cue.all).lines(each(Player.all)).all(line => 0 < line.size <= max_line_size)
}

test "a rover doesn't repeat itself while it has something new to say" (seed: u64, cue: Cue) {
  var script = Script(random.new(seed)), said = Set<Text>()
  for _ in cue.lines(:mo) { said.add(script.say(:mo, cue).words) }
  expect said.size == cue.lines(:mo).size
  expect said.has(script.say(:mo, cue).words)
}
