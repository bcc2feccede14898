import random

const blanks: List<Text> = [" ", "\t", "\r", "\u{c}"]

fn gap(edit rng: random.Rng) -> Text {
  List.filled_by(1 + rng.below(2), _ => copy blanks[rng.below(blanks.size)]).join("")
}

fn spaced(edit rng: random.Rng, line: Str) -> Text {
  line.split(' ').map(word => word + gap(edit rng)).join("").trim_end()
}

test "a read-back's words are all that follows the plan's number, as it was typed" (seed: u32) {
  var rng = random.new(seed)
  words = spaced(edit rng, each("STEP", "STEP 1 OPEN TIE", "NOT STEP 1 OPEN TIE"))
  line = ["", "READBACK", "7", words].map(part => part + gap(edit rng)).join("")
  expect parse(line) == :command(:read_back(PlanId(7), words))
}

test "every command means the same whatever white space is between its words" (seed: u32) {
  var rng = random.new(seed)
  for verb in Verb.all {
    line = verb.usage()
      .replace("plan", "7")
      .replace("step", "2")
      .replace("before", "9")
      .replace("version", "3.1")
      .replace("breaker", "TIE")
      .replace("OPEN|", "")
      .replace("[", "")
      .replace("]", "")
    expect parse(spaced(edit rng, line)) == parse(line)
  }
}
