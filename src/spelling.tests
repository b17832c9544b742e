// Whether two names are one person's depends on how they read, and not on how they were typed.
import random { Rng }
import ./mistakes { Mistake }
import ./report
import ./samples { person, workshop_with }
import ./support { UnknownName }

// Each row has ways to type one letter, and no two rows read the same.
const letters: List<List<Text>> = [
  ["e", "E", "ｅ", "Ｅ"],
  ["é", "É", "e\u{301}", "Ｅ\u{301}", "e\u{200d}\u{301}"],
  ["i", "I", "ı", "İ", "I\u{307}", "i\u{307}", "İ\u{307}", "Ｉ\u{200d}\u{307}"],
  ["î", "Î", "ı\u{302}", "İ\u{302}"],
  ["ị", "Ị", "ı\u{323}", "İ\u{323}", "Ị\u{307}"],
  ["î\u{307}"],
  ["ė", "Ė", "e\u{307}"],
  ["コ", "ｺ"],
  ["ゴ", "コ\u{3099}", "ｺﾞ", "ｺ\u{200b}ﾞ"],
  ["こ"],
  ["葛", "葛\u{e0100}"],
  ["\u{3131}", "\u{ffa1}"],
  ["2", "２"],
  ["²"],
]

const spaces = " \t\n\u{85}\u{a0}\u{2003}\u{2028}\u{202f}\u{3000}"
const invisibles = "\u{7}\u{ad}\u{61c}\u{200b}\u{200e}\u{202a}\u{202c}\u{2066}\u{3164}\u{feff}"

// Words, each of which is rows of `letters`.
type Reading = List<List<Size>>

fn random_reading(edit rng: Rng) -> Reading {
  List.filled_by(1 + rng.below(2), _ => {
    List.filled_by(1 + rng.below(2), _ => Size(rng.below(letters.size)))
  })
}

fn some_of(chars: Str, at_least: Size, edit rng: Rng) -> Text {
  all = chars.char_list()
  List.filled_by(at_least + rng.below(3), _ => "{all[rng.below(all.size)]}").join("")
}

fn typed(reading: Reading, edit rng: Rng) -> Text {
  var name = ""
  for index, word in reading {
    name += some_of(spaces, min(index, 1), edit rng) + some_of(spaces + invisibles, 0, edit rng)
    for row in word {
      name += letters[row][rng.below(letters[row].size)] + some_of(invisibles, 0, edit rng)
    }
  }

  name + some_of(spaces + invisibles, 0, edit rng)
}

test "names match just when they read the same" {
  var rng = random.new(1)
  for _ in 0..3_000 {
    reading = random_reading(edit rng)
    var other = copy reading
    other[0][0] = rng.below(letters.size)
    if rng.chance(0.2) { other = [other.flat_map(word => word)] }

    pair = [person(typed(reading, edit rng), 1), person(typed(other, edit rng), 1)]
    plan = support.allocate(workshop_with(2), pair[..1]).plan
    if other == reading {
      expect support.allocate(plan.workshop, pair) fails Mistake { problem: :repeated_name, .. }
      expect support.decline(plan, [pair[1].name]).plan.entries[0].status is :declined
    } else {
      expect support.allocate(plan.workshop, pair).plan.cash_left == 0
      expect support.decline(plan, [pair[1].name]) fails UnknownName { .. }
    }
  }
}

test "every letter of every script matches its capital and its small form" {
  for code in u32(0)..=0x10ffff {
    char = Char.of(code) else continue
    if not unicode.is_letter(char) { continue }
    letter = "{char}"
    for other in [unicode.upper(letter), unicode.lower(letter), unicode.lower_simple(letter)] {
      if other != letter { expect key(other) == key(letter) }
    }
  }
}

test "a name of spaces and invisible characters is blank" (seed: u32) {
  var rng = random.new(seed)
  nobody = person(typed([], edit rng), 1)
  expect support.allocate(workshop_with(1), [nobody]) fails Mistake { problem: :blank_name, .. }
}

test "decline takes a name as any part of the report prints it" (seed: u32) {
  var rng = random.new(seed)
  name = "<{typed(random_reading(edit rng), edit rng)}>"
  plan = support.allocate(workshop_with(10), [person(name, each(0, 10, 20))]).plan
  printed = report.describe(plan).split_in(ascii_set("<>"))[1]
  expect support.decline(plan, ["<{printed}>"]).plan.entries[0].status is :declined
}
