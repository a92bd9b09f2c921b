// Which names are blank, and which are the same.
import random

// Spaces of several widths, and then characters that have none: joiners, direction marks, a soft
// hyphen, a variation selector, a tag, fillers, a control and the mark for a lost picture.
const unseen: List<Text> = [
  " ", "\t", "\u{A0}", "\u{2003}", "\u{2800}", "\u{3000}",
  "\u{200B}", "\u{200C}", "\u{200D}", "\u{2060}", "\u{FEFF}", "\u{34F}", "\u{180E}",
  "\u{200E}", "\u{202E}", "\u{2066}", "\u{61C}", "\u{AD}", "\u{FE0F}", "\u{E0041}",
  "\u{115F}", "\u{3164}", "\u{FFA0}", "\u{1}", "\u{FFFC}",
]

const seen: List<Text> = ["A", "ë", "e\u{308}", "7", "-", "李", "م", "कि", "🙂", "👩\u{200D}🚀"]

// At most four, so that no name is too long.
fn padding(picks: [u8]) -> Text {
  picks[..min(picks.size, 4)].map(pick => unseen[Int(pick) % unseen.size]).join("")
}

test "a name is blank just when none of it can be seen" (before: List<u8>, after: List<u8>) {
  (left, right) = (padding(before), padding(after))
  for middle in unseen {
    expect seat(["Bo", "{left}{middle}{right}"], []) fails :blank_name
  }

  for middle in seen {
    expect seat(["Bo", "{left}{middle}{right}"], [])[1].title().contains(middle)
  }
}

const gaps: List<Text> = unseen[..6]
const invisible: List<Text> = unseen[6..]

// No two of these read alike, though many differ only by a space or a mark of no width.
const distinct_names: List<Text> = [
  "A n", "An", "A n n", "An n", "Ann", "Zoe", "Zoe\u{308}", "Zoe\u{301}", "कक", "कुक", "\u{1100}",
  "\u{1100}\u{1161}", "Wren",
]

// The same name, with up to six more characters that make no difference to how it reads.
fn disguised(name: Str, edit rng: random.Rng) -> Text {
  var parts = name.chars.list().map(c => if c == ' ' { gaps[rng.below(gaps.size)] } else { "{c}" })
  for _ in 0..rng.below(7) {
    at = rng.below(parts.size + 1)
    takes_a_gap = at == 0 or at == parts.size or gaps.has(parts[at])
    extras = if takes_a_gap and rng.below(2) == 0 { gaps } else { invisible }
    parts.insert(at, extras[rng.below(extras.size)])
  }

  parts.join("")
}

test "two names are the same just when they read alike" (seed: u32) {
  var rng = random.new(seed)
  for first in distinct_names {
    for second in distinct_names {
      typed = [disguised(first, edit rng), disguised(second, edit rng)]
      if first == second {
        expect seat(typed, []) fails :same_name
      } else {
        expect seat(typed, []).size == 2
      }
    }
  }

  expect seat([disguised("wREN", edit rng)], [:wren]) fails :same_name
  expect seat([disguised("Zoë", edit rng), disguised("Zoe\u{308}", edit rng)], []) fails :same_name
}
