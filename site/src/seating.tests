// Spaces of several widths, and then characters that have none: joiners, direction marks, a soft
// hyphen, a variation selector, a tag, fillers and a control.
const unseen: List<Text> = [
  " ", "\t", "\u{A0}", "\u{2003}", "\u{2800}", "\u{3000}",
  "\u{200B}", "\u{200C}", "\u{200D}", "\u{2060}", "\u{FEFF}", "\u{34F}", "\u{180E}",
  "\u{200E}", "\u{202E}", "\u{2066}", "\u{61C}", "\u{AD}", "\u{FE0F}", "\u{E0041}",
  "\u{115F}", "\u{3164}", "\u{FFA0}", "\u{1}",
]

const seen: List<Text> = ["A", "ë", "e\u{308}", "7", "-", "李", "م", "कि", "🙂", "👩\u{200D}🚀"]

// At most four, so that no name is too long.
fn padding(picks: [u8]) -> Text {
  picks[..min(picks.size, 4)].map(pick => unseen[Int(pick) % unseen.size]).join("")
}

test "a name is blank just when none of it can be seen" (before: List<u8>, after: List<u8>) {
  (left, right) = (padding(before), padding(after))
  for middle in unseen {
    expect seat(["Bo", "{left}{middle}{right}"], []) fails :blank_name
  }

  for middle in seen {
    expect seat(["Bo", "{left}{middle}{right}"], [])[1].title().contains(middle)
  }
}
