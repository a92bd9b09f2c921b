// The chance that a pick would give. cards.tests reads a card's chances back from the page.
import random
import ./draft { choices }
import ./players { Rival }
import ./rivals { choose_pattern }

// The plain sum leaves the seats out of it, and races the patterns in the order they were picked.
test "a pick's chance is its own against those before it, whatever the seats" (seed: u16) {
  var rng = random.new(seed)
  var draft = Draft(List.filled_by(4, _ => rng.below(3)))
  while draft.turn() is some(seat) {
    free = choices.filter(pattern => not draft.picks.has(pattern))
    plain = free.map(pattern => chances(Race(copy draft.picks + [pattern]))[draft.picks.size])
    for i, pattern in free {
      expect chance_of_pick(draft, pattern)?.in_words() == plain[i].in_words()
    }

    for rival in [Rival.wren, :colonel] {
      at = free.find(choose_pattern(draft, rival, rng.below(840))) else panic("it wasn't free")
      expect not plain.any(other => other.exceeds(plain[at]))
    }

    expect draft.pick(seat, free[rng.below(free.size)])
  }
}
