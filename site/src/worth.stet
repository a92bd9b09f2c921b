// What a card is worth to its player.
import ./chance { Chance }

// The chance that a card adds, times the pot, in whole pence. It's none if the card doesn't help,
// and 0 if it helps by less than a penny.
pub fn worth(now: Chance, after: Chance, pot: Size) -> Int? {
  spec added = after.part * now.whole - now.part * after.whole
  spec scale = now.whole * after.whole
  claim (result is none) == (added <= 0)
  claim if result is some(pence) { pence * scale <= added * pot < (pence + 1) * scale }

  if not after.exceeds(now) { return none }
  gain = after.distance(now)
  gain.part * pot / gain.whole
}
