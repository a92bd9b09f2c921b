// The cards that a player holds.
import ./pattern { Edit }

pub table Card | title: Str | effect: Str {
  change       | "Change"   | "Change one symbol of anyone's pattern"
  lengthen     | "Lengthen" | "Add a symbol to the end of a rival's pattern"
}

pub type Count = Int where it >= 0

pub data Hand { changes: Count = 0, lengthens: Count = 0 }

pub fn card_for(how: Edit) -> Card {
  claim (result == :lengthen) == (how is :lengthen(_))

  if how is :change(_) { :change } else { :lengthen }
}

pub fn Hand.count(self, card: Card) -> Count {
  if card == :change { @changes } else { @lengthens }
}

// Each round brings one card of each kind.
pub fn Hand.deal(edit self) {
  @changes += 1
  @lengthens += 1
}

pub fn Hand.spend(edit self, card: Card) {
  require @count(card) > 0

  if card == :change { @changes -= 1 } else { @lengthens -= 1 }
}
