// Who is at the table.
import json { Json }
import ./race { most_players }

// A rival's price is the gain, in pence, that it takes to make them part with a card.
pub table Rival | title: Str    | price: Int | drafts_by_odds: Bool | habit: Str {
  mabel         | "Mabel"       | 6          | false                | "Drafts on a hunch and spends cards freely."
  colonel       | "The Colonel" | 24         | true                 | "Saves his cards for a fat pot."
  wren          | "Wren"        | 12         | true                 | "Does the sums, and rarely wastes a card."
}

pub Rival is Json

pub type Player = person(name: Text) | rival(Rival)
pub Player is Json

pub type Players = List<Player> where 2 <= it.size <= most_players

pub const usual_players: Players = [:person("You"), :rival(:mabel), :rival(:colonel)]

pub fn Player.title(self) -> Text {
  match self {
    :person(name) => name
    :rival(rival) => rival.title
  }
}
