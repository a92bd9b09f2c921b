// Splits what each player won into what the draft, the cards and the penny did.
import ./chance { Chance }
import ./fortunes { timeline }
import ./game { Game }
import ./race { Event, Race }

// All of these are in pence.
pub data Figures {
  even_share: Int = 0,
  draft: Int = 0,
  own_cards: Int = 0,
  others_cards: Int = 0,
  luck: Int = 0,
}

pub fn Figures.total(self) -> Int { @even_share + @draft + @own_cards + @others_cards + @luck }

fn Figures.plus(self, more: Figures) -> Figures {
  Figures {
    even_share: @even_share + more.even_share,
    draft: @draft + more.draft,
    own_cards: @own_cards + more.own_cards,
    others_cards: @others_cards + more.others_cards,
    luck: @luck + more.luck,
  }
}

// Each seat's chance times the pot, in whole pence that add up to it. A race's chances all have the
// same denominator, so their remainders can be compared.
fn stakes(chances: [Chance], pot: Int) -> List<Int> {
  floors = chances.map(chance => chance.part * pot / chance.whole)
  remainders = chances.map(chance => chance.part * pot % chance.whole)
  spare = pot - floors.sum()
  List.filled_by(chances.size, seat => {
    if count_ahead(remainders, seat) < spare { floors[seat] + 1 } else { floors[seat] }
  })
}

// How many seats come before this one for a spare penny.
fn count_ahead(remainders: [Int], seat: Int) -> Int {
  own = remainders[seat]
  remainders[..seat].count(other => other >= own) + remainders[seat..].count(other => other > own)
}

// Puts a change in a seat's stake under the right heading.
fn entry(event: Event, seat: Int, change: Int) -> Figures {
  match event {
    :toss(_) => Figures { luck: change }
    :card(play) if play.by == seat => Figures { own_cards: change }
    :card(_) => Figures { others_cards: change }
  }
}

fn add_up(rows: [Figures], more: [Figures]) -> List<Figures> {
  require rows.size == more.size

  List.filled_by(rows.size, seat => rows[seat].plus(more[seat]))
}

// Each seat's figures for one race.
pub fn reckon(race: Race) -> List<Figures> {
  require race.is_over

  (pot, seats) = (race.pot(), race.seats())
  held = timeline(race).map(beat => stakes(beat.chances, pot))
  even_share = pot / seats.size
  var rows = held[0].map(stake => Figures { even_share, draft: stake - even_share })
  for at, event in race.events {
    rows = add_up(rows, seats.map(seat => entry(event, seat, held[at + 1][seat] - held[at][seat])))
  }

  rows
}

// Each seat's figures for all the races that have been run.
pub fn reckon_match(game: Game) -> List<Figures> {
  var rows = List.filled(game.players.size, Figures {})
  for race in game.finished { rows = add_up(rows, reckon(race)) }
  rows
}

// The seats with the most luck, or none at all if the penny favored nobody.
pub fn luckiest(rows: [Figures]) -> List<Int> {
  if rows.all(row => row.luck == 0) { return [] }
  List
    .filled_by(rows.size, seat => seat)
    .filter(seat => rows.all(row => row.luck <= rows[seat].luck))
}
