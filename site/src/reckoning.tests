// The reckoning's figures. replay.tests and finale.tests read them back from the page.
import random
import ./game { Move }
import ./helpers { Turn, drawn_match, race_of }
import ./odds { chances }
import ./players { Players }

fn columns(row: Figures) -> List<Int> {
  [row.even_share, row.draft, row.own_cards, row.others_cards, row.luck]
}

test "a bad draft is made up for by a card and the penny" {
  expect reckon(race_of("HHH THH", "TH 0>1:2 HH")).map(columns)
    == [[24, -18, 16, 0, 26], [24, 18, 0, -16, -26]]
}

test "spare pence go to the largest remainders, and the earlier seat among equals" {
  race = race_of("HHH HTT HTH", "HT 0>2:2 T")
  beats = timeline(race)
  expect stakes(beats[0].chances, 36) == [9, 14, 13] and stakes(beats[3].chances, 36) == [7, 15, 14]
  expect reckon(race).map(columns) == [[12, -3, 7, 0, -16], [12, 2, 0, -3, 7], [12, 1, 0, -4, 9]]
}

fn luckiest_of(luck: List<Int>) -> List<Int> {
  luckiest(luck.map(pence => Figures { luck: pence }))
}

test luckiest_of {
  [-3, 1, 2]    => [2]
  [4, -8, 4, 0] => [0, 2]
  [0, 0, 0]     => []
}

// Hands out the spare pence one at a time, each to whoever is owed the most.
fn plain_stakes(shown: [Chance], pot: Int) -> List<Int> {
  var given = shown.map(chance => chance.part * pot / chance.whole)
  while given.sum() < pot {
    var next = 0
    for seat, chance in shown {
      owed = chance.part * pot - given[seat] * chance.whole
      most = shown[next].part * pot - given[next] * shown[next].whole
      if owed * shown[next].whole > most * chance.whole { next = seat }
    }

    given[next] += 1
  }

  given
}

test "the reckoning agrees with one that's kept at the table" (players: Players, seed: u16) {
  var rng = random.new(seed)
  var books = List.filled(players.size, List.filled(5, 0))
  var seen = List<(Move, List<Chance>)>()
  for Turn { move: made, game, .. } in drawn_match(players, edit rng) {
    race = game.race() else continue
    seen.push((made, chances(race)))
    if not race.is_over { continue }

    pot = 12 * race.flips.size
    for seat in game.seats() {
      var stake = pot / players.size
      books[seat][0] += stake
      for (move, shown) in seen {
        column = match move {
          :card(play) => if play.by == seat { 2 } else { 3 }
          :toss(_) => 4
          else => 1
        }

        books[seat][column] += plain_stakes(shown, pot)[seat] - stake
        stake = plain_stakes(shown, pot)[seat]
      }
    }

    seen.clear()
    expect reckon_match(game).map(columns) == books and books.map(row => row.sum()) == game.purses
  }
}
