// Splits what each player won into what the draft, the cards and the penny did.
import ./chance { Chance }
import ./fortunes { is_whole, timeline }
import ./game { Game }
import ./race { Event, Race, winnings }

// All of these are in pence.
pub data Figures {
  even_share: Int = 0,
  draft: Int = 0,
  own_cards: Int = 0,
  others_cards: Int = 0,
  luck: Int = 0,
}

pub fn Figures.total(self) -> Int { @even_share + @draft + @own_cards + @others_cards + @luck }

fn Figures.plus(self, more: Figures) -> Figures {
  Figures {
    even_share: @even_share + more.even_share,
    draft: @draft + more.draft,
    own_cards: @own_cards + more.own_cards,
    others_cards: @others_cards + more.others_cards,
    luck: @luck + more.luck,
  }
}

// Each seat's chance times the pot, in whole pence that add up to it. A race's chances all have the
// same denominator, so their remainders can be compared.
fn stakes(chances: [Chance], pot: Int) -> List<Int> {
  proved require 1 <= chances.size <= 4 and is_whole(chances) and pot >= 0
  claim result.size == chances.size and result.sum() == pot

  // Each is rounded down, and may get one spare penny. Those go to the largest remainders, and the
  // earlier seat among equals, but never to a stake that was exact.
  claim every seat, chance in chances {
    spec extra = result[seat] - chance.part * pot / chance.whole
    extra == 0 or (extra == 1 and left_over(chance, pot) > 0)
  }

  claim every a, first in chances {
    every b, second in chances {
      if result[a] > first.part * pot / first.whole
          and result[b] == second.part * pot / second.whole {
        left_over(first, pot) > left_over(second, pot)
          or (left_over(first, pot) == left_over(second, pot) and a < b)
      }
    }
  }

  floors = chances.map(chance => chance.part * pot / chance.whole)
  remainders = chances.map(chance => chance.part * pot % chance.whole)
  proof nothing_is_lost(chances, floors, remainders, pot, chances[0].whole)
  proof enough_remainders(remainders, pot - floors.sum(), chances[0].whole)
  spares = spare_pence(remainders, pot - floors.sum())

  var held = List<Int>()
  for seat, pence in floors {
    invariant held.sum() == floors[..seat].sum() + spares[..seat].sum()

    held.push(pence + spares[seat])
  }

  held
}

spec fn left_over(chance: Chance, pot: Int) -> Int { chance.part * pot % chance.whole }

proof fn nothing_is_lost(
  chances: [Chance],
  floors: [Int],
  remainders: [Int],
  pot: Int,
  whole: Int,
) {
  require floors.size == chances.size and remainders.size == chances.size
  require every i, chance in chances { floors[i] * whole + remainders[i] == chance.part * pot }
  claim floors.sum() * whole + remainders.sum() == chances.map(other => other.part).sum() * pot

  last = chances.size - 1
  if last >= 0 {
    nothing_is_lost(chances[..last], floors[..last], remainders[..last], pot, whole)
  }
}

// Each remainder is less than a penny, so there are no more spare pence than stakes that have one.
proof fn enough_remainders(remainders: [Int], spare: Int, whole: Int) {
  require remainders.size <= 4 and whole > 0 and remainders.sum() == spare * whole
  require every remainder in remainders { 0 <= remainder < whole }
  claim 0 <= spare <= remainders.count(remainder => remainder > 0)

  prove 0 <= spare <= remainders.count(remainder => remainder > 0) by { cases remainders.size }
}

// Who gets a spare penny, as 1 or 0 for each seat.
fn spare_pence(remainders: [Int], spare: Int) -> List<Int> {
  proved require remainders.size <= 4 and 0 <= spare <= remainders.count(remainder => remainder > 0)
  claim result.size == remainders.size and result.sum() == spare
  claim every seat, extra in result { extra == 0 or (extra == 1 and remainders[seat] > 0) }
  claim every a, first in remainders {
    every b, second in remainders {
      if result[a] > result[b] { first > second or (first == second and a < b) }
    }
  }

  seats = List.filled_by(remainders.size, seat => seat)
  queue = seats.sorted_by(seat => (-remainders[seat], seat))
  var extras = List.filled(remainders.size, 0)
  for place in 0..spare {
    invariant every i, seat in queue {
      extras[seat] == if i < place { 1 } else { 0 }
    }

    extras[queue[place]] = 1
  }

  extras
}

// The figures at the start of a race, from the stakes then.
fn starting_figures(held: [Int], pot: Int) -> List<Figures> {
  proved require 1 <= held.size <= 4 and held.sum() == pot and pot % 12 == 0
  claim result.size == held.size and is_balanced(result)
  claim every seat, row in result { row.total() == held[seat] }

  even_share = pot / held.size
  var rows = List<Figures>()
  for seat, stake in held {
    invariant rows.sum(row => row.draft) == held[..seat].sum() - seat * even_share
    invariant rows.sum(row => row.own_cards + row.others_cards) == 0
      and rows.sum(row => row.luck) == 0

    rows.push(Figures { even_share, draft: stake - even_share })
  }

  rows
}

// Puts what an event did to each stake under the right heading.
fn entries(event: Event, before: [Int], after: [Int]) -> List<Figures> {
  proved require before.size == after.size and before.sum() == after.sum()
  claim result.size == before.size and is_balanced(result)
  claim every seat, row in result { row.total() == after[seat] - before[seat] }

  var rows = List<Figures>()
  for seat, stake in before {
    spec moved = after[..seat].sum() - before[..seat].sum()

    invariant rows.sum(row => row.draft) == 0
    invariant rows.sum(row => row.luck) == if event is :toss(_) { moved } else { 0 }
    invariant rows.sum(row => row.own_cards + row.others_cards)
      == if event is :toss(_) { 0 } else { moved }

    change = after[seat] - stake
    rows.push(match event {
      :toss(_) => Figures { luck: change }
      :card(play) if play.by == seat => Figures { own_cards: change }
      :card(_) => Figures { others_cards: change }
    })
  }

  rows
}

// Whatever one player gains by the draft, by cards or by luck, the others lose in the same way.
spec fn is_balanced(rows: [Figures]) -> Bool {
  rows.sum(row => row.draft) == 0
    and rows.sum(row => row.own_cards + row.others_cards) == 0
    and rows.sum(row => row.luck) == 0
}

fn add_up(rows: [Figures], more: [Figures]) -> List<Figures> {
  require rows.size == more.size
  proved require rows.size <= 4
  claim result.size == rows.size
  claim every seat, row in result { row.total() == rows[seat].total() + more[seat].total() }
  claim if is_balanced(rows) and is_balanced(more) { is_balanced(result) }

  List.filled_by(rows.size, seat => rows[seat].plus(more[seat]))
}

// Each seat's figures for one race.
pub fn reckon(race: Race) -> List<Figures> {
  require race.is_over
  claim result.size == race.field.size and is_balanced(result)
  claim every seat, row in result { row.total() == winnings(race, seat) }

  (pot, beats) = (race.pot(), timeline(race))
  var held = stakes(beats[0].chances, pot)
  var rows = starting_figures(held, pot)
  for at, event in race.events {
    invariant rows.size == race.field.size and held.size == rows.size
    invariant held.sum() == pot and is_balanced(rows)
    invariant every seat, row in rows { row.total() == held[seat] }
    invariant every seat, chance in beats[at].chances {
      if left_over(chance, pot) == 0 { held[seat] == chance.part * pot / chance.whole }
    }

    after = stakes(beats[at + 1].chances, pot)
    rows = add_up(rows, entries(event, held, after))
    held = after
  }

  rows
}

// Each seat's figures for all the races that have been run.
pub fn reckon_match(game: Game) -> List<Figures> {
  claim result.size == game.players.size and is_balanced(result)
  claim every seat, row in result { row.total() == game.purses[seat] }

  var rows = List.filled(game.players.size, Figures {})
  for i, race in game.finished {
    invariant rows.size == game.players.size and is_balanced(rows)
    invariant every seat, row in rows {
      row.total() == game.finished[..i].sum(run => winnings(run, seat))
    }

    rows = add_up(rows, reckon(race))
  }

  rows
}

// The seats with the most luck, or none at all if the penny favored nobody.
pub fn luckiest(rows: [Figures]) -> List<Int> {
  claim every seat: Int {
    result.has(seat)
      == (0 <= seat < rows.size
        and (any row in rows { row.luck != 0 })
        and every row in rows { row.luck <= rows[seat].luck })
  }

  if rows.all(row => row.luck == 0) { return [] }
  List
    .filled_by(rows.size, seat => seat)
    .filter(seat => rows.all(row => row.luck <= rows[seat].luck))
}
