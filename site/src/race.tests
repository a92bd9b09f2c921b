// One race: who wins, how the pot is shared, and which cards can be played.
import ./helpers { field_of, play_of, race_of }

test "the first pattern to match the latest flips takes the pot" {
  expect race_of("HTH THH", "TTH").winners() == []
  race = race_of("HTH THH", "TTHH")
  expect race.winners() == [1] and race.payouts() == [0, 48]
}

test "a pattern doesn't win backward, or with flips in between" {
  expect not race_of("HHT TTT", "THH").is_over
  expect not race_of("HHH TTT", "HHTH").is_over
}

test "patterns that finish together share the pot" {
  expect race_of("THHT HHT TTT", "THHT").payouts() == [24, 24, 0]
  expect race_of("HHT HHT HHT", "HHHHT").payouts() == [20, 20, 20]
  expect race_of("HHT HHT THHT TTHHT", "TTHHT").payouts() == [15, 15, 15, 15]
}

test "a card that makes a pattern match the flips wins nothing until it appears anew" {
  var race = race_of("HTT TTT", "HTH 0>0:2")
  expect race.field == field_of("HTH TTT") and race.winners() == []
  race.toss(:tails)
  expect race.winners() == []
  race.toss(:heads)
  expect race.winners() == [0]
}

test "a changed pattern counts the flips that were made before the change" {
  expect race_of("HHH TTT", "HT 0>0:1 H").winners() == [0]
}

test "a card waits for the first flip, and a second card for the next" {
  card = play_of("0>1+H")
  var race = race_of("HHH TTT", "")
  expect not race.play(card)
  race.toss(:heads)
  expect race.play(card)
  expect not race.play(card)
  race.toss(:tails)
  expect race.play(card)
  expect race.field == field_of("HHH TTTHH")
}

test "a player who has played stays shut out until the next flip, whoever else plays" {
  var race = race_of("HHH TTT HTH", "H")
  for by in 0..3 {
    expect race.play(Play { by, target: 0, how: :change(0) })
    for earlier in 0..=by {
      expect not race.play(Play { by: earlier, target: 1, how: :change(0) })
    }
  }

  race.toss(:tails)
  for by in 0..3 { expect race.play(Play { by, target: 1, how: :change(0) }) }
}

test "a card that makes no sense is refused" {
  var race = race_of("HHH TTTHH", "H")
  for card in ["0>0+H", "0>1+H", "0>0:3", "0>2:0", "2>0:0"] { expect not race.play(play_of(card)) }
  expect not race.play(Play { by: 0, target: 0, how: :change(-1) })
}
