import test_tabs { css, open_tab }
import ./helpers { two_friends }
import ./page_helpers {
  RiggedCoin, Way, flip, flips_shown, open_match, press_for, read, ready_for, saved, settle, store,
}
import ./pattern { spell }

with test_tabs

test "in every round, each flip is one toss of the coin"
    with Coin = RiggedCoin(each("THHT", "HTTHTTTHTHHT")) {
  set_time_limit(120s)
  earlier = each(0..=4)
  tab = open_match(two_friends, List.filled(earlier, ("HHH HHT", "HHH")) + [("HHH HHT", "")])
  falls = copy Coin.falls
  for count in 1..=falls.size {
    flip(tab)
    expect flips_shown(tab) == spell(falls[..count])
    expect Coin.toss.calls.size == count
  }

  expect read(tab, ".purse") == "{36 * earlier}d | {12 * falls.size}d"
}

// Every pattern of five comes up among these sides, so each race ends whatever cards are played.
test "through a match with rivals and cards, the flips are just the coin's tosses, in order"
    with Coin = RiggedCoin("HHHHHTHHHTTHHTHTHHTTTHTHTTHTTTTT") {
  set_time_limit(120s)
  tab = open_match([:person("You"), :rival(:mabel), :rival(:wren)], [])
  settle()
  while not tab.is_visible("See how it went") {
    tab.click(css("#main"))
    settle()
  }

  flips = saved(tab).replay().finished.flat_map(race => race.flips)
  expect saved(tab).moves.any(move => move is :card(_))
  expect flips == List.filled_by(Coin.tossed, i => Coin.falls[i % Coin.falls.size])
}

// The first tab might have been frozen, or left for another site, with its penny in the air.
test "a penny in the air doesn't land in a match that another tab has started"
    with Coin = RiggedCoin("H") {
  first = open_match(two_friends, [("HHH TTT", "HT")])
  second = open_tab("/")
  first.click("Flip the penny")
  for step in ["New match", "Start the match", "Draft HHH", "Draft HHT"] { second.click(step) }
  settle()
  for tab in [first, second] { expect read(tab, ".pot") == "Pot 0d" }
}

test "a penny in the air doesn't settle a race that another tab's card has changed"
    with Coin = RiggedCoin("H") {
  // When Ann flips, the page says that heads would win her the whole pot.
  first = open_match(two_friends, [("HHH HHT", "THH")])
  second = open_tab("/")
  second.click("Change, 1 left for Bo")
  first.click("Flip the penny")
  second.click(css("[aria-label^=\"Make Bo's pattern HHH\"]"))
  settle()
  for tab in [first, second] {
    expect read(tab, ".call h2") == "Bo changed their own pattern to HHH."
    expect flips_shown(tab) == "THH" and read(tab, ".purse") == "0d | 0d"
  }
}

// The other tab's match is at the same point, so the move would be legal there. It's between
// friends, so it has no move of its own to make.
test "a move of any kind counts just in the match that it was chosen in"
    with Coin = RiggedCoin("H") {
  set_time_limit(120s)
  (way, is_replaced) = (each(Way.all), each(false, true))
  mine = ready_for(way)
  theirs = Score { players: [:person("Cy"), :person("Di")], moves: mine.moves }
  tab = open_match(two_friends, [])
  store(tab, mine)
  if way == :card { tab.click("Change, 1 left for Ann") }
  if is_replaced { store(tab, theirs, is_heard: false) }

  press_for(tab, way)
  settle()
  if is_replaced {
    expect saved(tab) == theirs and read(tab, ".name") == "Cy | Di"
  } else {
    expect saved(tab).moves.size == mine.moves.size + 1
  }
}
