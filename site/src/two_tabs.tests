// Which moves count when two tabs share a match. notices.tests has what's said about a lost toss.
import test_tabs { css, open_tab, wait }
import ./coin { Coin }
import ./helpers { score_of, two_friends }
import ./page_helpers {
  RiggedCoin, Way, flips_shown, open_match, press_for, read, ready_for, saved, settle, store,
}
import ./players { Players }
import ./score { Score }

with test_tabs

test "two tabs share a match, and each rival picks once" {
  first = open_tab("/")
  second = open_tab("/")
  settle()
  expect second.count(css(".choice.taken")) == 2
  expect read(first, ".pattern .symbol") == read(second, ".pattern .symbol")
}

test "a penny that's flipped in two tabs at once still waits for a rival's card"
    with Coin = RiggedCoin("H") {
  // The third head makes the Colonel's card worth his price, and the fourth is already in the air.
  first = open_match([:person("You"), :rival(:colonel)], [("HHT HTH", "HH")])
  second = open_tab("/")
  first.click("Flip the penny")
  wait(300ms)
  second.click("Flip the penny")
  settle()
  for tab in [first, second] {
    expect flips_shown(tab) == "HHH"
    expect read(tab, ".call h2") == "The Colonel changed your pattern to THT."
  }
}

test "a tab that's behind can't play a card ahead of a rival's" {
  players: Players = [:person("You"), :rival(:colonel)]
  tab = open_match(players, [("HHT HTH", "HH")])
  tab.click("Change, 1 left for You")
  store(tab, score_of(players, [("HHT HTH", "HHH")]), is_heard: false)
  tab.click(css(".lane.seat-1 .target:last-child"))
  settle()
  expect read(tab, ".story li span") == "The Colonel changed your pattern to THT"
  expect tab.is_enabled("Change, 1 left for You")
}

// The first tab might have been frozen, or left for another site, with its penny in the air.
test "a penny in the air doesn't land in a match that another tab has started"
    with Coin = RiggedCoin("H") {
  first = open_match(two_friends, [("HHH TTT", "HT")])
  second = open_tab("/")
  first.click("Flip the penny")
  for step in ["New match", "Start the match", "Draft HHH", "Draft HHT"] { second.click(step) }
  settle()
  for tab in [first, second] { expect read(tab, ".pot") == "Pot 0d" }
}

test "a penny in the air doesn't settle a race that another tab's card has changed"
    with Coin = RiggedCoin("H") {
  // When Ann flips, the page says that heads would win her the whole pot.
  first = open_match(two_friends, [("HHH HHT", "THH")])
  second = open_tab("/")
  second.click("Change, 1 left for Bo")
  first.click("Flip the penny")
  second.click(css("[aria-label^=\"Make Bo's pattern HHH\"]"))
  settle()
  for tab in [first, second] {
    expect read(tab, ".call h2") == "Bo changed their own pattern to HHH."
    expect flips_shown(tab) == "THH" and read(tab, ".purse") == "0d | 0d"
  }
}

// The other tab's match is at the same point, so the move would be legal there. It's between
// friends, so it has no move of its own to make.
test "a move of any kind counts just in the match that it was chosen in"
    with Coin = RiggedCoin("H") {
  set_time_limit(120s)
  (way, is_replaced) = (each(Way.all), each(false, true))
  mine = ready_for(way)
  theirs = Score { players: [:person("Cy"), :person("Di")], moves: mine.moves }
  tab = open_match(two_friends, [])
  store(tab, mine)
  if way == :card { tab.click("Change, 1 left for Ann") }
  if is_replaced { store(tab, theirs, is_heard: false) }

  press_for(tab, way)
  settle()
  if is_replaced {
    expect saved(tab) == theirs and read(tab, ".name") == "Cy | Di"
  } else {
    expect saved(tab).moves.size == mine.moves.size + 1
  }
}
