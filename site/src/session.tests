// Each flip is one toss of the coin, however fast the presses come.
import test_tabs { css, open_tab, wait }
import ./helpers { two_friends }
import ./page_helpers { RiggedCoin, flip, flips_shown, open_match, read, saved, settle }
import ./pattern { spell }

with test_tabs

test "in every round, each flip is one toss of the coin"
    with Coin = RiggedCoin(each("THHT", "HTTHTTTHTHHT")) {
  set_time_limit(120s)
  earlier = each(0..=4)
  tab = open_match(two_friends, List.filled(earlier, ("HHH HHT", "HHH")) + [("HHH HHT", "")])
  falls = copy Coin.falls
  for count in 1..=falls.size {
    flip(tab)
    expect flips_shown(tab) == spell(falls[..count])
    expect Coin.toss.calls.size == count
  }

  expect read(tab, ".purse") == "{36 * earlier}d | {12 * falls.size}d"
}

// Every pattern of five comes up among these sides, so each race ends whatever cards are played.
test "through a match with rivals and cards, the flips are just the coin's tosses, in order"
    with Coin = RiggedCoin("HHHHHTHHHTTHHTHTHHTTTHTHTTHTTTTT") {
  set_time_limit(120s)
  tab = open_match([:person("You"), :rival(:mabel), :rival(:wren)], [])
  settle()
  while not tab.is_visible("See how it went") {
    tab.click(css("#main"))
    settle()
  }

  flips = saved(tab).game().finished.flat_map(race => race.flips)
  expect saved(tab).moves.any(move => move is :card(_))
  expect flips == List.filled_by(Coin.tossed, i => Coin.falls[i % Coin.falls.size])
}

test "a second press while the penny is in the air tosses nothing" with Coin = RiggedCoin("HT") {
  tab = open_tab("/")
  settle()
  tab.click(css("#main"))
  tab.double_click("Flip the penny")
  settle()
  expect flips_shown(tab) == "H" and read(tab, ".pot") == "Pot 12d"
}

test "a hurried press doesn't skip the result" with Coin = RiggedCoin("H") {
  tab = open_match(two_friends, [("HHH TTT", "HH")])
  tab.click("Flip the penny")
  wait(1s)
  tab.press("enter")
  settle()
  expect read(tab, ".call h2") == "Ann won 36d with HHH."
}
