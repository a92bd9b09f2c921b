// The page as a whole: playing from start to finish, and the masthead.
import test_tabs { css, open_tab }
import ./helpers { three_friends, two_friends }
import ./page_helpers {
  RiggedCoin, flip, flips_shown, open_match, patterns, read, reckoning, settle,
}

test "two friends draft, race and are paid" with test_tabs, Coin = RiggedCoin("HTHH") {
  tab = open_match(two_friends, [])
  expect read(tab, ".call h2") == "Bo, draft your pattern."
  tab.click("HHT, free")
  tab.click("Draft HHT")

  // These are the published chances of each pattern against HHT.
  expect read(tab, ".choice .note") == "50% | Bo | 33% | 33% | 75% | 38% | 50% | 30%"
  tab.click("THH, 75%")
  expect read(tab, ".lane .percent") == "75% | 25%"
  tab.click("Draft THH")
  flip(tab)
  expect read(tab, ".lane .fraction") == "1 in 2 | 1 in 2"
  expect read(tab, ".seat-1 .pattern .lit") == "H" and read(tab, ".seat-0 .pattern .lit") == ""
  flip(tab, times: 3)
  expect read(tab, ".call h2") == "Ann won 48d with THH."
  expect flips_shown(tab) == "HTHH" and read(tab, ".flips .lit") == "T | H | H"
  expect read(tab, ".purse") == "48d | 0d" and read(tab, ".fraction") == "won 48d | lost"
  tab.click("Next round")
  expect read(tab, ".call h2") == "Ann, draft your pattern." and tab.is_visible("Round 2 of 5")
}

test "the README's example goes as it says, however the penny falls"
    with test_tabs, Coin = RiggedCoin(each("THH", "HHHTHH", "HTTHTHH")) {
  set_time_limit(120s)
  tab = open_tab("/")
  for step in ["New match", "Mabel", "The Colonel", "Add a friend"] { tab.click(step) }
  tab.type("Name 1", "Ann")
  tab.type("Name 2", "Bo")
  for step in ["Start the match", "Draft HHH", "THH, 88%", "Draft THH"] { tab.click(step) }
  expect patterns(tab) == "THH HHH" and read(tab, ".fraction") == "7 in 8 | 1 in 8"
  flip(tab)
  expect read(tab, ".seat-0 .percent") == if Coin.falls[0] == :heads { "75%" } else { "100%" }
  tab.click("Change, 1 left for Bo")
  tab.click(css(".lane.seat-1 .target:first-child"))
  expect patterns(tab) == "THH THH" and read(tab, ".percent") == "50% | 50%"
  flip(tab, times: Coin.falls.size - 1)
  expect read(tab, ".call h2") == "A dead heat! Ann and Bo took {6 * Coin.falls.size}d each."
}

test "three friends share a pot in a dead heat" with test_tabs, Coin = RiggedCoin("HHT") {
  tab = open_match(three_friends, [("HHT HHH HTT", "H 1>1:2 2>2:1")])
  flip(tab, times: 3)
  expect read(tab, ".call h2") == "A dead heat! Ann, Bo and Cy took 16d each."
  expect read(tab, ".call p")
    == "Next round, the richest drafts first and everyone gets two more cards."
  expect read(tab, ".diagram h2") == "The last flip"
}

test "a pot of over a thousand pence is written with a comma, and its race can be replayed"
    with test_tabs {
  set_time_limit(120s)
  tab = open_match(two_friends, [("HHH TTT", "{"HT".repeat(41)}HHH")])
  expect read(tab, ".call h2, .pot") == "Ann won 1,020d with HHH. | Pot 1,020d"
  tab.click("Replay round 1")
  expect read(tab, ".call p") == "Moment 1 of 86: the start."
  expect reckoning(tab)[0] == "Ann 510d 0d 0d 0d +510d 1,020d"
}

test "the sound button stays beside New match, and on a phone so does the round" with test_tabs {
  set_time_limit(120s)
  tab = open_match(two_friends, [("HHH TTT", "HHH")])
  if each(true, false) { tab.click("Replay round 1") }
  for width in [320, 340, 360, 610, 1280] {
    tab.resize(width, 800)
    (new_match, sound) = (tab.bounding_box("New match"), tab.bounding_box("Turn sound on"))
    expect sound.y == new_match.y and sound.x >= new_match.x + new_match.width
    expect sound.x + sound.width <= F64(width)
    if width is 340 | 360 { expect tab.bounding_box(css(".round")).y >= sound.y }
  }
}

test "a whole match against three rivals pays out every pot" with test_tabs {
  set_time_limit(120s)
  tab = open_match([:person("You"), :rival(:mabel), :rival(:colonel), :rival(:wren)], [])
  var flips = 0
  while not tab.is_visible("See how it went") {
    settle()
    if tab.is_visible("Flip the penny") { flips += 1 }
    if not tab.is_visible("See how it went") { tab.click(css("#main")) }
  }

  purses = tab.texts(css(".purse")).filter_map(purse => purse.replace("d", "").to_int())
  expect purses.size == 4 and purses.sum() == 12 * flips
  tab.click("See how it went")
  expect tab.count(css(".reversals li")) == 3
}

test "nothing that's done at random breaks the page" with test_tabs {
  set_time_limit(120s)
  tab = open_match([:person("Ann"), :person("Bo"), :rival(:wren)], [("HHH TTT HTT", "HTHT")])
  tab.run_random_steps(80)
  expect tab.is_visible("The Old Penny Race")
}
