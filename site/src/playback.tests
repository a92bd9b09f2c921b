// What goes on behind a replay, and what closes one.
import test_tabs { BrowserTab, css, open_tab }
import ./coin { Coin }
import ./helpers { moves_of, score_of, two_friends }
import ./page_helpers {
  RiggedCoin, comeback, flip, flips_shown, notices, open_match, read, saved, settle, store,
}

with test_tabs

fn is_replaying(tab: BrowserTab) -> Bool { tab.is_visible("Close replay") }

test "the match goes on behind a replay, until a new one closes it" with Coin = RiggedCoin("HT") {
  anns = open_match(two_friends, [comeback, ("HHH THH", "H")])
  bos = open_tab("/")
  before = saved(anns).moves
  anns.click("Flip the penny")
  anns.click("Replay round 1")
  settle()
  for key in ["end", "left", "f"] { anns.press(key) }
  settle()
  shown = read(anns, "main")
  flip(bos)
  expect read(anns, "main") == shown and shown.contains("Moment 5 of 6")

  anns.click("Close replay")
  expect flips_shown(anns) == "HHT" and read(anns, ".pot") == "Pot 36d"
  expect saved(anns).moves == before + moves_of("HT")
  expect read(anns, ".replays button") == "1"

  anns.click("Replay round 1")
  for step in ["New match", "Start the match"] { bos.click(step) }
  expect not is_replaying(anns) and anns.is_visible("Draft HHH") and read(anns, ".replays") == ""
}

test "a reload closes a replay, and so does a new match in its own tab" {
  tab = open_match(two_friends, [comeback])
  tab.click("Replay round 1")
  expect is_replaying(tab)
  if each(true, false) {
    tab.reload()
  } else {
    for step in ["New match", "Start the match"] { tab.click(step) }
  }

  expect not is_replaying(tab)
}

test "a new match closes a replay for good, even if it's heard of only after its first race" {
  tab = open_match(two_friends, [comeback])
  first = saved(tab)
  tab.click("Replay round 1")
  second = score_of(two_friends, [("HHH THH", "THTTTTHH")])
  for score in [second, first] {
    store(tab, score)
    expect not is_replaying(tab)
  }
}

test "rivals draft and play cards behind a replay" with Coin = RiggedCoin("T") {
  tab = open_match([:person("You"), :rival(:mabel)], [("HHH THH", "THH")])
  for step in ["Next round", "Replay round 1"] { tab.click(step) }
  settle()
  expect saved(tab).moves.last() is some(:pick(1, _)) and is_replaying(tab)
  tab.close()

  again = open_match([:person("You"), :rival(:mabel)], [("HHH THH", "THH"), ("THH HHH", "")])
  for step in ["Flip the penny", "Replay round 1"] { again.click(step) }
  settle()
  expect saved(again).moves.last() is some(:card(_)) and is_replaying(again)
}

test "a toss that's lost behind a replay is explained there" with Coin = RiggedCoin("H") {
  anns = open_match(two_friends, [comeback, ("HHH THH", "H")])
  bos = open_tab("/")
  bos.click("Change, 2 left for Bo")
  for step in ["Flip the penny", "Replay round 1"] { anns.click(step) }
  bos.click(css(".lane.seat-0 .target:last-child"))
  settle()
  anns.press("right")
  expect notices(anns).starts_with("Your toss didn't count") and is_replaying(anns)
}

// The table has a card in hand, and would take a flip or a card at any time.
test "nothing that's pressed in a replay makes a move" with Coin = RiggedCoin("H") {
  set_time_limit(120s)
  tab = open_match([:person("You"), :rival(:colonel)], [comeback, ("HHH THH", "T")])
  before = saved(tab)
  tab.press("c")
  tab.click("Replay round 1")
  for _ in 0..6 {
    for key in ["f", "c", "l", "enter", "space"] { tab.press(key) }
    tab.click(css(".seat-0 .pile:first-child"))
    tab.click(css(".lane.seat-1 .symbol:first-child"))
    expect tab.count(css(".lanes button")) == 0
    tab.press("right")
  }

  tab.press("escape")
  settle()
  expect saved(tab) == before and Coin.tossed == 0 and tab.count(css(".target")) == 0
}

test "a double click that opens a replay doesn't press the control that comes under it" {
  tab = open_match(two_friends, [comeback])
  tab.resize(390, 800)
  button = tab.bounding_box("Replay round 1")
  tab.resize(390, (button.y + 50.0).to_int_clamped(0, 2000))
  tab.double_click("Replay round 1")
  expect read(tab, ".call p") == "Moment 1 of 6: the start."
  settle()
  tab.double_click("Next moment")
  expect read(tab, ".call p") == "Moment 3 of 6: flip 2 came up heads."
}
