// Taking back a card on the page, in one tab or two. score.tests has what it does to a score.
import test_tabs { BrowserTab, css, open_tab, role, wait }
import ./coin { Coin }
import ./game { Move }
import ./helpers { field_of, score_of, three_friends, two_friends }
import ./page_helpers {
  RiggedCoin, change_bos_pattern, comeback, flip, flips_shown, notices, offered,
  open_after_two_flips, open_match, open_score, patterns, read, reckoning, saved, settle, store,
}
import ./players { Players }
import ./score { Score }

with test_tabs

const anns_line = "Ann took back a card."

// What taking back a card should restore. The lanes have the patterns, purses, hands and chances.
fn all_but_headline(tab: BrowserTab) -> List<Text> {
  tab.texts(css(".lane, .lit, .flips, .pot, .diagram, .story"))
    + [tab.attribute(css(".line.seat-0 polyline"), "points") else panic("there's no chart")]
}

test "a card that's taken back leaves the table as it was" {
  tab = open_after_two_flips()
  before = all_but_headline(tab)
  expect offered(tab) == ""
  change_bos_pattern(tab)
  expect read(tab, ".seat-0 .percent") == "33%" and tab.is_visible("Change, 0 left for Ann")
  expect offered(tab) == "Ann" and tab.count(css(".story li")) == 1

  tab.click("Take back")
  expect patterns(tab) == "HHH THH" and read(tab, ".seat-0 .percent") == "0%"
  expect tab.is_enabled("Change, 1 left for Ann")
  expect flips_shown(tab) == "TH" and read(tab, ".pot") == "Pot 24d"
  expect read(tab, ".story li") == "" and offered(tab) == "" and all_but_headline(tab) == before
  expect read(tab, "[role=status] :is(h2, p)") == "{anns_line} | Flip again, or play a card first."
}

test "a card that's played instead is the only one in the replay" with Coin = RiggedCoin("H") {
  tab = open_after_two_flips()
  change_bos_pattern(tab)
  for step in ["Take back", "Change, 1 left for Ann"] { tab.click(step) }
  expect tab.is_visible(anns_line)
  tab.click("Make Ann's pattern THH, for 50%")
  expect read(tab, ".call h2") == "Ann changed their own pattern to THH."
  flip(tab)
  expect read(tab, ".purse") == "18d | 18d"

  tab.click("Replay round 1")
  expect read(tab, ".call p") == "Moment 1 of 5: the start."
  for shown in ["HHH THH", "HHH THH", "HHH THH", "THH THH", "THH THH"] {
    expect patterns(tab) == shown
    tab.press("right")
  }

  expect reckoning(tab) == ["Ann 18d −13d +18d 0d −5d 18d", "Bo 18d +13d 0d −18d +5d 18d"]
}

test "a card that's taken back and not played again is kept" with Coin = RiggedCoin("H") {
  tab = open_after_two_flips()
  change_bos_pattern(tab)
  tab.click("Take back")
  flip(tab)
  expect read(tab, ".call h2") == "Bo won 36d with THH."
  tab.click("Replay round 1")
  expect read(tab, ".call p") == "Moment 1 of 4: the start."
  expect reckoning(tab)[0] == "Ann 18d −13d 0d 0d −5d 0d"
  for step in ["Close replay", "Next round"] { tab.click(step) }
  expect read(tab, ".lane.seat-0 .count") == "×2 | ×2"
}

test "the offer and the taking back outlast a reload, as often as you like" {
  tab = open_match(two_friends, [("HHT HTH", "H")])
  before = saved(tab)
  expect read(tab, ".seat-1 .percent") == "33%"
  for is_reloaded in [true, false, false, false] {
    tab.click("Lengthen, 1 left for Bo")
    tab.click("Make Ann's pattern HHTT, for 67%")
    if is_reloaded { tab.reload() }
    expect offered(tab) == "Bo" and read(tab, ".seat-1 .percent") == "67%"
    tab.click("Take back")
    expect tab.is_visible("Bo took back a card.")
    if is_reloaded { tab.reload() }
    expect patterns(tab) == "HHT HTH" and read(tab, ".seat-1 .percent") == "33%"
    expect tab.is_enabled("Lengthen, 1 left for Bo") and offered(tab) == "" and saved(tab) == before
  }
}

test "the offer goes once the penny is in the air" with Coin = RiggedCoin("H") {
  tab = open_after_two_flips()
  change_bos_pattern(tab)
  expect offered(tab) == "Ann"
  tab.click("Flip the penny")
  expect tab.is_visible(role(:img, "The penny is in the air")) and offered(tab) == ""
  settle()
  expect patterns(tab) == "HHH THT" and read(tab, ".seat-0 .percent") == "67%"
  expect tab.is_visible("Change, 0 left for Ann") and offered(tab) == ""
  flip(tab)
  tab.click("Replay round 1")
  for _ in 0..6 {
    expect offered(tab) == ""
    tab.press("right")
  }
}

test "a friend's later card goes back too, and an earlier one stands" {
  tab = open_match(two_friends, [("HHH THH", "TH 0>1+T 1>1:3")])
  expect offered(tab) == "Ann | Bo" and patterns(tab) == "HHH THHH"
  if each(true, false) {
    tab.click(css(".seat-1 .take-back"))
    expect offered(tab) == "Ann" and patterns(tab) == "HHH THHT"
    expect read(tab, ".call :is(h2, p)")
      == "Bo took back a card. | Flip again, or play a card first."
  } else {
    tab.click(css(".seat-0 .take-back"))
    expect offered(tab) == "" and patterns(tab) == "HHH THH"
    expect read(tab, ".call :is(h2, p)") == "{anns_line} | Bo got back the card played after it."
    expect read(tab, ".count") == "×1 | ×1 | ×1 | ×1"
  }
}

test "all the friends whose later cards go back are named" {
  tab = open_match(three_friends, [("HHH TTT HTT", "H 0>2:0 1>0+T 2>0:3")])
  expect patterns(tab) == "HHHH TTT TTT" and read(tab, ".percent") == "36% | 32% | 32%"
  tab.click(css(".seat-0 .take-back"))
  expect read(tab, ".call :is(h2, p)")
    == "{anns_line} | Bo and Cy got back the cards played after it."
  expect read(tab, ".percent") == "40% | 0% | 60%"
  expect read(tab, ".count") == "×1 | ×1 | ×1 | ×1 | ×1 | ×1"
}

const ann_and_wren: Players = [:person("Ann"), :rival(:wren)]

test "U takes back your card, and never a rival's that came before it"
    with Coin = RiggedCoin("HTT") {
  tab = open_match(ann_and_wren, [("HTH HTT", "")])
  flip(tab, times: 2)
  before = saved(tab)
  tab.press("u")
  expect read(tab, ".call h2") == "Wren changed Ann's pattern to TTH." and offered(tab) == ""
  expect saved(tab) == before
  tab.click("Lengthen, 1 left for Ann")
  tab.click("Make Wren's pattern HTTH, for 75%")
  for _ in 0..2 {
    tab.press("u")
    settle()
    expect patterns(tab) == "TTH HTT" and read(tab, ".seat-0 .percent") == "0%"
    expect read(tab, ".count") == "×1 | ×1 | ×0 | ×1" and saved(tab) == before
    expect read(tab, ".call h2") == anns_line
  }

  flip(tab)
  expect read(tab, ".call h2") == "Wren won 36d with HTT."
  tab.click("Replay round 1")
  for moment in 1..=5 {
    expect read(tab, ".call p").starts_with("Moment {moment} of 5")
    expect tab.is_visible("Wren had a card to play first.") == (moment == 3)
    expect tab.is_visible("Lengthen Wren's pattern to HTTH, worth 18d") == (moment == 4)
    tab.press("right")
  }
}

test "a rival's answer goes back with your card, or is never played" {
  // Mabel is certain to win, until your card takes half of that.
  tab = open_match([:person("You"), :rival(:mabel)], [("HHH THH", "TTTT")])
  (before, has_answered) = (saved(tab), each(true, false))
  tab.click("Change, 1 left for You")
  tab.click("Make your pattern THH, for 50%")
  if has_answered { settle() } else { wait(1s) }
  expect tab.count(css(".story li")) == if has_answered { 2 } else { 1 }
  expect offered(tab) == "You"
  tab.click("Take back")
  settle()
  expect saved(tab) == before and read(tab, ".count") == "×1 | ×1 | ×1 | ×1"
  expect read(tab, ".call h2") == "You took back a card."
  expect tab.is_visible("Mabel got back the card played after it.") == has_answered
}

test "U does nothing among friends, behind a replay or a dialog, or with the penny in the air"
    with Coin = RiggedCoin("T") {
  first_step = each("Replay round 1", "How to play", "Flip the penny", "")
  players = if first_step.is_empty() { two_friends } else { ann_and_wren }
  tab = open_match(players, [("HTH HTT", "HTH"), ("HTH HTT", "HT 1>0:0 0>1+H")])
  before = saved(tab)
  expect offered(tab).starts_with("Ann")
  if not first_step.is_empty() { tab.click(first_step) }
  tab.press("u")
  expect saved(tab) == before
}

test "U takes back no pick, and no card of a race that's over" {
  tab = open_match(ann_and_wren, [("HTH HTT", each("", "HT 0>1+T H"))])
  before = saved(tab)
  tab.press("u")
  expect saved(tab) == before and offered(tab) == ""
}

test "the button works by keyboard, and a second press takes up the card and doesn't flip" {
  tab = open_match(two_friends, [("HHH THH", "TH 0>1+T")])
  tab.focus(css("#main"))
  for _ in 0..2 { tab.press("tab") }
  expect tab.is_focused("Take back")
    and tab.attribute("Take back", "aria-description") == "Ann's card"
  key = each("enter", "space")
  tab.press(key)
  expect patterns(tab) == "HHH THH" and tab.is_focused("Lengthen, 1 left for Ann")
  tab.press(key)
  expect tab.count(css(".target")) == 2
}

test "only the tab that took a card back says so, until the next move in any tab"
    with Coin = RiggedCoin("T") {
  anns = open_match(two_friends, [("HHH THH", "TH 0>1:2")])
  bos = open_tab("/")
  anns.click("Take back")
  wait(1h)
  expect anns.is_visible(anns_line) and read(bos, ".call h2") == "Heads."
  expect all_but_headline(anns) == all_but_headline(bos)
  if each(true, false) {
    anns.click("Flip the penny")
  } else {
    change_bos_pattern(bos)
    bos.click("Take back")
  }

  expect read(anns, ".call h2") == "Heads."
}

test "a tab that's behind can't take back a card that a flip has followed" {
  tab = open_match(two_friends, [("HHH THH", "TH 0>1:2")])
  var later = saved(tab)
  later.moves.push(:toss(:heads))
  store(tab, later, is_heard: false)
  tab.click("Take back")
  expect saved(tab) == later and patterns(tab) == "HHH THT" and not tab.is_visible(anns_line)
}

// In each of these Ann has a card that she could take back, but not in the match that she sees.
test "a tab that's behind takes nothing back from a match that has changed, and catches up" {
  (story, chance) =
    each(("TH 0>1:2 1>0+T", "33%"), ("TH 0>0:0", "50%"), ("TH 0>1:2 H 0>1+T", "75%"))

  tab = open_after_two_flips()
  change_bos_pattern(tab)
  later = score_of(two_friends, [("HHH THH", story)])
  store(tab, later, is_heard: false)
  expect patterns(tab) == "HHH THT"
  tab.click("Take back")
  expect saved(tab) == later and not tab.is_visible(anns_line)
  expect read(tab, ".seat-0 .percent") == chance
  expect later.game().race()?.field == field_of(patterns(tab))
}

test "a toss that's overtaken by another tab's taking back doesn't count, and is explained"
    with Coin = RiggedCoin("H") {
  bos = open_match(two_friends, [("HHH THH", "TH 0>1:2")])
  anns = open_tab("/")
  bos.click("Flip the penny")
  anns.click("Take back")
  settle()
  expect flips_shown(bos) == "TH" and patterns(bos) == "HHH THH"
  expect notices(bos).starts_with("Your toss didn't count")
}

test "another tab's taking back doesn't close a replay" {
  bos = open_match(two_friends, [comeback, ("HHH THH", "TH 0>1:2")])
  anns = open_tab("/")
  for step in ["Replay round 1", "Last moment"] { bos.click(step) }
  shown = read(bos, "main")
  anns.click("Take back")
  expect read(bos, "main") == shown
  bos.click("Close replay")
  expect patterns(bos) == "HHH THH"
}

test "taking back clears a line about a damaged save, which is back after a reload" {
  sound = saved(open_match(two_friends, [("HHH THH", "TH 0>1:2")]))
  tab = open_score(Score { ..sound, moves: sound.moves + [Move.next_round] })
  line = "Part of the saved match was left out."
  expect tab.is_visible(line)
  tab.click("Take back")
  expect patterns(tab) == "HHH THH" and not tab.is_visible(line)
  tab.reload()
  expect patterns(tab) == "HHH THH" and tab.is_visible(line)
}

test "a card that was taken back leaves no trace in the finale" with Coin = RiggedCoin("H") {
  set_time_limit(120s)
  finales = ["TH", "TH 0>1:2 1>0+T"].map(story => {
    tab = open_match(two_friends, List.filled(4, comeback) + [("HHH THH", story)])
    if story != "TH" { tab.click(css(".seat-0 .take-back")) }
    flip(tab)
    tab.click("See how it went")
    shown = read(tab, "main")
    tab.close()
    shown
  })

  expect finales[0] == finales[1] and finales[1].contains("It took 19 flips and 4 cards.")
}

test "the button fits its lane from a small phone up, clear of every symbol" {
  set_time_limit(120s)
  players: Players = [:person("Bartholomews"), :person("Bo"), :person("Cy")]
  tab = open_match(players, [("HHH TTT HHT", "T 1>0+H 0>1:0")])
  tab.click("Lengthen, 1 left for Cy")
  for width in [340, 360, 620, 1110] {
    tab.resize(width, 800)
    lane = tab.bounding_box(css(".lane.seat-0"))
    button = tab.bounding_box(css(".seat-0 .take-back"))
    symbol = tab.bounding_box(css(".lane.seat-0 .target:last-child"))
    expect symbol.x + symbol.width < button.x and button.x + button.width < lane.x + lane.width
    expect button.height >= 36.0 and button.y + button.height <= lane.y + lane.height - 4.0
    expect not tab.overflows_horizontally(css("html"))
  }
}
