// The end of a match: its winner, reversals and reckoning, and the replays that open from it.
import test_tabs { BrowserTab, css }
import ./coin { Coin }
import ./helpers { four_friends, three_friends, two_friends }
import ./page_helpers { RiggedCoin, comeback, flip, open_match, read, read_replay, reckoning }
import ./players { Players }

with test_tabs

const four_rounds = [
  ("HHH THH", "THH"),
  ("THH HHT", "HHHHT"),
  ("HHH THH", "HHH"),
  ("HTH HHT", "HTH"),
]

fn open_finale(rounds: [(Str, Str)]) -> BrowserTab {
  tab = open_match(two_friends, rounds)
  tab.click("See how it went")
  tab
}

test "the match ends with the purses and the biggest reversals" with Coin = RiggedCoin("H") {
  tab = open_match(two_friends, four_rounds + [("HHH THH", "TT")])
  tab.click("Change, 5 left for Ann")
  tab.click("Make Bo's pattern HHH, for 50%")
  flip(tab)
  tab.click("Lengthen, 5 left for Ann")
  tab.click(css("[aria-label^=\"Make Bo's pattern HHHT\"]"))
  flip(tab, times: 2)
  tab.click("See how it went")

  expect read(tab, ".verdict h2") == "Ann won the match with 132d."
  expect read(tab, ".tally") == "It took 19 flips and 2 cards."
  expect read(tab, ".standings td")
    == "Ann | – | – | 36d | 36d | 60d | 132d | Bo | 36d | 60d | – | – | – | 96d"
  expect read(tab, ".reversals h3") == "Ann 0% → 100% | Ann 13% → 100% | Bo 25% → 100%"
  expect tab.texts(css(".when"))
    == ["Round 5, for a pot of 60d", "Round 3, for a pot of 36d", "Round 2, for a pot of 60d"]
  expect tab.texts(css(".tale")) == [
    "Ann had no chance at all after flip 2, and came away with 60d.",
    "Ann had a chance of 13% at the draft, and came away with 36d.",
    "Bo had a chance of 25% at the draft, and came away with 60d.",
  ]
  expect tab.texts(css(".turn")) == [
    "Ann changed Bo's pattern to HHH: 0% became 50%.",
    "Flip 3 came up heads: 50% became 100%.",
    "Flip 2 came up heads: 50% became 100%.",
  ]
  expect tab.attribute(css("li:nth-child(2) .featured polyline"), "points")
    == "40.0,106.3 142.0,92.5 244.0,65.0 346.0,10.0"
}

test "a match can be tied, and then played again" {
  rounds = four_rounds[..3] + [("HHH THH", "THH"), ("HHH THH", "TTTTTTTHH")]
  tab = open_match(two_friends, rounds)
  tab.double_click("See how it went")
  expect read(tab, ".standings b") == "Bo | 240d | Ann | 36d"

  tied = open_finale(four_rounds[..3] + [("HHH THH", "THH"), ("THH HHH", "TTTTTTHH")])
  expect read(tied, ".verdict h2") == "Ann and Bo tied with 132d each."
  tied.click("Play again")
  expect read(tied, ".purse") == "0d | 0d" and tied.is_visible("Round 1 of 5")
  expect read(tied, ".name") == "Ann | Bo"
  expect tied.is_focused("Draft HHH")
}

test "a match can be won by a single flip's pence" {
  tab = open_finale(four_rounds[..3] + [("HHH THH", "THH"), ("THH HHH", "TTTTTHH")])
  expect read(tab, ".verdict h2") == "Bo won the match with 132d."
  expect read(tab, ".standings b") == "Bo | 132d | Ann | 120d"
}

test "a shared pot is told as each winner's share" with Coin = RiggedCoin("H") {
  round = ("THH HHH", "THH")
  tab = open_match(two_friends, [round, round, round, round, ("HHH THH", "T")])
  tab.click("Change, 5 left for Ann")
  tab.click("Make Ann's pattern THH, for 50%")
  flip(tab, times: 2)
  tab.click("See how it went")
  expect read(tab, ".standings td")
    == "Ann | 36d | 36d | 36d | 36d | 18d | 162d | Bo | – | – | – | – | 18d | 18d"

  // Four reversals of 1 in 8 are equal in every way, so the earliest rounds are told.
  expect read(tab, ".when")
    == "Round 5, for a pot of 36d | Round 1, for a pot of 36d | Round 2, for a pot of 36d"
  expect tab.texts(css(".tale"))[0]
    == "Ann had no chance at all after flip 1, and came away with 18d."
}

test "a collapse is told with the card that did the most to bring it about" {
  stories = ["T 0>2+T H 0>1:2 HH", "THH", "THH", "THH", "THH"]
  tab = open_match(three_friends, stories.map(story => ("HHH HHT THH", story)))
  expect read(tab, ".call p") == "That was the last race of the match."
  tab.click("See how it went")
  expect read(tab, ".verdict h2") == "Cy won the match with 144d."
  expect tab.texts(css(".reversals li:first-child :is(h3, .tale, .turn)")) == [
    "Cy 100% → 0%",
    "Cy had a chance of 100% after flip 1, and came away with nothing.",
    "Ann lengthened Cy's pattern to THHT: 100% became 25%.",
  ]
}

test "a reversal in thirds is told by its exact chances" {
  round = ("HHH THH", "THH")
  tab = open_finale([round, round, ("HTH HHT", "HTH"), round, round])
  expect tab.texts(css(".reversals h3"))[0] == "Ann 33% → 100%"
  expect tab.texts(css(".turn"))[0] == "Flip 2 came up tails: 33% became 67%."
}

// Ann copies Bo's pattern after a head, so both have 1 in 2 from first to last.
const level = ("HHH HHT", "H 0>0:2 HT")

const no_reversal = "No fortune turned: every race was level from the draft to a dead heat."

test "a race that was level throughout isn't told as a reversal" {
  tab = open_finale([level, level, level, ("HHH HHT", "HHH"), ("HHH HHT", "THHT")])
  expect read(tab, ".verdict h2") == "Bo won the match with 102d."
  expect read(tab, ".reversals h3") == "Bo 50% → 100% | Ann 50% → 100%"
  expect read(tab, ".when") == "Round 5, for a pot of 48d | Round 4, for a pot of 36d"
  expect not tab.is_visible(no_reversal)
}

test "a match of level races says that no fortune turned" {
  tab = open_finale(List.filled(5, level))
  expect read(tab, ".verdict h2") == "Ann and Bo tied with 90d each."
  expect read(tab, ".standings b") == "Ann | 90d | Bo | 90d"
  expect read(tab, ".reversals h3") == "" and tab.is_visible(no_reversal)
}

test "the whole table of purses fits a phone" {
  tab = open_match(
    [:person("Bartholomews"), :rival(:colonel)],
    four_rounds + [("HHH THH", "TTTTTTTHH")],
  )
  tab.resize(360, 740)
  tab.click("See how it went")
  purse = tab.bounding_box(css("td:last-child .seat-0"))
  expect purse.x + purse.width < 345.0 and not tab.overflows_horizontally(css("html"))
}

const lucky_loser = [
  comeback,
  ("HHH THH", "HHH"),
  ("HHH THH", "THH"),
  ("HHH THH", "TTHH"),
  ("HHH THH", "HTHH"),
]

test "a race reads the same from the finale as it did when it had just ended" {
  set_time_limit(120s)
  early = read_replay(open_match(two_friends, [comeback]), "main", 6)
  tab = open_finale(lucky_loser)
  expect read_replay(tab, "main", 6) == early and early[5].contains("Moment 6 of 6")
}

test "a reversal opens its race just after the turning point, and closing returns to it" {
  tab = open_finale(lucky_loser)
  tab.press_in(css(".reversals li:first-child button"), "enter")
  expect read(tab, ".round, .call p") == "Round 1 replay | Moment 4 of 6: a card after flip 2."
  tab.press("escape")
  expect tab.is_visible("Play again") and tab.is_focused("Replay round 1 from here")
  tab.click(css(".reversals li:nth-child(2) button"))
  expect read(tab, ".round, .call p") == "Round 2 replay | Moment 4 of 4: flip 3 came up heads."
}

test "all five races can be replayed, even when none has a reversal" {
  set_time_limit(120s)
  tab = open_finale(List.filled(5, level))
  for round in 1..=5 {
    tab.click("Replay round {round}")
    expect read(tab, ".round, .call p") == "Round {round} replay | Moment 1 of 5: the start."
    tab.click("Close replay")
  }
}

test "the finale adds up the five reckonings, and the luckiest needn't be the winner" {
  tab = open_finale(lucky_loser)
  expect read(tab, ".verdict h2") == "Bo won the match with 132d."
  expect read(tab, ".luckiest") == "Ann had the most luck, at +40d."
  expect reckoning(tab) == ["Ann 108d −80d +16d 0d +40d 84d", "Bo 108d +80d 0d −16d −40d 132d"]
  expect read(tab, ".legend dt") == "Even share | Draft | Own cards | Others' cards | Luck | Won"
  expect read(tab, ".ledger th") == "Player | {read(tab, ".legend dt")}"
}

test "if nobody had any luck, the penny favored nobody" {
  tab = open_finale(List.filled(5, level))
  expect read(tab, ".luckiest") == "The penny favored nobody."
  expect reckoning(tab) == ["Ann 90d 0d 0d 0d 0d 90d", "Bo 90d 0d 0d 0d 0d 90d"]
}

test "all who tie for the most luck are named" {
  // Each starts every race with 1 in 4, and Ann and Cy take 108d each.
  rounds = ["HHH", "HHH", "HHH", "TTT", "HTHTTT"].map(flips => ("HHH HHT TTT TTH", flips))
  tab = open_match(four_friends, rounds)
  tab.click("See how it went")
  expect read(tab, ".luckiest") == "Ann and Cy had the most luck, at +54d each."
}

test "the reckoning and a replay fit a phone, with the controls always in reach" {
  set_time_limit(120s)
  players: Players = [:person("Bartholomews"), :person("WWWWWWWWWWWW"), :rival(:colonel)]
  long = "{"HT".repeat(45)} 1>0+T 0>2:1 HTT"
  tab = open_match(players, List.filled(4, ("HHH TTT THH", "HHH")) + [("HHH TTT HHT", long[..])])
  tab.resize(each(340, 620), 600)
  for step in ["See how it went", "Replay round 5", "Last moment"] {
    tab.click(step)
    expect not tab.overflows_horizontally(css("html, .ledger, .ledger div, .ledger td"))
  }

  expect not tab.overflows_horizontally(css(".lane, .hindsight, .story, .controls"))
  for distance in [0.0, 3000.0] {
    tab.scroll_by(css("html"), 0.0, distance)
    controls = tab.bounding_box(css(".controls"))
    expect 0.0 <= controls.y and controls.y + controls.height <= 600.0
  }

  ledger = tab.bounding_box(css(".ledger"))
  expect ledger.y + ledger.height <= tab.bounding_box(css(".controls")).y
}
