import test_tabs { css, role, wait }
import ./coin { Coin }
import ./helpers { friends, two_friends }
import ./page_helpers { RiggedCoin, flip, flips_shown, lane_pattern, open_match, read, settle }
import ./players { Player }

with test_tabs

const anns_change = "Change, 1 left for Ann"
const anns_lengthen = "Lengthen, 1 left for Ann"

test "a card shows the chance that each play would give, and gives it" {
  tab = open_match(two_friends, [("HHH TTT", "HT")])
  expect read(tab, ".percent") == "43% | 57%"
  tab.click(anns_change)

  // These were worked out by hand. HTH does best, since the flips have already begun it.
  expect read(tab, ".gain") == "60% | 67% | 60% | 20% | 33% | 20%"
  tab.click("Make Ann's pattern HTH, for 67%")
  expect read(tab, ".call h2") == "Ann changed their own pattern to HTH."
  expect read(tab, ".fraction") == "2 in 3 | 1 in 3"
  expect tab.is_disabled("Change, 0 left for Ann") and tab.is_disabled(anns_lengthen)
  expect tab.is_enabled("Change, 1 left for Bo")
}

test "pointing at a play tries it out, and spends nothing" {
  tab = open_match(two_friends, [("HHH TTT", "HT")])
  tab.click(anns_change)
  tab.hover("Make Bo's pattern HTT, for 20%")
  expect read(tab, ".percent") == "20% | 80%" and read(tab, "[data-path=T] .ending") == "★ Bo"
  tab.click(anns_change)
  expect read(tab, ".percent") == "43% | 57%" and tab.count(css(".target")) == 0
}

test "only a rival's pattern can be lengthened, and only to five" with Coin = RiggedCoin("HT") {
  tab = open_match(two_friends, [("HHH TTT", "HHH"), ("HHH TTT", "HHH"), ("HHH TTT", "T")])
  for left in [3, 2] {
    tab.click("Lengthen, {left} left for Ann")
    expect tab.count(css(".lane.seat-0 .target")) == 0 and tab.count(css(".target")) == 2
    tab.click(css(".target:last-child"))
    flip(tab)
  }

  expect lane_pattern(tab, 1) == "TTTTT"
  expect tab.is_disabled(anns_lengthen) and tab.is_enabled("Change, 3 left for Ann")
}

test "a card can't be played before the first flip, or with the penny in the air"
    with Coin = RiggedCoin("H") {
  tab = open_match(two_friends, [("HHH TTT", "")])
  expect tab.is_disabled(anns_change)
  flip(tab)
  tab.click(anns_change)
  expect tab.count(css(".target")) == 6
  tab.click("Flip the penny")
  expect tab.count(css(".target")) == 0 and tab.is_disabled(anns_change)
  settle()
  expect tab.count(css(".target")) == 0 and tab.is_enabled(anns_change)
}

test "matching the flips by a card wins nothing, and a dead heat is shared"
    with Coin = RiggedCoin("H") {
  tab = open_match(two_friends, [("HHT THT", "THH")])
  tab.click("Change, 1 left for Bo")
  tab.click(css("[aria-label^=\"Make Bo's pattern THH\"]"))
  expect read(tab, ".purse") == "0d | 0d" and tab.is_visible("Flip the penny")

  again = open_match(two_friends, [("HHH THH", "T")])
  again.click(anns_change)
  again.click("Make Ann's pattern THH, for 50%")
  expect read(again, "[data-path=HH] .ending") == "★ Dead heat"
  expect read(again, "[data-path=TTTT] .ending") == "Level at 50%"
  flip(again, times: 2)
  expect read(again, ".fraction") == "won 18d | won 18d"
  expect read(again, ".call h2") == "A dead heat! Ann and Bo took 18d each."
  expect read(again, ".purse") == "18d | 18d"
}

test "a rival plays before the penny can be flipped again" with Coin = RiggedCoin("T") {
  tab = open_match([:person("You"), :rival(:mabel)], [("THH HHH", "T")])
  tab.press_in("Flip the penny", "enter")
  settle()
  expect flips_shown(tab) == "T" and read(tab, ".percent") == "50% | 50%"
  expect read(tab, ".call h2") == "Mabel changed your pattern to HHH."
  expect tab.is_visible(role(:img, "Change, 0 left for Mabel"))
}

test "neither the penny nor your cards can be picked up while a rival is about to play"
    with Coin = RiggedCoin("T") {
  tab = open_match([:person("You"), :rival(:mabel)], [("THH HHH", "T")])
  tab.press("f")
  tab.press("c")
  tab.click(css(".toss .stage"))
  expect tab.is_visible(role(:img, "The penny shows tails")) and tab.count(css(".target")) == 0
  expect tab.is_disabled("Change, 1 left for You") and read(tab, ".call p") == "Wait for it…"
  settle()
  expect tab.is_enabled("Change, 1 left for You")
  tab.click(css(".toss .stage"))
  expect tab.is_visible(role(:img, "The penny is in the air"))
}

test "a rival who hasn't played may answer your card, and one who has may not" {
  // Mabel is certain to win, until your card takes half of that.
  tab = open_match([:person("You"), :rival(:mabel)], [("HHH THH", "TTTT")])
  tab.click("Change, 1 left for You")
  tab.click("Make your pattern THH, for 50%")
  settle()
  expect tab.count(css(".story li")) == 2 and read(tab, ".call h2").starts_with("Mabel ")

  // Here she plays first, and has to put up with your undoing it, though she has another card.
  again = open_match([:person("You"), :rival(:mabel)], [("THH HHH", "THH"), ("THH HHH", "T")])
  settle()
  again.click("Change, 2 left for You")
  again.click("Make your pattern THH, for 100%")
  settle()
  expect read(again, ".call h2") == "You changed your own pattern to THH."
  expect read(again, ".call p") == "Flip again."
  expect again.is_visible(role(:img, "Change, 1 left for Mabel"))
}

test "a rival strikes at the flip that makes a card worth their price" with Coin = RiggedCoin("H") {
  tab = open_match([:person("You"), :rival(:colonel)], [("HHT HTH", "")])
  flip(tab, times: 2)
  expect read(tab, ".fraction") == "certain | no chance"
  flip(tab)
  expect read(tab, ".call h2") == "The Colonel changed your pattern to THT."
  expect read(tab, ".pot") == "Pot 36d" and read(tab, ".fraction") == "1 in 3 | 2 in 3"
}

test "a play is marked as better only if it adds to the chance" {
  // The Colonel's card leaves you 1 in 3, and so does every change but the one that undoes it.
  tab = open_match([:person("You"), :rival(:colonel)], [("HHT HTH", "HHH")])
  settle()
  tab.click("Change, 1 left for You")
  expect read(tab, ".gain") == "100% | 33% | 33% | 33% | 33% | 33%"
  expect read(tab, ".better .gain") == "100%"
}

test "the story charts each toss and card, and says what the card gained"
    with Coin = RiggedCoin("H") {
  tab = open_match(two_friends, [("HHH THH", "T")])
  tab.click(anns_change)
  tab.click("Make Ann's pattern THH, for 50%")
  flip(tab)
  expect read(tab, ".story li span") == "Ann changed their own pattern to THH"
  expect read(tab, ".story li b") == "0% → 50%" and read(tab, ".chart .toss") == "T | H"

  // Ann went from 1 in 8 to nothing, and then to a half. Nothing is at 120, and certain is at 10.
  line = tab.attribute(css(".line.seat-0 polyline"), "points")
  expect line == "40.0,106.3 108.3,120.0 176.5,65.0 244.8,65.0"
}

test "the story and the bars follow a card that backfires" {
  tab = open_match(two_friends, [("HHH TTT", "HT")])
  tab.click(anns_change)
  tab.click("Make Bo's pattern HTT, for 20%")
  expect read(tab, ".story li b") == "43% → 20%"
  expect tab.attribute(css(".lane.seat-1 .bar"), "style") is some(style) and style.contains("80%")
}

test "the story says that each change of chance is the card's player's, and not its target's" {
  tab = open_match([:person("You"), :person("Bo")], [("HHH THH", "TH 0>1:2 1>0:0")])
  expect read(tab, ".story li p") == "Bo's chance 67% → 50% | your chance 0% → 33%"
}

test "no seat's line is a hairline, and none hides another" {
  seat_count = each(2..=4)
  tab = open_match(friends(seat_count), [("HHH TTT HHT TTH".first_bytes(4 * seat_count), "HT")])
  widths = List.filled_by(seat_count, seat => {
    tab.attribute(css(".line.seat-{seat}"), "stroke-width")?.to_float() else panic("no width")
  })

  expect widths.all(width => width >= 3.0)
  for seat in 1..seat_count { expect widths[seat - 1] >= widths[seat] + 1.5 }
}

test "a card's worth is under just the symbols where it would help" {
  tab = open_match(two_friends, [("HHH THH", "TH")])
  tab.click(anns_change)
  expect read(tab, ".lane.seat-0 .effect span") == "50% | 12d | 33% | 8d | 0%"
  expect read(tab, ".lane.seat-1 .effect span") == "50% | 12d | 40% | 9d | 33% | 8d"
  expect tab.attribute("Make Bo's pattern TTH, for 40%", "aria-description") == "Worth 9d"
}

test "a card that helps by less than a penny says so" {
  tab = open_match(two_friends, [("HHH HTT", "T")])
  tab.click(anns_change)
  expect read(tab, ".lane.seat-1 .target:first-child .effect span") == "43% | <1d"
}

test "each rival's lane gives their price, which drops for the last round" {
  players = [Player.person("Ann"), :rival(:mabel), :rival(:wren), :rival(:colonel)]
  tab = open_match(players, List.filled(4, ("HHH TTT HHT TTH", "HHH")))
  expect read(tab, ".price") == "Price: 6d a card | Price: 12d a card | Price: 24d a card"
  tab.click("Next round")
  expect read(tab, ".price") == "Price: 1d a card | Price: 3d a card | Price: 6d a card"
  expect read(tab, ".lane.seat-0 .price") == ""
}

test "a card's worth isn't cut off by the foot of its lane" {
  tab = open_match(two_friends, [("HHH THH", "TH")])
  tab.click(anns_change)
  for width in [340, 620, 1280] {
    tab.resize(width, 800)
    lane = tab.bounding_box(css(".lane.seat-1"))
    label = tab.bounding_box(css(".lane.seat-1 .target:first-child .worth"))
    expect label.y + label.height <= lane.y + lane.height - 4.0
  }
}

test "a mouse that rests on the top edge of a symbol's chance tries that play, without flickering" {
  tab = open_match(two_friends, [("HHH TTT", "HT")])
  tab.click(anns_change)
  tab.point_at(css(".lane.seat-1 .target:first-child .effect"), 15.0, 0.7)
  wait(1s)
  expect read(tab, ".percent") == "20% | 80%"
}

test "nothing in a lane moves out from under a mouse that rests just inside its edge" {
  set_time_limit(120s)
  tab = open_match(two_friends, [("HHH TTT", "HT 1>1:0")])
  tab.click(anns_change)
  for part in [
    ".seat-0 .pile:nth-child(2)",
    ".seat-0 .target:first-child",
    ".seat-0 .target:first-child .effect",
    ".seat-1 .take-back",
  ] {
    for (across, down) in [(0.5, 0.03), (0.5, 0.97), (0.03, 0.5), (0.97, 0.5)] {
      tab.hover(css("h1"))
      box = tab.bounding_box(css(part))
      tab.point_at(css(part), across * box.width, down * box.height)
      wait(1s)
      expect tab.count(css(".lane button:hover")) == 1
    }
  }
}
