// Playing a card on the page: what it would do, what it's worth, and how the page holds still.
import random
import test_tabs { BrowserTab, css, role, wait }
import ./coin { Coin }
import ./helpers { drawn_match, four_friends, two_friends }
import ./page_helpers {
  RiggedCoin, change_bos_pattern, click_at, flip, flips_shown, lane_pattern, middle_of, offered,
  open_after_two_flips, open_match, patterns, read, saved, scrolled, settle, store, tap_at,
}
import ./players { Player, Players }
import ./score { Score }

with test_tabs

const anns_change = "Change, 1 left for Ann"
const anns_lengthen = "Lengthen, 1 left for Ann"

test "a card shows the chance that each play would give, and gives it" {
  tab = open_match(two_friends, [("HHH TTT", "HT")])
  expect read(tab, ".percent") == "43% | 57%"
  tab.click(anns_change)

  // These were worked out by hand. HTH does best, since the flips have already begun it.
  expect read(tab, ".gain") == "60% | 67% | 60% | 20% | 33% | 20%"
  tab.click("Make Ann's pattern HTH, for 67%")
  expect read(tab, ".call h2") == "Ann changed their own pattern to HTH."
  expect read(tab, ".fraction") == "2 in 3 | 1 in 3"
  expect tab.is_disabled("Change, 0 left for Ann") and tab.is_disabled(anns_lengthen)
  expect tab.is_enabled("Change, 1 left for Bo")
}

test "pointing at a play tries it out, and spends nothing" {
  tab = open_match(two_friends, [("HHH TTT", "HT")])
  tab.click(anns_change)
  tab.hover("Make Bo's pattern HTT, for 20%")
  expect read(tab, ".percent") == "20% | 80%" and read(tab, "[data-path=T] .ending") == "★ Bo"
  tab.click(anns_change)
  expect read(tab, ".percent") == "43% | 57%" and tab.count(css(".target")) == 0
}

test "only a rival's pattern can be lengthened, and only to five" with Coin = RiggedCoin("HT") {
  tab = open_match(two_friends, [("HHH TTT", "HHH"), ("HHH TTT", "HHH"), ("HHH TTT", "T")])
  for left in [3, 2] {
    tab.click("Lengthen, {left} left for Ann")
    expect tab.count(css(".lane.seat-0 .target")) == 0 and tab.count(css(".target")) == 2
    tab.click(css(".target:last-child"))
    flip(tab)
  }

  expect lane_pattern(tab, 1) == "TTTTT"
  expect tab.is_disabled(anns_lengthen) and tab.is_enabled("Change, 3 left for Ann")
}

test "a card can't be played before the first flip, or with the penny in the air"
    with Coin = RiggedCoin("H") {
  tab = open_match(two_friends, [("HHH TTT", "")])
  expect tab.is_disabled(anns_change)
  flip(tab)
  tab.click(anns_change)
  expect tab.count(css(".target")) == 6
  tab.click("Flip the penny")
  expect tab.count(css(".target")) == 0 and tab.is_disabled(anns_change)
  settle()
  expect tab.count(css(".target")) == 0 and tab.is_enabled(anns_change)
}

test "matching the flips by a card wins nothing, and a dead heat is shared"
    with Coin = RiggedCoin("H") {
  tab = open_match(two_friends, [("HHT THT", "THH")])
  tab.click("Change, 1 left for Bo")
  tab.click(css("[aria-label^=\"Make Bo's pattern THH\"]"))
  expect read(tab, ".purse") == "0d | 0d" and tab.is_visible("Flip the penny")

  again = open_match(two_friends, [("HHH THH", "T")])
  again.click(anns_change)
  again.click("Make Ann's pattern THH, for 50%")
  expect read(again, "[data-path=HH] .ending") == "★ Dead heat"
  expect read(again, "[data-path=TTTT] .ending") == "Level at 50%"
  flip(again, times: 2)
  expect read(again, ".fraction") == "won 18d | won 18d"
  expect read(again, ".call h2") == "A dead heat! Ann and Bo took 18d each."
  expect read(again, ".purse") == "18d | 18d"
}

test "a play is marked as better only if it adds to the chance" {
  // The Colonel's card leaves you 1 in 3, and so does every change but the one that undoes it.
  tab = open_match([:person("You"), :rival(:colonel)], [("HHT HTH", "HHH")])
  settle()
  tab.click("Change, 1 left for You")
  expect read(tab, ".gain") == "100% | 33% | 33% | 33% | 33% | 33%"
  expect read(tab, ".better .gain") == "100%"
}

test "a card's worth is under just the symbols where it would help" {
  tab = open_match(two_friends, [("HHH THH", "TH")])
  tab.click(anns_change)
  expect read(tab, ".lane.seat-0 .effect span") == "50% | 12d | 33% | 8d | 0%"
  expect read(tab, ".lane.seat-1 .effect span") == "50% | 12d | 40% | 9d | 33% | 8d"
  expect tab.attribute("Make Bo's pattern TTH, for 40%", "aria-description") == "Worth 9d"
}

test "a card that helps by less than a penny says so" {
  tab = open_match(two_friends, [("HHH HTT", "T")])
  tab.click(anns_change)
  expect read(tab, ".lane.seat-1 .target:first-child .effect span") == "43% | <1d"
}

test "a card's worth isn't cut off by the foot of its lane" {
  tab = open_match(two_friends, [("HHH THH", "TH")])
  tab.click(anns_change)
  for width in [340, 620, 1280] {
    tab.resize(width, 800)
    lane = tab.bounding_box(css(".lane.seat-1"))
    label = tab.bounding_box(css(".lane.seat-1 .target:first-child .worth"))
    expect label.y + label.height <= lane.y + lane.height - 4.0
  }
}

test "a mouse that rests on the top edge of a symbol's chance tries that play, without flickering" {
  tab = open_match(two_friends, [("HHH TTT", "HT")])
  tab.click(anns_change)
  tab.point_at(css(".lane.seat-1 .target:first-child .effect"), 15.0, 0.7)
  wait(1s)
  expect read(tab, ".percent") == "20% | 80%"
}

test "nothing in a lane moves out from under a mouse that rests just inside its edge" {
  set_time_limit(120s)
  tab = open_match(two_friends, [("HHH TTT", "HT 1>1:0")])
  tab.click(anns_change)
  for part in [
    ".seat-0 .pile:nth-child(2)",
    ".seat-0 .target:first-child",
    ".seat-0 .target:first-child .effect",
    ".seat-1 .take-back",
  ] {
    for (across, down) in [(0.5, 0.03), (0.5, 0.97), (0.03, 0.5), (0.97, 0.5)] {
      tab.hover(css("h1"))
      box = tab.bounding_box(css(part))
      tab.point_at(css(part), across * box.width, down * box.height)
      wait(1s)
      expect tab.count(css(".lane button:hover")) == 1
    }
  }
}

test "a card that's played far down a phone's page leaves it there, and a second tap does nothing" {
  tab = open_match(four_friends, [("HHH THH HTT TTH", "TH")])
  tab.resize(360, 640)
  tab.scroll_by(css("html"), 0.0, 260.0)
  tap_at(tab, middle_of(tab, "Change, 1 left for Di"))
  spot = middle_of(tab, css(".lane.seat-1 .target:first-child"))
  tap_at(tab, spot)
  expect patterns(tab) == "HHH HHH HTT TTH" and read(tab, ".percent") == "20% | 20% | 60% | 0%"
  expect scrolled(tab) == 260.0
  for box in tab.bounding_boxes(css(".lane.seat-1 .pattern, .lane.seat-3 .take-back")) {
    expect 0.0 <= box.y and box.y + box.height <= 640.0
  }

  wait(700ms)
  tap_at(tab, spot)
  settle()
  expect flips_shown(tab) == "TH" and patterns(tab) == "HHH HHH HTT TTH"
  expect offered(tab) == "Di"
}

test "the key that played a card does nothing more, and F still flips" with Coin = RiggedCoin("T") {
  (tab, key) = (open_after_two_flips(), each("enter", "space"))
  tab.press_in("Change, 1 left for Ann", key)
  tab.press_in("Make Bo's pattern THT, for 33%", key)
  for _ in 0..2 {
    tab.press(key)
    wait(2s)
  }

  expect flips_shown(tab) == "TH" and patterns(tab) == "HHH THT"
  expect read(tab, ".seat-0 .percent") == "33%" and offered(tab) == "Ann"
  tab.press("f")
  expect tab.is_visible(role(:img, "The penny is in the air"))
}

test "the Flip button works straight after a card" {
  tab = open_after_two_flips()
  change_bos_pattern(tab)
  tab.click("Flip the penny")
  expect tab.is_visible(role(:img, "The penny is in the air"))
}

// A race in which one of the friends can play a card. Long names make the headline wrap, which
// moves the lanes.
fn drawn_race(edit rng: random.Rng) -> Score {
  stem = ["A", "W".repeat(11)][rng.below(2)]
  players: Players = List.filled_by(2 + rng.below(3), seat => Player.person("{stem}{seat}"))
  least = rng.below(30)
  found = drawn_match(players, edit rng).first_where(turn => {
    turn.score.moves.size >= least and turn.game.can_a_person_play()
  })

  found?.score else drawn_race(edit rng)
}

fn drawn_button(tab: BrowserTab, selector: Str, edit rng: random.Rng) -> Text {
  lanes = List
    .filled_by(4, seat => ".lane.seat-{seat} {selector}")
    .flat_map(lane => List.filled_by(6, i => css("{lane}:nth-child({i + 1})")))
    .filter(button => tab.count(button) == 1)
  lanes[rng.below(lanes.size)]
}

fn landmarks(tab: BrowserTab) -> List<F64> {
  tab.bounding_boxes(css("h1, .action, .lane, .pattern")).map(box => box.y)
}

// A headline or a lane may grow and move what's below it. If it's above the window, the browser
// moves what's above it instead. Only a scroll moves everything.
fn holds_still(before: [F64], after: [F64]) -> Bool {
  for i, y in before {
    if (after[i] - y).abs() < 1.0 { return true }
  }

  false
}

test "wherever and however a card is played, the page holds still and a repeat makes no move" {
  set_time_limit(240s)
  (width, height) = each((360, 640), (640, 360), (1280, 500))
  tab = open_match(two_friends, [])
  tab.resize(width, height)
  var rng = random.new(width)
  for way in ["tap", "enter", "tap", "space", "click", "tap"] {
    before = drawn_race(edit rng)
    store(tab, before)
    tab.press_in(drawn_button(tab, ".pile:enabled", edit rng), "enter")
    symbol = drawn_button(tab, ".target", edit rng)
    tab.focus(symbol)

    // At either edge of the window, some of the symbol is out of sight.
    goal = [4, height - 4, rng.below(height)][rng.below(3)]
    tab.scroll_by(css("html"), 0.0, middle_of(tab, symbol).y - F64(goal))
    (spot, stood, distance) = (middle_of(tab, symbol), landmarks(tab), scrolled(tab))
    for pause in [0ms, 700ms, 3s, 1s] {
      match way {
        "tap" => tap_at(tab, spot)
        "click" => click_at(tab, spot)
        else => tab.press(way)
      }

      wait(pause)
      expect saved(tab).moves.size == before.moves.size + 1
      expect saved(tab).moves.last() is some(:card(_)) and tab.count(css(".in-air")) == 0
      focused = tab.bounding_box(css("main :focus"))
      expect focused.y < F64(height) and focused.y + focused.height > 0.0

      // The page may scroll only if the focus would otherwise have been pushed out of the window.
      expect holds_still(stood, landmarks(tab))
        or focused.y + scrolled(tab) - distance >= F64(height)
    }
  }
}

test "a lane that its own card pushes out of the window is brought back" {
  players: Players = List.filled_by(3, seat => Player.person("{"W".repeat(11)}{seat}"))
  tab = open_match(players, [("HHH TTT TTH", "H")])
  tab.resize(640, 360)
  tab.press_in(css(".lane.seat-0 .pile:nth-child(2)"), "enter")
  symbol = css(".lane.seat-2 .target:last-child")
  tab.scroll_by(css("html"), 0.0, middle_of(tab, symbol).y - 356.0)
  spot = middle_of(tab, symbol)
  for _ in 0..2 {
    tap_at(tab, spot)
    settle()
    expect patterns(tab) == "HHH TTT TTHT" and flips_shown(tab) == "H"
    expect tab.is_focused(css(".lane.seat-2")) and middle_of(tab, css(".lane.seat-2")).y < 360.0
  }
}

test "a double click on any symbol plays the card, and doesn't take it back or flip" {
  set_time_limit(120s)
  (width, height) = each((340, 400), (1280, 800))
  tab = open_after_two_flips()
  tab.resize(width, height)
  for (card, symbol) in [
    ("Change", ".lane.seat-0 .target:last-child"),
    ("Change", ".lane.seat-1 .target:first-child"),
    ("Lengthen", ".lane.seat-1 .target:last-child"),
  ] {
    tab.click("{card}, 1 left for Ann")
    tab.double_click(css(symbol))
    settle()
    expect offered(tab) == "Ann" and flips_shown(tab) == "TH"
    tab.double_click("Take back")
    settle()
    expect patterns(tab) == "HHH THH" and tab.count(css(".target")) == 0
  }
}
