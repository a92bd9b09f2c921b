// An open tooltip has the true chances, or it goes.
import random
import test_tabs { BrowserTab, css, open_tab, role, wait }
import ./helpers { drawn_move, two_friends }
import ./page_helpers { open_match, read, settle, store }
import ./players { Player, Players }
import ./score { Score }

with test_tabs

fn tooltip(tab: BrowserTab) -> Text { tab.texts(role(:tooltip)).join(" | ") }

// Rests the mouse on a branch's bar.
fn rest_on(tab: BrowserTab, path: Str) {
  bands = "[data-path='{path}'] .stripe"
  heights = tab.bounding_boxes(css("{bands} rect")).map(box => box.height)
  tallest = heights.find_where(height => height == heights.max()) else panic("there's no bar")
  tab.hover(css("h1"))
  tab.hover(css("{bands}:nth-child({tallest + 1}) rect"))
  wait(400ms)
}

test "a tooltip doesn't promise a win that a rival's card has taken away" {
  tab = open_match([:person("Ann"), :rival(:wren)], [("HTH HTT", "HT")])
  rest_on(tab, "H")
  expect tooltip(tab) == "After H: a win for Ann"
  settle()
  expect read(tab, ".call h2") == "Wren changed Ann's pattern to TTH."
  expect tooltip(tab) is "" | "After H: Ann 0%, Wren 100%"
  rest_on(tab, "H")
  expect tooltip(tab) == "After H: Ann 0%, Wren 100%"
}

test "a tooltip doesn't keep its chances through another tab's card, or its taking back" {
  first = open_match(two_friends, [("HHH THH", "TH")])
  second = open_tab("/")
  rest_on(first, "")
  expect tooltip(first) == "From here: Ann 0%, Bo 100%"
  second.click("Change, 1 left for Ann")
  second.click("Make Bo's pattern THT, for 33%")
  expect tooltip(first) is "" | "From here: Ann 33%, Bo 67%"
  rest_on(first, "")
  expect tooltip(first) == "From here: Ann 33%, Bo 67%"
  second.click("Take back")
  expect tooltip(first) is "" | "From here: Ann 0%, Bo 100%"
}

// lanes.tests checks the branches' labels against the race.
fn is_tooltip_true(tab: BrowserTab) -> Bool {
  shown = tooltip(tab)
  shown.is_empty() or tab.count(css(".node[aria-label='{shown}']")) == 1
}

test "through every kind of change to a match, an open tooltip is true or goes" {
  set_time_limit(120s)
  seat_count = each(2..=3)
  players: Players = List.filled_by(seat_count, seat => Player.person("P{seat}"))
  var rng = random.new(seat_count), score = Score { players }
  tab = open_match(players, [])
  for step in 0..40 {
    before = score.game()
    if tab.count(css(".node")) > 0 {
      rest_on(tab, ["", "H", "T"][rng.below(3)])
      expect not tooltip(tab).is_empty()
    }

    // Another match can have the same race under other names.
    if step % 8 == 7 { score.players[rng.below(seat_count)] = :person("Q{step}") }
    while score.game() == before {
      if rng.below(3) == 0 {
        _ = score.take_back(rng.below(seat_count), before)
      } else {
        _ = score.add(drawn_move(before, edit rng), before)
      }
    }

    store(tab, score)
    expect is_tooltip_true(tab)
    wait(400ms)
    expect is_tooltip_true(tab)
  }
}

test "a branch keeps the keyboard's focus as its chances change, and its tooltip is true or goes" {
  first = open_match(two_friends, [("HHH TTT", "HT")])
  branch = css("[data-path=H] .node")
  first.click("Change, 1 left for Ann")
  first.focus(css("[data-path=T] .node"))
  first.press("shift+tab")
  wait(400ms)
  expect tooltip(first) == "After H: Ann 57%, Bo 43%"
  if each(true, false) {
    first.hover("Make Bo's pattern HTT, for 20%")
  } else {
    second = open_tab("/")
    for step in ["Change, 1 left for Ann", "Make Bo's pattern HTT, for 20%"] { second.click(step) }
  }

  expect first.attribute(branch, "aria-label") == "After H: Ann 40%, Bo 60%"
  expect is_tooltip_true(first) and first.is_focused(branch)
}

test "going straight from a play that's being tried to a branch opens a true tooltip" {
  tab = open_match([:person("Ann"), :rival(:colonel)], [("HHH TTT", "HT")])
  tab.press("c")
  symbol = css(".lane.seat-1 .target:last-child")
  if each(true, false) {
    tab.focus(symbol)
    tab.press("tab")
  } else {
    tab.hover(symbol)
    tab.hover(css("[data-path=H] .stripe:first-child rect"))
  }

  expect is_tooltip_true(tab)
  wait(400ms)
  expect tooltip(tab) == "After H: Ann 57%, The Colonel 43%"
}
