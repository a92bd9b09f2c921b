// What a replay shows at each moment, and stepping through it.
import random
import test_tabs { BrowserTab, css, role }
import ./helpers { Turn, drawn_match, friends, three_friends, two_friends }
import ./page_helpers { comeback, flips_shown, open_match, read, reckoning, store }

with test_tabs

fn moment_of(tab: BrowserTab) -> Text { read(tab, ".replay .call p").cut(':').0 }

test "a replay has a moment for the start, and for each flip and card" {
  tab = open_match(two_friends, [comeback])
  tab.click("Replay round 1")
  for at, (headline, what, flips, chance, pot, changes, purse) in [
    ("They're ready to run.", "the start", "", "13%", 0, 1, 0),
    ("Tails.", "flip 1 came up tails", "T", "0%", 12, 1, 0),
    ("Heads.", "flip 2 came up heads", "TH", "0%", 24, 1, 0),
    ("Ann changed Bo's pattern to THT.", "a card after flip 2", "TH", "33%", 24, 0, 0),
    ("Heads.", "flip 3 came up heads", "THH", "67%", 36, 0, 0),
    ("Ann won 48d with HHH.", "flip 4 came up heads", "THHH", "100%", 48, 0, 48),
  ] {
    expect read(tab, "[role=status] :is(h2, p)") == "{headline} | Moment {at + 1} of 6: {what}."
    expect flips_shown(tab) == flips and read(tab, ".pot") == "Pot {pot}d"
    expect read(tab, ".seat-0 .percent") == chance and read(tab, ".purse") == "{purse}d | 0d"
    expect tab.is_visible(role(:img, "Change, {changes} left for Ann"))
    expect tab.is_visible(role(:img, if at < 3 { "THH" } else { "THT" }))
    expect tab.count(css(".story li")) == 1 - changes

    // The chart's six points run from 40 to 586.
    mark = tab.attribute(css(".chart .mark"), "x1")?.to_float() else panic("there's no mark")
    expect (mark - 40.0 - 109.2 * F64(at)).abs() < 0.01
    tab.click("Next moment")
  }
}

test "buttons and keys step either way, and jump to an end but not past it" {
  uses_keys = each(true, false)
  tab = open_match(two_friends, [comeback])
  tab.press_in("Replay round 1", "enter")
  for (button, key, moment) in [
    ("Previous moment", "left", 1),
    ("Next moment", "right", 2),
    ("Last moment", "end", 6),
    ("Next moment", "right", 6),
    ("Previous moment", "left", 5),
    ("First moment", "home", 1),
  ] {
    if uses_keys { tab.press(key) } else { tab.click(button) }
    expect moment_of(tab) == "Moment {moment} of 6"
  }

  if uses_keys { tab.press("escape") } else { tab.click("Close replay") }
  expect tab.is_visible("Next round") and tab.is_focused("Replay round 1")
}

test "an arrow key that's held down goes on stepping" {
  tab = open_match(two_friends, [comeback])
  tab.click("Replay round 1")
  tab.key_down("right")
  tab.key_repeat("right")
  tab.key_up("right")
  expect moment_of(tab) == "Moment 3 of 6"
}

// What a replay and the table both show. The lanes have the patterns, purses, hands and chances.
fn shared_with_table(tab: BrowserTab) -> List<Text> {
  tab.texts(css(".lane, .lit, .flips, .pot, .call h2, .diagram, .fork, .story li"))
}

test "each moment of a replay reads as the table did then, all through a match" {
  set_time_limit(600s)
  seat_count = each(2..=4)
  players = friends(seat_count)
  tab = open_match(players, [])
  var rng = random.new(seat_count), seen = List.filled(5, List<List<Text>>())
  for Turn { game, score, .. } in drawn_match(players, edit rng) {
    if game.stage is :drafting(_) { continue }
    store(tab, score)

    // Only the table offers to take a card back.
    seen[game.round() - 1].push(shared_with_table(tab).map(text => text.replace(" Take back", "")))
  }

  for i, moments in seen {
    tab.click("Replay round {i + 1}")
    for at, shown in moments {
      expect shared_with_table(tab) == shown
        and moment_of(tab) == "Moment {at + 1} of {moments.size}"
      tab.press("right")
    }

    tab.press("escape")
  }
}

test "a branch that's followed in a replay is left at the next step" {
  // Bo's card undoes Ann's, so the patterns and flips come back to what they were.
  tab = open_match(two_friends, [("HHH THH", "T 0>1:2 1>1:2 HH")])
  for step in ["Replay round 1", "Next moment", "After T: Ann 0%, Bo 100%"] { tab.click(step) }
  expect tab.is_visible("Back to now")
  for key in ["right", "right"] { tab.press(key) }
  expect moment_of(tab) == "Moment 4 of 6" and not tab.is_visible("Back to now")
}

test "a replay has its own race's reckoning, at any moment" {
  tab = open_match(three_friends, ["HHH", "HT 0>2:2 T", "HTH"].map(story => ("HHH HTT HTH", story)))
  for step in ["Replay round 2", "Last moment"] {
    tab.click(step)
    expect reckoning(tab)
      == ["Ann 12d −3d +7d 0d −16d 0d", "Bo 12d +2d 0d −3d +7d 18d", "Cy 12d +1d 0d −4d +9d 18d"]
  }
}
