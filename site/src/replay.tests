import test_tabs { BrowserTab, css, role }
import ./page_helpers { comeback, open_match, read, two_friends }

with test_tabs

fn moment_of(tab: BrowserTab) -> Text { read(tab, ".replay .call p").cut(':').0 }

test "a replay has a moment for the start, and for each flip and card" {
  tab = open_match(two_friends, [comeback])
  tab.click("Replay round 1")
  for at, (headline, what, flips, chance, pot, changes, purse) in [
    ("They're ready to run.", "the start", "", "13%", 0, 1, 0),
    ("Tails.", "flip 1 came up tails", "T", "0%", 12, 1, 0),
    ("Heads.", "flip 2 came up heads", "TH", "0%", 24, 1, 0),
    ("Ann changed Bo's pattern to THT.", "a card after flip 2", "TH", "33%", 24, 0, 0),
    ("Heads.", "flip 3 came up heads", "THH", "67%", 36, 0, 0),
    ("Ann won 48d with HHH.", "flip 4 came up heads", "THHH", "100%", 48, 0, 48),
  ] {
    expect read(tab, "[role=status] :is(h2, p)") == "{headline} | Moment {at + 1} of 6: {what}."
    expect tab.texts(css(".flips li")).join("") == flips and read(tab, ".pot") == "Pot {pot}d"
    expect read(tab, ".seat-0 .percent") == chance and read(tab, ".purse") == "{purse}d | 0d"
    expect tab.is_visible(role(:img, "Change, {changes} left for Ann"))
    expect tab.is_visible(role(:img, if at < 3 { "THH" } else { "THT" }))
    expect tab.count(css(".story li")) == 1 - changes

    // The chart's six points run from 40 to 586.
    mark = tab.attribute(css(".chart .mark"), "x1")?.to_float() else panic("there's no mark")
    expect (mark - 40.0 - 109.2 * F64(at)).abs() < 0.01
    tab.click("Next moment")
  }
}

test "buttons and keys step either way, and jump to an end but not past it" {
  uses_keys = each(true, false)
  tab = open_match(two_friends, [comeback])
  tab.press_in("Replay round 1", "enter")
  for (button, key, moment) in [
    ("Previous moment", "left", 1),
    ("Next moment", "right", 2),
    ("Last moment", "end", 6),
    ("Next moment", "right", 6),
    ("Previous moment", "left", 5),
    ("First moment", "home", 1),
  ] {
    if uses_keys { tab.press(key) } else { tab.click(button) }
    expect moment_of(tab) == "Moment {moment} of 6"
  }

  if uses_keys { tab.press("escape") } else { tab.click("Close replay") }
  expect tab.is_visible("Next round") and tab.is_focused("Replay round 1")
}

test "an arrow key that's held down goes on stepping" {
  tab = open_match(two_friends, [comeback])
  tab.click("Replay round 1")
  tab.key_down("right")
  tab.key_repeat("right")
  tab.key_up("right")
  expect moment_of(tab) == "Moment 3 of 6"
}
