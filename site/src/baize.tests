// The strip of flips, and the main button.
import test_tabs { BrowserTab, becomes_true, css }
import ./coin { Coin }
import ./helpers { two_friends }
import ./page_helpers { RiggedCoin, flip, open_match, read }

// The positions of the flips that are wholly in sight, and how many rows they're in.
fn in_sight(tab: BrowserTab) -> (List<Int>, Int) {
  strip = tab.bounding_box(css("#strip"))
  var seen = List<Int>(), rows = Set<Text>()
  for at, box in tab.bounding_boxes(css(".flips li")) {
    if box.y < strip.y or box.y + box.height > strip.y + strip.height { continue }
    seen.push(at)
    rows.add(box.y.to_fixed(0))
  }

  (seen, rows.size)
}

test "the strip of flips stops at two rows, with the latest in sight and the first within reach"
    with test_tabs, Coin = RiggedCoin("H") {
  set_time_limit(120s)
  tab = open_match(two_friends, [("HHH TTT", "HT".repeat(40))])
  tab.resize(each(340, 1280), 800)
  expect becomes_true(2s, () => in_sight(tab).0.has(79)) and in_sight(tab).1 == 2
  tab.press_in(css("#strip"), "home")
  expect becomes_true(5s, () => in_sight(tab).0.has(0))
  flip(tab)
  expect in_sight(tab).0.has(80) and in_sight(tab).1 == 2
}

test "a double click doesn't draft for the next person" with test_tabs {
  tab = open_match(two_friends, [("HHH TTT", "HHH")])
  tab.double_click("Next round")
  expect read(tab, ".call h2") == "Ann, draft your pattern."
  tab.double_click("Draft HHH")
  expect read(tab, ".call h2") == "Bo, draft your pattern."
}
