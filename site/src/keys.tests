// The table's keys. U is in take_back.tests, and a replay's keys are in replay.tests.
import test_tabs { css }
import ./coin { Coin }
import ./page_helpers { RiggedCoin, flips_shown, open_match, settle }

with test_tabs

test "the keys flip, take up a card and put it back, but not behind a dialog"
    with Coin = RiggedCoin("H") {
  tab = open_match([:person("You"), :rival(:colonel)], [("HHH TTT", "")])
  tab.press("c")
  tab.press("f")
  settle()
  expect flips_shown(tab) == "H" and tab.count(css(".target")) == 0
  tab.press("c")
  expect tab.count(css(".target")) == 6
  tab.press("l")
  expect tab.count(css(".target")) == 2
  tab.press("escape")
  expect tab.count(css(".target")) == 0
  tab.press("?")
  tab.press("f")
  settle()
  tab.click("Back to the table")
  expect flips_shown(tab) == "H"
}
