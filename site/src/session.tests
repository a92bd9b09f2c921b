import test_tabs { css, open_tab }
import ./page_helpers { RiggedCoin, open_match, read, settle, two_friends }

with test_tabs

// The first tab might have been frozen, or left for another site, with its penny in the air.
test "a penny in the air doesn't land in a match that another tab has started"
    with Coin = RiggedCoin("H") {
  first = open_match(two_friends, [("HHH TTT", "HT")])
  second = open_tab("/")
  first.click("Flip the penny")
  for step in ["New match", "Start the match", "Draft HHH", "Draft HHT"] { second.click(step) }
  settle()
  for tab in [first, second] { expect read(tab, ".pot") == "Pot 0d" }
}

test "a penny in the air doesn't settle a race that another tab's card has changed"
    with Coin = RiggedCoin("H") {
  // When Ann flips, the page says that heads would win her the whole pot.
  first = open_match(two_friends, [("HHH HHT", "THH")])
  second = open_tab("/")
  second.click("Change, 1 left for Bo")
  first.click("Flip the penny")
  second.click(css("[aria-label^=\"Make Bo's pattern HHH\"]"))
  settle()
  for tab in [first, second] {
    expect read(tab, ".call h2") == "Bo changed their own pattern to HHH."
    expect read(tab, ".flips li") == "T | H | H" and read(tab, ".purse") == "0d | 0d"
  }
}
