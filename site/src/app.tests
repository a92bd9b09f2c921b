import test_tabs { css, open_tab, wait }
import ./page_helpers { RiggedCoin, flip, read, settle }

test "the rivals draft first, and then it's your turn" with test_tabs {
  tab = open_tab("/")
  expect read(tab, ".call h2") == "The Colonel is choosing…"
  settle()
  expect read(tab, ".call h2") == "Draft your pattern."
  expect tab.count(css(".choice.taken")) == 2
}

test "a second press while the penny is in the air tosses nothing"
    with test_tabs, Coin = RiggedCoin("HT") {
  tab = open_tab("/")
  settle()
  tab.click(css("#main"))
  tab.double_click("Flip the penny")
  settle()
  expect read(tab, ".flips li") == "H" and read(tab, ".pot") == "Pot 12d"
}
