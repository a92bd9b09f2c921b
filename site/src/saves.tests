// Keeping the match in the browser. notices.tests has what's said about a damaged save.
import test_tabs
import ./coin { Coin }
import ./helpers { two_friends }
import ./page_helpers {
  RiggedCoin, flip, flips_shown, lane_pattern, open_match, read, settle, store_text,
}

with test_tabs

test "a match goes on after a reload" with Coin = RiggedCoin("T") {
  tab = open_match(two_friends, [("HHH TTT", "HHH"), ("HHT THH", "H")])
  flip(tab)
  tab.reload()
  expect flips_shown(tab) == "HT" and read(tab, ".purse") == "36d | 0d"
}

test "a saved match keeps its moves, even where a rival would have chosen others" {
  // The Colonel's card was worth his price after the third head, and he played it after the fourth.
  text = """
    \{"players":[\{"person":"You"},\{"rival":"colonel"}],"moves":[
    \{"pick":[1,["heads","tails","heads"]]},\{"pick":[0,["heads","heads","tails"]]},
    \{"toss":"heads"},\{"toss":"heads"},\{"toss":"heads"},\{"toss":"heads"},
    \{"card":\{"by":1,"target":0,"how":\{"change":0}}}]}
    """
  tab = open_match(two_friends, [])
  store_text(tab, text)
  tab.reload()
  settle()
  expect read(tab, ".call h2") == "The Colonel changed your pattern to THT."
  expect flips_shown(tab) == "HHHH" and read(tab, ".fraction") == "1 in 3 | 2 in 3"
}

test "a saved match keeps a first pick that its rival would no longer make" {
  tab = open_match([:person("You"), :rival(:colonel)], [("THH HHH", "")])
  settle()
  expect lane_pattern(tab, 1) == "HHH" and tab.is_visible("Flip the penny")
}

test "a save that can't be read gives a new match" {
  tab = open_match(two_friends, [("HHH TTT", "HHH")])
  store_text(tab, `{"players": [], "moves": 3}`)
  tab.reload()
  expect read(tab, ".name") == "You | Mabel | The Colonel"
}

test "a match can be played when nothing can be saved" with Coin = RiggedCoin("H") {
  tab = open_match(two_friends, [("HHH TTT", "")])
  tab.set_storage_full(true)
  flip(tab, times: 3)
  expect read(tab, ".call h2") == "Ann won 36d with HHH."
}
