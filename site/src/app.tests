import test_tabs { css, open_tab, role, wait }
import ./helpers { score_of, two_friends }
import ./page_helpers {
  RiggedCoin, flip, flips_shown, lane_pattern, open_match, read, settle, store, store_text,
}
import ./players { Players }

test "a second press while the penny is in the air tosses nothing"
    with test_tabs, Coin = RiggedCoin("HT") {
  tab = open_tab("/")
  settle()
  tab.click(css("#main"))
  tab.double_click("Flip the penny")
  settle()
  expect flips_shown(tab) == "H" and read(tab, ".pot") == "Pot 12d"
}

test "the penny spins toward the side that counts, and stays on it"
    with test_tabs, Coin = RiggedCoin("THHT") {
  tab = open_match(two_friends, [("HHH TTT", "")])
  for side in ["tails", "heads", "heads", "tails"] {
    tab.click("Flip the penny")
    wait(700ms)
    expect tab.is_visible(role(:img, "The penny is in the air"))
    expect tab.count(css(".penny.to-{side}")) == 1 and tab.count(css(".to-heads, .to-tails")) == 1
    settle()
    expect tab.is_visible(role(:img, "The penny shows {side}"))
    expect tab.count(css(".penny.shows-tails")) == if side == "tails" { 1 } else { 0 }
    expect tab.count(css(".to-heads, .to-tails")) == 0
    expect tab.count(css(".flips li:last-child .symbol-{side}")) == 1
  }
}

// A test sees an animation's last frame. The legend is an open arc, so it moves if it's turned
// over.
test "the spin ends the same way up as the penny then lies"
    with test_tabs, Coin = RiggedCoin("TH") {
  tab = open_match(two_friends, [("HHH TTT", "")])
  legend = css("#legend-heads")
  for _ in 0..2 {
    before = tab.bounding_box(legend).y.round()
    tab.click("Flip the penny")
    wait(700ms)
    spun = tab.bounding_box(legend).y.round()
    settle()
    expect spun != before and tab.bounding_box(legend).y.round() == spun
  }
}

test "two friends draft, race and are paid" with test_tabs, Coin = RiggedCoin("HTHH") {
  tab = open_match(two_friends, [])
  expect read(tab, ".call h2") == "Bo, draft your pattern."
  tab.click("HHT, free")
  tab.click("Draft HHT")

  // These are the published chances of each pattern against HHT.
  expect read(tab, ".choice .note") == "50% | Bo | 33% | 33% | 75% | 38% | 50% | 30%"
  tab.click("THH, 75%")
  expect read(tab, ".lane .percent") == "75% | 25%"
  tab.click("Draft THH")
  flip(tab)
  expect read(tab, ".lane .fraction") == "1 in 2 | 1 in 2"
  expect read(tab, ".seat-1 .pattern .lit") == "H" and read(tab, ".seat-0 .pattern .lit") == ""
  flip(tab, times: 3)
  expect read(tab, ".call h2") == "Ann won 48d with THH."
  expect flips_shown(tab) == "HTHH" and read(tab, ".flips .lit") == "T | H | H"
  expect read(tab, ".purse") == "48d | 0d" and read(tab, ".fraction") == "won 48d | lost"
  tab.click("Next round")
  expect read(tab, ".call h2") == "Ann, draft your pattern." and tab.is_visible("Round 2 of 5")
}

test "a hurried press doesn't skip the result" with test_tabs, Coin = RiggedCoin("H") {
  tab = open_match(two_friends, [("HHH TTT", "HH")])
  tab.click("Flip the penny")
  wait(1s)
  tab.press("enter")
  settle()
  expect read(tab, ".call h2") == "Ann won 36d with HHH."
}

test "a match goes on after a reload" with test_tabs, Coin = RiggedCoin("T") {
  tab = open_match(two_friends, [("HHH TTT", "HHH"), ("HHT THH", "H")])
  flip(tab)
  tab.reload()
  expect flips_shown(tab) == "HT" and read(tab, ".purse") == "36d | 0d"
}

test "a saved match keeps its moves, even where a rival would have chosen others" with test_tabs {
  // The Colonel's card was worth his price after the third head, and he played it after the fourth.
  text = """
    \{"players":[\{"person":"You"},\{"rival":"colonel"}],"moves":[
    \{"pick":[1,["heads","tails","heads"]]},\{"pick":[0,["heads","heads","tails"]]},
    \{"toss":"heads"},\{"toss":"heads"},\{"toss":"heads"},\{"toss":"heads"},
    \{"card":\{"by":1,"target":0,"how":\{"change":0}}}]}
    """
  tab = open_match(two_friends, [])
  store_text(tab, text)
  tab.reload()
  settle()
  expect read(tab, ".call h2") == "The Colonel changed your pattern to THT."
  expect flips_shown(tab) == "HHHH" and read(tab, ".fraction") == "1 in 3 | 2 in 3"
}

test "a saved match keeps a first pick that its rival would no longer make" with test_tabs {
  tab = open_match([:person("You"), :rival(:colonel)], [("THH HHH", "")])
  settle()
  expect lane_pattern(tab, 1) == "HHH" and tab.is_visible("Flip the penny")
}

test "two tabs share a match, and each rival picks once" with test_tabs {
  first = open_tab("/")
  second = open_tab("/")
  settle()
  expect second.count(css(".choice.taken")) == 2
  expect read(first, ".pattern .symbol") == read(second, ".pattern .symbol")
}

test "a penny that's flipped in two tabs at once still waits for a rival's card"
    with test_tabs, Coin = RiggedCoin("H") {
  // The third head makes the Colonel's card worth his price, and the fourth is already in the air.
  first = open_match([:person("You"), :rival(:colonel)], [("HHT HTH", "HH")])
  second = open_tab("/")
  first.click("Flip the penny")
  wait(300ms)
  second.click("Flip the penny")
  settle()
  for tab in [first, second] {
    expect flips_shown(tab) == "HHH"
    expect read(tab, ".call h2") == "The Colonel changed your pattern to THT."
  }
}

test "a tab that's behind can't play a card ahead of a rival's" with test_tabs {
  players: Players = [:person("You"), :rival(:colonel)]
  tab = open_match(players, [("HHT HTH", "HH")])
  tab.click("Change, 1 left for You")
  store(tab, score_of(players, [("HHT HTH", "HHH")]), is_heard: false)
  tab.click(css(".lane.seat-1 .target:last-child"))
  settle()
  expect read(tab, ".story li span") == "The Colonel changed your pattern to THT"
  expect tab.is_enabled("Change, 1 left for You")
}

test "a save that can't be read gives a new match" with test_tabs {
  tab = open_match(two_friends, [("HHH TTT", "HHH")])
  store_text(tab, `{"players": [], "moves": 3}`)
  tab.reload()
  expect read(tab, ".name") == "You | Mabel | The Colonel"
}

test "a match can be played when nothing can be saved" with test_tabs, Coin = RiggedCoin("H") {
  tab = open_match(two_friends, [("HHH TTT", "")])
  tab.set_storage_full(true)
  flip(tab, times: 3)
  expect read(tab, ".call h2") == "Ann won 36d with HHH."
}

test "the keys flip, take up a card and put it back, but not behind a dialog"
    with test_tabs, Coin = RiggedCoin("H") {
  tab = open_match([:person("You"), :rival(:colonel)], [("HHH TTT", "")])
  tab.press("c")
  tab.press("f")
  settle()
  expect flips_shown(tab) == "H" and tab.count(css(".target")) == 0
  tab.press("c")
  expect tab.count(css(".target")) == 6
  tab.press("l")
  expect tab.count(css(".target")) == 2
  tab.press("escape")
  expect tab.count(css(".target")) == 0
  tab.press("?")
  tab.press("f")
  settle()
  tab.click("Back to the table")
  expect flips_shown(tab) == "H"
}

test "a double click doesn't draft for the next person" with test_tabs {
  tab = open_match(two_friends, [("HHH TTT", "HHH")])
  tab.double_click("Next round")
  expect read(tab, ".call h2") == "Ann, draft your pattern."
  tab.double_click("Draft HHH")
  expect read(tab, ".call h2") == "Bo, draft your pattern."
}

test "every pattern has another that beats it, as the draft says" with test_tabs {
  tab = open_match(two_friends, [])
  tab.click("HHT, free")
  expect read(tab, ".duels b") == "50% | 67% | 67% | 25% | 63% | 50% | 70%"
  for letters in ["HHH", "HHT", "HTH", "HTT", "THH", "THT", "TTH", "TTT"] {
    tab.click("{letters}, free")
    expect tab.count(css(".duels .losing")) > 0
  }
}

test "sound stays off after a reload" with test_tabs {
  tab = open_tab("/")
  tab.click("Turn sound off")
  tab.reload()
  expect tab.is_visible("Turn sound on")
}

test "the sound button stays beside New match, and on a phone so does the round" with test_tabs {
  set_time_limit(120s)
  tab = open_match(two_friends, [("HHH TTT", "HHH")])
  if each(true, false) { tab.click("Replay round 1") }
  for width in [320, 340, 360, 610, 1280] {
    tab.resize(width, 800)
    (new_match, sound) = (tab.bounding_box("New match"), tab.bounding_box("Turn sound on"))
    expect sound.y == new_match.y and sound.x >= new_match.x + new_match.width
    expect sound.x + sound.width <= F64(width)
    if width is 340 | 360 { expect tab.bounding_box(css(".round")).y >= sound.y }
  }
}

test "a whole match against three rivals pays out every pot" with test_tabs {
  set_time_limit(120s)
  tab = open_match([:person("You"), :rival(:mabel), :rival(:colonel), :rival(:wren)], [])
  var flips = 0
  while not tab.is_visible("See how it went") {
    settle()
    if tab.is_visible("Flip the penny") { flips += 1 }
    if not tab.is_visible("See how it went") { tab.click(css("#main")) }
  }

  purses = tab.texts(css(".purse")).filter_map(purse => purse.replace("d", "").to_int())
  expect purses.size == 4 and purses.sum() == 12 * flips
  tab.click("See how it went")
  expect tab.count(css(".reversals li")) == 3
}

test "the fullest lanes fit, from a small phone up" with test_tabs {
  set_time_limit(120s)
  players: Players = [:person("Bartholomews"), :person("Bo"), :person("Cy"), :person("Di")]
  tab = open_match(players, [("HHH TTT HHT TTH", "HTHTHTHTHTHTHTHTHT")])
  tab.click("Lengthen, 1 left for Cy")
  tab.click(css(".lane.seat-1 .target:last-child"))
  tab.click("Lengthen, 1 left for Di")
  for width in [340, 620, 1110] {
    tab.resize(width, 800)
    last_target = tab.bounding_box(css(".lane.seat-1 .target:last-child"))
    cards = tab.bounding_box("Change, 1 left for Bo")
    expect last_target.x + last_target.width < cards.x
    expect not tab.overflows_horizontally(css("html"))
  }
}

test "nothing that's done at random breaks the page" with test_tabs {
  set_time_limit(120s)
  tab = open_match([:person("Ann"), :person("Bo"), :rival(:wren)], [("HHH TTT HTT", "HTHT")])
  tab.run_random_steps(80)
  expect tab.is_visible("The Old Penny Race")
}
