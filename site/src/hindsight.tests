// The best card that a replay names at each moment.
import test_tabs { BrowserTab }
import ./helpers { two_friends }
import ./page_helpers { comeback, open_match, read, read_replay }

with test_tabs

// Everyone's best card at each moment of the first round.
fn best_cards(tab: BrowserTab, moments: Int) -> List<Text> {
  read_replay(tab, ".hindsight :is(dt, dd, p)", moments)
}

test "each moment names each person's best card, if one would have helped" {
  expect best_cards(open_match(two_friends, [comeback]), 6) == [
    "Ann | None | Bo | None",
    "Ann | Change their own pattern to THH, worth 6d | Bo | None",
    "Ann | Change their own pattern to THH, worth 12d | Bo | None",
    "Ann | None | Bo | Change their own pattern to THH, worth 8d",
    "Ann | Lengthen Bo's pattern to THTH, worth 3d | Bo | Lengthen Ann's pattern to HHHH, worth 9d",
    "Ann | None | Bo | None",
  ]
}

test "no card is named for a rival, or while one had a card to play at that round's price" {
  later = ("HTH HTT", "HTH")
  rounds = [("HTH HTT", "HT 1>0:0 T"), later, later, later, ("HTH HTT", "")]
  tab = open_match([:person("Ann"), :rival(:wren)], rounds)
  expect read(tab, ".price") == "Price: 3d a card"
  expect best_cards(tab, 5) == [
    "Ann | None",
    "Ann | Change Wren's pattern to TTT, worth 2d",
    "Ann | None | Wren had a card to play first.",
    "Ann | Lengthen Wren's pattern to HTTH, worth 18d",
    "Ann | None",
  ]
  expect read(tab, ".price") == "Price: 12d a card"
}

test "of two rivals with a card to play, the one who was next is named" {
  // Neither can win after a tail. The asking starts from Mabel at the fourth flip, and from Wren at
  // the fifth.
  (flips, next) = each(("TTTT", "Mabel"), ("TTTTT", "Wren"))
  tab = open_match([:person("Ann"), :rival(:mabel), :rival(:wren)], [("THH HHH HHT", "{flips}HH")])
  expect best_cards(tab, flips.size + 1).last() == "Ann | None | {next} had a card to play first."
}
