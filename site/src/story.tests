// The list of the cards that have been played, and what each did.
import test_tabs { css }
import ./helpers { two_friends }
import ./page_helpers { open_match, read }

with test_tabs

test "the story and the bars follow a card that backfires" {
  tab = open_match(two_friends, [("HHH TTT", "HT")])
  tab.click("Change, 1 left for Ann")
  tab.click("Make Bo's pattern HTT, for 20%")
  expect read(tab, ".story li b") == "43% → 20%"
  expect tab.attribute(css(".lane.seat-1 .bar"), "style") is some(style) and style.contains("80%")
}

test "the story says that each change of chance is the card's player's, and not its target's" {
  tab = open_match([:person("You"), :person("Bo")], [("HHH THH", "TH 0>1:2 1>0:0")])
  expect read(tab, ".story li p") == "Bo's chance 67% → 50% | your chance 0% → 33%"
}
