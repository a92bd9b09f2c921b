// How the marked pattern fares against each of the others, during a draft.
import test_tabs { css }
import ./helpers { two_friends }
import ./page_helpers { open_match, read }

with test_tabs

test "every pattern has another that beats it, as the draft says" {
  tab = open_match(two_friends, [])
  tab.click("HHT, free")
  expect read(tab, ".duels b") == "50% | 67% | 67% | 25% | 63% | 50% | 70%"
  for letters in ["HHH", "HHT", "HTH", "HTT", "THH", "THT", "TTH", "TTT"] {
    tab.click("{letters}, free")
    expect tab.count(css(".duels .losing")) > 0
  }
}
