// The penny is seen to land on the side that counts.
import test_tabs { css, role, wait }
import ./coin { Coin }
import ./helpers { two_friends }
import ./page_helpers { RiggedCoin, open_match, settle }

with test_tabs

test "the penny spins toward the side that counts, and stays on it" with Coin = RiggedCoin("THHT") {
  tab = open_match(two_friends, [("HHH TTT", "")])
  for side in ["tails", "heads", "heads", "tails"] {
    tab.click("Flip the penny")
    wait(700ms)
    expect tab.is_visible(role(:img, "The penny is in the air"))
    expect tab.count(css(".penny.to-{side}")) == 1 and tab.count(css(".to-heads, .to-tails")) == 1
    settle()
    expect tab.is_visible(role(:img, "The penny shows {side}"))
    expect tab.count(css(".penny.shows-tails")) == if side == "tails" { 1 } else { 0 }
    expect tab.count(css(".to-heads, .to-tails")) == 0
    expect tab.count(css(".flips li:last-child .symbol-{side}")) == 1
  }
}

// A test sees an animation's last frame. The legend is an open arc, so it moves if it's turned
// over.
test "the spin ends the same way up as the penny then lies" with Coin = RiggedCoin("TH") {
  tab = open_match(two_friends, [("HHH TTT", "")])
  legend = css("#legend-heads")
  for _ in 0..2 {
    before = tab.bounding_box(legend).y.round()
    tab.click("Flip the penny")
    wait(700ms)
    spun = tab.bounding_box(legend).y.round()
    settle()
    expect spun != before and tab.bounding_box(legend).y.round() == spun
  }
}
