// The branching diagram on the page. tooltips.tests has its tooltips.
import test_tabs { BrowserTab, css, wait }
import ./coin { Coin }
import ./helpers { three_friends, two_friends }
import ./page_helpers { RiggedCoin, flip, open_match, read }
import ./players { Player, Players }
import ./seating { longest_name }

with test_tabs

test "the diagram gives the chances along each branch" {
  tab = open_match(two_friends, [("HTH HHT", "H")])
  expect read(tab, "[data-path=''] .share") == "33% | 67%"
  expect read(tab, "[data-path=H] .share") == "100%"
    and read(tab, "[data-path=H] .seat-1 .share") == "100%"
  expect read(tab, "[data-path=T] .share") == "67% | 33%"
  expect read(tab, "[data-path=HT] .ending") == "★ Bo"
  expect read(tab, "[data-path=TH] .ending") == "★ Ann"
  expect read(tab, "[data-path=TTHT] .ending") == "Ann 67%"
  expect tab.count(css("[data-path=THH]")) == 0
}

test "a branch can be followed, until the penny is really flipped" with Coin = RiggedCoin("H") {
  tab = open_match(two_friends, [("HTH HHT", "H")])
  for _ in 0..2 {
    tab.click("After T: Ann 67%, Bo 33%")
    expect read(tab, "[data-path=H] .ending") == "★ Ann"
      and read(tab, ".lane .percent") == "33% | 67%"
    tab.click("Back to now")
  }

  tab.click("After T: Ann 67%, Bo 33%")
  flip(tab)
  expect not tab.is_visible("Back to now") and read(tab, "[data-path=T] .ending") == "★ Bo"
}

test "the heading says how far the diagram looks, and from where" {
  tab = open_match(two_friends, [("HTH HHT", "H")])
  root = "[data-path=''] .share"
  for (width, heading) in [(360, "The next 3 flips"), (1280, "The next 4 flips")] {
    tab.resize(width, 800)
    expect read(tab, ".diagram h2") == heading
  }

  for _ in 0..2 {
    tab.click(css("[data-path=T] .stripe:first-child rect"))
    wait(1s)
  }

  expect read(tab, ".diagram h2").starts_with("Supposing")
  expect read(tab, ".diagram h2 .symbol") == "T | T" and read(tab, root) == "33% | 67%"

  for step in ["Back to now", "Lengthen, 1 left for Ann"] { tab.click(step) }
  expect read(tab, ".call p")
    == "Pick a symbol to add. Under each is Ann's new chance, and what any gain is worth."
  tab.hover(css(".lane.seat-1 .target:last-child"))
  expect read(tab, ".diagram h2") == "With that card" and read(tab, root) == "67% | 33%"
}

test "a finished race shows the branch that its last flip took" {
  tab = open_match(two_friends, [("HTH HHT", "HTH")])
  expect read(tab, "[data-path=''] .share") == "67% | 33%"
  expect read(tab, ".fork:not(.missed) .ending") == "★ Ann"
}

test "in a draft, the diagram has just the seats with a pattern" {
  tab = open_match(three_friends, [])
  tab.click("Draft HHH")
  tab.click("THH, 88%")
  expect read(tab, "[data-path=''] .seat-1 :is(.owner, .share)") == "Bo | 88%"
  expect read(tab, "[data-path=HHH] .ending") == "★ Cy"
  expect tab.count(css(".ribbon.seat-0")) == 0
    and tab.count(css("[data-path=H] .ribbon.seat-2")) == 1

  // The root is 285 high, and Bo has seven eighths of it.
  height = tab.attribute(css("[data-path=''] .seat-1 rect"), "height")?.to_float()
  expect height.map(it => it.round()) == 249.0
}

// Whether all of these are inside the drawing, which cuts off whatever isn't.
fn is_whole(tab: BrowserTab, selector: Str) -> Bool {
  drawing = tab.bounding_box(css(".diagram svg"))
  tab.bounding_boxes(css(selector)).all(box => {
    box.x > drawing.x - 0.5 and box.x + box.width < drawing.x + drawing.width + 0.5
  })
}

test "a long name doesn't push its chance off a phone's diagram" {
  tab = open_match([:person("Bo"), :person("Mohammed Ali")], [("HHH THH", "T")])
  tab.resize(390, 800)
  expect read(tab, "[data-path=TTT] .ending") == "Mohammed Ali 100%"
  expect is_whole(tab, "[data-path=TTT] :is(.ending, .ending *)")
}

// These letters run from narrow to wide. The last two seats are the favorite on some branches,
// and the winner on others.
test "every label is inside the diagram with its chance in full, whatever the names" {
  set_time_limit(120s)
  letter = each("i", "n", "W", "山", "😀")
  players: Players =
    List.filled_by(3, seat => { Player.person("{letter.repeat(longest_name - 1)}{seat}") })

  tab = open_match(players, [("HHH THH HTT", "T")])
  for width in [340, 620, 1280] {
    tab.resize(width, 800)
    expect is_whole(tab, ".node, .node *")
    expect not tab.overflows_horizontally(css(":is(.ending, .ending *)", showing: "%"))
  }
}
