import test_tabs { BrowserTab, css }
import ./page_helpers { open_match, read }
import ./players { Player, Players }
import ./seating { longest_name }

with test_tabs

// Whether all of these are inside the drawing, which cuts off whatever isn't.
fn is_whole(tab: BrowserTab, selector: Str) -> Bool {
  drawing = tab.bounding_box(css(".diagram svg"))
  tab.bounding_boxes(css(selector)).all(box => {
    box.x > drawing.x - 0.5 and box.x + box.width < drawing.x + drawing.width + 0.5
  })
}

test "a long name doesn't push its chance off a phone's diagram" {
  tab = open_match([:person("Bo"), :person("Mohammed Ali")], [("HHH THH", "T")])
  tab.resize(390, 800)
  expect read(tab, "[data-path=TTT] .ending") == "Mohammed Ali 100%"
  expect is_whole(tab, "[data-path=TTT] :is(.ending, .ending *)")
}

// These letters run from narrow to wide. The last two seats are the favorite on some branches,
// and the winner on others.
test "every label is inside the diagram with its chance in full, whatever the names" {
  set_time_limit(120s)
  letter = each("i", "n", "W", "山", "😀")
  players: Players =
    List.filled_by(3, seat => { Player.person("{letter.repeat(longest_name - 1)}{seat}") })

  tab = open_match(players, [("HHH THH HTT", "T")])
  for width in [340, 620, 1280] {
    tab.resize(width, 800)
    expect is_whole(tab, ".node, .node *")
    expect not tab.overflows_horizontally(css(":is(.ending, .ending *)", showing: "%"))
  }
}
