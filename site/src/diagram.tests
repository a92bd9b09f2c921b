import test_tabs { BrowserTab, css }
import ./page_helpers { open_match, read }

with test_tabs

// Whether all of these are inside the drawing, which cuts off whatever isn't.
fn is_whole(tab: BrowserTab, selector: Str) -> Bool {
  drawing = tab.bounding_box(css(".diagram svg"))
  tab.bounding_boxes(css(selector)).all(box => {
    box.x > drawing.x - 0.5 and box.x + box.width < drawing.x + drawing.width + 0.5
  })
}

test "a long name doesn't push its chance off a phone's diagram" {
  tab = open_match([:person("Bo"), :person("Mohammed Ali")], [("HHH THH", "T")])
  tab.resize(390, 800)
  expect read(tab, "[data-path=TTT] .ending") == "Mohammed Ali 100%"
  expect is_whole(tab, "[data-path=TTT] :is(.ending, .ending *)")
}
