// Turning the sound off. Nothing tests how it comes out.
import test_tabs { open_tab }

with test_tabs

test "sound stays off after a reload" {
  tab = open_tab("/")
  tab.click("Turn sound off")
  tab.reload()
  expect tab.is_visible("Turn sound on")
}
