import test_tabs { open_tab }
import ./coin { Coin }
import ./page_helpers { RiggedCoin, open_match, read, settle, two_friends }

with test_tabs

test "friends and rivals can be seated, once the form makes sense" {
  tab = open_tab("/")
  tab.click("New match")
  tab.click("Add a friend")
  expect read(tab, ".notice") == "Everyone needs a name." and tab.is_disabled("Start the match")
  tab.type("Name 2", "mabel")
  expect read(tab, ".notice") == "Two players have the same name."
  tab.type("Name 2", "Bo")
  tab.click("Wren")
  expect read(tab, ".notice") == "There are only four seats."
  tab.click("Mabel")
  tab.click("Remove person 1")
  tab.click("Start the match")
  settle()
  expect read(tab, ".name") == "Bo | The Colonel | Wren"
  expect read(tab, ".call h2") == "Bo, draft your pattern."
}

test "a name that can't be seen is refused" {
  tab = open_match(two_friends, [])
  tab.click("New match")
  tab.type("Name 1", each("\u{200B}", " \u{200B} "))
  expect read(tab, ".notice") == "Everyone needs a name." and tab.is_disabled("Start the match")
  tab.type("Name 1", "Zoë")
  tab.click("Start the match")
  expect read(tab, ".name") == "Zoë | Bo"
}

test "a form that's canceled changes nothing, and is forgotten" {
  tab = open_match(two_friends, [("HHH TTT", "HHH")])
  tab.click("New match")
  tab.type("Name 1", "Cy")
  tab.click("Cancel")
  expect read(tab, ".purse") == "36d | 0d"
  tab.click("New match")
  expect tab.value("Name 1") == "Ann"
}

test "a penny in the air doesn't land in the next match" with Coin = RiggedCoin("H") {
  tab = open_match(two_friends, [("HHH TTT", "H")])
  tab.click("Flip the penny")
  tab.click("New match")
  tab.click("Start the match")
  tab.click("Draft HHH")
  tab.click("Draft HHT")
  settle()
  expect read(tab, ".pot") == "Pot 0d"
}

test "a smaller table can follow a larger one, with a card in hand" {
  tab = open_match([:person("Ann"), :person("Bo"), :person("Cy")], [("HHH TTT HTH", "H")])
  tab.click("Change, 1 left for Cy")
  tab.click("New match")
  tab.click("Remove person 3")
  tab.click("Start the match")
  expect read(tab, ".name") == "Ann | Bo" and tab.is_visible("Draft HHH")
}
