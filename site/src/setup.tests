// Starting a match, by New match or Play again.
import test_tabs { BrowserTab, css, open_tab, wait }
import ./coin { Coin }
import ./helpers { four_friends, three_friends, two_friends }
import ./page_helpers {
  RiggedCoin, Spot, flip, flips_shown, middle_of, notices, open_match, read, saved, settle, tap_at,
}
import ./players { Players }

with test_tabs

test "friends and rivals can be seated, once the form makes sense" {
  tab = open_tab("/")
  tab.click("New match")
  tab.click("Add a friend")
  expect read(tab, ".notice") == "Everyone needs a name." and tab.is_disabled("Start the match")
  tab.type("Name 2", "mabel")
  expect read(tab, ".notice") == "Two players have the same name."
  tab.type("Name 2", "Bo")
  tab.click("Wren")
  expect read(tab, ".notice") == "There are only four seats."
  tab.click("Mabel")
  tab.click("Remove person 1")
  tab.click("Start the match")
  settle()
  expect read(tab, ".name") == "Bo | The Colonel | Wren"
  expect read(tab, ".call h2") == "Bo, draft your pattern."
}

test "a name that can't be seen is refused" {
  tab = open_match(two_friends, [])
  tab.click("New match")
  tab.type("Name 1", each("\u{200B}", " \u{200B} "))
  expect read(tab, ".notice") == "Everyone needs a name." and tab.is_disabled("Start the match")
  tab.type("Name 1", "Zoë")
  tab.click("Start the match")
  expect read(tab, ".name") == "Zoë | Bo"
}

test "a form that's canceled changes nothing, and is forgotten" {
  tab = open_match(two_friends, [("HHH TTT", "HHH")])
  tab.click("New match")
  tab.type("Name 1", "Cy")
  tab.click("Cancel")
  expect read(tab, ".purse") == "36d | 0d"
  tab.click("New match")
  expect tab.value("Name 1") == "Ann"
}

test "a penny in the air doesn't land in the next match" with Coin = RiggedCoin("H") {
  tab = open_match(two_friends, [("HHH TTT", "H")])
  tab.click("Flip the penny")
  tab.click("New match")
  tab.click("Start the match")
  tab.click("Draft HHH")
  tab.click("Draft HHT")
  settle()
  expect read(tab, ".pot") == "Pot 0d"
}

test "a smaller table can follow a larger one, with a card in hand" {
  tab = open_match(three_friends, [("HHH TTT HTH", "H")])
  tab.click("Change, 1 left for Cy")
  tab.click("New match")
  tab.click("Remove person 3")
  tab.click("Start the match")
  expect read(tab, ".name") == "Ann | Bo" and tab.is_visible("Draft HHH")
}

const warning = "This replaces the match that's on the table."

test "a finished match isn't replaced without a warning" {
  tab = open_match(two_friends, List.filled(5, ("HHH TTT", "HHH")))
  for is_reviewing in [false, true] {
    if is_reviewing { tab.click("See how it went") }
    tab.click("New match")
    expect read(tab, ".notice") == warning
    tab.click("Cancel")
    expect tab.has_text(css("main"), "180d") and read(tab, ".replays button") == "1 | 2 | 3 | 4 | 5"
  }
}

test "Play again has its warning beside it, on a phone too, and takes one press" {
  tab = open_match(two_friends, List.filled(5, ("HHH TTT", "HHH")))
  tab.click("See how it went")
  line = css("p", text: "This replaces the match and its replays.")
  expect tab.is_visible(line)
  for width in [1280, 360] {
    tab.resize(width, 640)
    (button, words) = (tab.bounding_box("Play again"), tab.bounding_box(line))
    expect not words.overlaps(button) and (words.y - button.y).abs() < button.height + 16.0
    expect 0.0 <= words.x and words.x + words.width <= F64(width)
    expect not tab.overflows_horizontally(line) and not tab.overflows_horizontally(css("html"))
  }

  tab.click("Play again")
  expect tab.is_visible("Round 1 of 5") and read(tab, ".purse") == "0d | 0d"
}

test "at every stage of a match, New match gives its warning or else the players' problem" {
  set_time_limit(120s)
  earlier = List.filled(each(0, 4), ("HHH TTT", "HHH"))
  for (story, button) in [
    ("", ""),
    ("H 0>1:0", ""),
    ("H", "Flip the penny"),
    ("HHH", ""),
    ("HHH", "Replay round 1"),
    ("HHH", if earlier.is_empty() { "Next round" } else { "See how it went" }),
  ] {
    tab = open_match(two_friends, earlier + [("HHH TTT", story)])
    if not button.is_empty() { tab.click(button) }
    tab.click("New match")
    expect read(tab, ".notice") == warning
    tab.type("Name 2", "")
    expect read(tab, ".notice") == "Everyone needs a name."
    tab.type("Name 2", "Cy")
    expect read(tab, ".notice") == warning
    tab.close()
  }
}

fn typed_names(tab: BrowserTab) -> List<Text> {
  List.filled_by(tab.count(css(".person")), i => tab.value("Name {i + 1}"))
}

fn open_setup(players: Players) -> BrowserTab {
  tab = open_match(players, [])
  tab.click("New match")
  tab
}

test "the last person can't be removed, and needs somebody to race" {
  tab = open_setup(two_friends)
  expect tab.count(css(".person button")) == 2
  tab.click("Remove person 2")
  expect typed_names(tab) == ["Ann"] and tab.count(css(".person button")) == 0
  expect read(tab, ".notice") == "A race needs at least two players."
  expect tab.is_disabled("Start the match")
  tab.click("Wren")
  expect read(tab, ".notice") == warning
  tab.click("Start the match")
  expect read(tab, ".name") == "Ann | Wren"
}

test "a double click removes one person" {
  tab = open_setup(four_friends)
  tab.double_click("Remove person 1")
  expect typed_names(tab) == ["Bo", "Cy", "Di"]
}

test "a double tap removes one person" {
  tab = open_setup(four_friends)
  tab.resize(390, 800)
  spot = middle_of(tab, "Remove person 2")
  tap_at(tab, spot, within: "dialog")
  wait(150ms)
  tap_at(tab, spot, within: "dialog")
  expect typed_names(tab) == ["Ann", "Cy", "Di"]
}

test "two clicks with a pause between remove two people" {
  tab = open_setup(four_friends)
  tab.click("Remove person 1")
  wait(2s)
  tab.click("Remove person 1")
  expect typed_names(tab) == ["Cy", "Di"]
}

// The dialog closes up around its middle, so the second press may meet any row, or a rival's.
test "a double press anywhere on any × removes that person, and changes nothing else" {
  set_time_limit(240s)
  is_finger = each(true, false)
  tab = open_match(four_friends, [])
  tab.resize(if is_finger { 360 } else { 1280 }, 800)
  for count in 2..=4 {
    for row in 0..count {
      tab.click("New match")
      for extra in reverse count..4 {
        wait(1s)
        tab.click("Remove person {extra + 1}")
      }

      wait(1s)
      var left = typed_names(tab)
      _ = left.remove(row)
      button = "Remove person {row + 1}"
      box = tab.bounding_box(button)
      down = box.height * [0.15, 0.85][(count + row) % 2]
      if is_finger {
        for _ in 0..2 {
          tap_at(tab, Spot { x: box.x + box.width / 2.0, y: box.y + down }, within: "dialog")
          wait(250ms)
        }
      } else {
        tab.point_at(button, box.width / 2.0, down)
        tab.double_click(button)
      }

      expect typed_names(tab) == left and tab.count(css("dialog :checked")) == 0
      wait(1s)
      tab.click("Cancel")
      wait(1s)
    }
  }
}

test "people can be removed and added by keyboard, and each keeps their name" {
  tab = open_setup(four_friends)
  expect tab.is_focused("Name 1")
  tab.press_in("Remove person 2", "enter")
  tab.press("enter")
  expect typed_names(tab) == ["Ann", "Cy", "Di"] and tab.count(css("dialog:focus-within")) == 1
  tab.press_in("Add a friend", "enter")
  tab.type("Name 4", "Ed")
  tab.press_in("Remove person 3", "enter")
  tab.press_in("Start the match", "enter")
  expect read(tab, ".name") == "Ann | Cy | Ed"
}

const same_name = "Two players have the same name."

test "names that differ only by invisible characters or extra spaces are refused" {
  tab = open_setup(two_friends)
  tab.click("Wren")
  for (first, second, is_same) in [
    ("Ann", "Ann\u{200B}", true),
    ("Ann", "A\u{200B}nn", true),
    ("Mary Ann", "Mary  Ann", true),
    ("Ann", "Wren\u{200B}", true),
    ("Mary Ann", "MaryAnn", false),
    ("Zoe", "Zoë", false),
  ] {
    tab.type("Name 1", first)
    tab.type("Name 2", second)
    expect read(tab, ".notice") == if is_same { same_name } else { warning }
    expect tab.is_disabled("Start the match") == is_same
  }
}

const two_anns: Players = [:person("Ann"), :person("Ann\u{200B}")]

test "a match that was saved with such names can be played on" with Coin = RiggedCoin("H") {
  tab = open_match(two_anns, [("HHH TTT", "HH")])
  expect flips_shown(tab) == "HH" and notices(tab) == ""
  flip(tab)
  expect read(tab, ".purse") == "36d | 0d" and saved(tab).players == two_anns
}

test "Play again doesn't carry such names into a new match, but asks for others" {
  tab = open_match(two_anns, List.filled(5, ("HHH TTT", "HHH")))
  before = saved(tab)
  for step in ["See how it went", "Play again"] { tab.click(step) }
  expect saved(tab) == before and read(tab, ".notice") == same_name
  tab.type("Name 2", "Annie")
  tab.click("Start the match")
  expect tab.is_visible("Round 1 of 5") and read(tab, ".name") == "Ann | Annie"
}
