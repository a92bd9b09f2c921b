import json
import test_tabs { BrowserTab, css, open_tab }
import ./game { Move }
import ./helpers { pattern_of }
import ./page_helpers { open_save, read, settle, two_friends }
import ./score { Score }

with test_tabs

const unreadable = "The saved match couldn't be read, so a new one was started."
const left_out = "Part of the saved match broke the rules, and was left out."

// Reading them by their role checks that a screen reader is told.
fn notices(tab: BrowserTab) -> Text { read(tab, "[role=alert] p") }

const cut_short = `{"players":[{"per`

test "a save that was cut short is owned up to, until you draft" {
  tab = open_save(cut_short)
  expect read(tab, ".name") == "You | Mabel | The Colonel" and notices(tab) == unreadable
  settle()
  expect tab.count(css(".choice.taken")) == 2 and notices(tab) == unreadable
  tab.click(css("#main"))
  expect tab.is_visible("Flip the penny") and notices(tab) == ""
}

test "a first visit says nothing" {
  tab = open_tab("/")
  expect notices(tab) == ""
  settle()
  expect notices(tab) == ""
}

// Ann has HHH and Bo has HHT, and then these moves follow.
fn save_with(moves: [Move]) -> Text {
  picks = [Move.pick(1, pattern_of("HHT")), :pick(0, pattern_of("HHH"))]
  json.encode(Score { players: two_friends, moves: picks + moves })
}

test "a saved move that the rules refuse is left out, and owned up to" {
  is_damaged = each(true, false)
  stray: List<Move> = if is_damaged { [:next_round] } else { [] }
  tab = open_save(save_with([Move.toss(:heads)] + stray + [Move.toss(:tails)]))
  expect tab.is_visible("Round 1 of 5")
  expect read(tab, ".flips li") == "H | T" and read(tab, ".pot") == "Pot 24d"
  expect notices(tab) == if is_damaged { left_out } else { "" }
}
