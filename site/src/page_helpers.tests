// Ways for a page test to rig the penny and to play.
import json
import test_tabs { BrowserTab, css, open_blank_tab, wait }
import ./coin { Coin }
import ./game { Game, Move }
import ./helpers { run_round, sides }
import ./players { Players }
import ./score { Score }
import ./pattern { Side }

// A penny that falls as these letters say, and then starts them again.
pub shared type RiggedCoin { falls: List<Side>, tossed: Int = 0 }

pub fn RiggedCoin.new(letters: Str) -> RiggedCoin { RiggedCoin { falls: sides(letters) } }

pub RiggedCoin is Coin {
  fn toss(edit self) -> Side {
    @tossed += 1
    @falls[(@tossed - 1) % @falls.size]
  }
}

// This is long enough for the penny to land, and for every rival to have their say.
pub fn settle() { wait(5s) }

pub fn flip(tab: BrowserTab, times: Int = 1) {
  for _ in 0..times {
    tab.click("Flip the penny")
    settle()
  }
}

pub fn read(tab: BrowserTab, selector: Str) -> Text { tab.texts(css(selector)).join(" | ") }

pub const two_friends: Players = [:person("Ann"), :person("Bo")]

// Opens a saved match. Each round has its patterns, in seat order, and then its flips.
pub fn open_match(players: Players, rounds: [(Str, Str)]) -> BrowserTab {
  var game = Game(players), moves = List<Move>()
  for (patterns, flips) in rounds { moves += run_round(edit game, patterns, flips) }
  open_save(json.encode(Score { players, moves }))
}

pub fn open_save(saved: Str) -> BrowserTab {
  tab = open_blank_tab()
  tab.store(:local, "match", saved)

  // Sound would need Chromium, which is much slower than the simulated browser.
  tab.store(:local, "muted", "true")
  tab.visit("/")
  tab
}
