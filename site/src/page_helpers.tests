// Ways for a page test to rig the penny and to play.
import test_tabs { BrowserTab, css, wait }
import ./coin { Coin }
import ./helpers { sides }
import ./pattern { Side }

// A penny that falls as these letters say, and then starts them again.
pub shared type RiggedCoin { falls: List<Side>, tossed: Int = 0 }

pub fn RiggedCoin.new(letters: Str) -> RiggedCoin { RiggedCoin { falls: sides(letters) } }

pub RiggedCoin is Coin {
  fn toss(edit self) -> Side {
    @tossed += 1
    @falls[(@tossed - 1) % @falls.size]
  }
}

// This is long enough for the penny to land, and for every rival to have their say.
pub fn settle() { wait(5s) }

pub fn flip(tab: BrowserTab, times: Int = 1) {
  for _ in 0..times {
    tab.click("Flip the penny")
    settle()
  }
}

pub fn read(tab: BrowserTab, selector: Str) -> Text { tab.texts(css(selector)).join(" | ") }
