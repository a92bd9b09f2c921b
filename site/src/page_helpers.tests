// Ways for a page test to rig the penny and to play.
import json
import test_tabs { BrowserTab, css, open_blank_tab, wait }
import ./coin { Coin }
import ./helpers { score_of, sides, two_friends }
import ./pattern { Side }
import ./players { Players }
import ./score { Score }

// A penny that falls as these letters say, and then starts them again.
pub shared type RiggedCoin { falls: List<Side>, tossed: Int = 0 }

pub fn RiggedCoin.new(letters: Str) -> RiggedCoin { RiggedCoin { falls: sides(letters) } }

pub RiggedCoin is Coin {
  fn toss(edit self) -> Side {
    @tossed += 1
    @falls[(@tossed - 1) % @falls.size]
  }
}

// This is long enough for the penny to land, and for every rival to have their say.
pub fn settle() { wait(5s) }

pub fn flip(tab: BrowserTab, times: Int = 1) {
  for _ in 0..times {
    tab.click("Flip the penny")
    settle()
  }
}

pub fn read(tab: BrowserTab, selector: Str) -> Text { tab.texts(css(selector)).join(" | ") }

// Reads a row of symbols as letters, as in "HTH".
fn letters(tab: BrowserTab, selector: Str) -> Text { tab.texts(css(selector)).join("") }

pub fn flips_shown(tab: BrowserTab) -> Text { letters(tab, ".flips li") }

pub fn lane_pattern(tab: BrowserTab, seat: Int) -> Text {
  letters(tab, ".lane.seat-{seat} .symbol")
}

// Every lane's pattern, as in "HHT THH".
pub fn patterns(tab: BrowserTab) -> Text {
  List.filled_by(tab.count(css(".lane")), seat => lane_pattern(tab, seat)).join(" ")
}

// The names in the lanes that offer to take a card back.
pub fn offered(tab: BrowserTab) -> Text { read(tab, ".lane:has(.take-back) .name") }

// Each row of the reckoning, which is a name and six figures.
pub fn reckoning(tab: BrowserTab) -> List<Text> {
  tab.texts(css(".ledger td")).chunks(7).map(row => row.join(" "))
}

// Reading them by their role checks that a screen reader is told.
pub fn notices(tab: BrowserTab) -> Text { read(tab, "[role=alert] p") }

// Replays the first round, and reads this part of the page at each of its first moments.
pub fn read_replay(tab: BrowserTab, selector: Str, moments: Int) -> List<Text> {
  tab.click("Replay round 1")
  List.filled_by(moments, _ => {
    shown = read(tab, selector)
    tab.press("right")
    shown
  })
}

// A point of the window, whatever comes to be there.
pub data Spot { x: F64, y: F64 }

pub fn middle_of(tab: BrowserTab, target: Str) -> Spot {
  box = tab.bounding_box(target)
  Spot { x: box.x + box.width / 2.0, y: box.y + box.height / 2.0 }
}

// How far down the page is scrolled.
pub fn scrolled(tab: BrowserTab) -> F64 { -tab.bounding_box(css("html")).y }

// A dialog shuts off the rest of the page, so a tap in one has to say so.
pub fn tap_at(tab: BrowserTab, spot: Spot, within: Str = "html") {
  box = tab.bounding_box(css(within))
  tab.finger_down(css(within), spot.x - box.x, spot.y - box.y)
  tab.finger_up()
}

pub fn click_at(tab: BrowserTab, spot: Spot) {
  tab.point_at(css("html"), spot.x, spot.y + scrolled(tab))
  tab.pointer_down()
  tab.pointer_up()
}

// Ann can't win after a tail, until her card makes Bo's pattern THT.
pub const comeback = ("HHH THH", "TH 0>1:2 HH")

// Opens a saved match, whose rounds are as `score_of` takes them.
pub fn open_match(players: Players, rounds: [(Str, Str)]) -> BrowserTab {
  open_score(score_of(players, rounds))
}

pub fn open_score(score: Score) -> BrowserTab { open_text(json.encode(score)) }

pub fn open_text(text: Str) -> BrowserTab {
  tab = open_blank_tab()
  store_text(tab, text)

  // Sound would need Chromium, which is much slower than the simulated browser.
  tab.store(:local, "muted", "true")
  tab.visit("/")
  tab
}

// Saves a match as another tab would. A tab that doesn't hear of it is left behind.
pub fn store(tab: BrowserTab, score: Score, is_heard: Bool = true) {
  store_text(tab, json.encode(score), is_heard: is_heard)
}

pub fn store_text(tab: BrowserTab, text: Str, is_heard: Bool = true) {
  tab.store(:local, "match", text, is_heard: is_heard)
}

pub fn saved(tab: BrowserTab) -> Score {
  json.decode<Score>(tab.stored(:local, "match") else panic("nothing is saved"))
}

// Ann has HHH and Bo has THH, and the penny has fallen T H.
pub fn open_after_two_flips() -> BrowserTab { open_match(two_friends, [("HHH THH", "TH")]) }

pub fn change_bos_pattern(tab: BrowserTab) {
  tab.click("Change, 1 left for Ann")
  tab.click("Make Bo's pattern THT, for 33%")
}

// Every way in which the page comes to make a move.
pub type Way = pick | rivals_pick | toss | card | rivals_card | next_round

// A match in which that move is next.
pub fn ready_for(way: Way) -> Score {
  is_rivals = way is :rivals_pick | :rivals_card
  players: Players = if is_rivals { [:person("Ann"), :rival(:colonel)] } else { two_friends }
  score_of(players, match way {
    :pick | :rivals_pick => []
    :toss | :card | :rivals_card => [("HHT HTH", "HHH")]
    :next_round => [("HHT HTH", "HHT")]
  })
}

// Makes the last press of that move, or leaves it to the rival. A card has to be taken up first.
pub fn press_for(tab: BrowserTab, way: Way) {
  match way {
    :pick | :toss | :next_round => tab.click(css("#main"))
    :card => tab.click(css(".lane.seat-0 .target:last-child"))
    :rivals_pick | :rivals_card => {}
  }
}
