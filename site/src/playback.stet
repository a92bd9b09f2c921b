// The race that's being replayed, and the moment that it has reached. This only reads the match.
import ./game { Game }
import ./intent
import ./race { Race }
import ./score { Score }
import ./session

// `score` is the match when the replay was opened. `at` counts the race's flips and cards so far.
pub data Tape { score: Score, round: Int, race: Race, at: Int }

pub fn Tape.moment(self) -> Game {
  @score.moment(@round, @at) else panic("a finished race has all its moments")
}

pub table Step | label: Str        | keys: Str {
  first        | "First moment"    | "home"
  back         | "Previous moment" | "left"
  forward      | "Next moment"     | "right"
  last         | "Last moment"     | "end"
}

var loaded: Tape? = none

// The id of the button that opened the replay, which gets the focus back.
var opener = ""

pub live tape = if @loaded is some(it) and session.score.continues(it.score) {
  @loaded
} else {
  none
}

// A new match closes the replay for good, even if it goes on to repeat the old one.
task forget_old_match {
  run while @loaded is not none and @tape is none

  @loaded = none
}

pub fn open(round: Int, at: Int, opener_id: Str) {
  intent.put_down()
  @loaded = Tape { score: session.score, round, race: session.game.finished[round - 1], at }
  @opener = opener_id
  Window.scroll("html", 0, 0)
}

pub fn close() {
  @loaded = none
  Window.focus(@opener)
}

pub fn go(step: Step) {
  if edit @loaded is some(it) {
    it.at = match step {
      :first => 0
      :back => max(it.at - 1, 0)
      :forward => min(it.at + 1, it.race.events.size)
      :last => it.race.events.size
    }
  }
}
