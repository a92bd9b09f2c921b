// What a person has in mind but hasn't done yet, and the race as it would be if they did.
import ./draft { choices }
import ./pattern { Pattern }
import ./race { Race }
import ./session

var marked: Pattern? = none

// The pattern that the person whose turn it is would draft. It starts as the first that's free.
pub live choice: Pattern? = if not session.is_busy and session.game.stage is :drafting(draft) {
  free = choices.filter(pattern => draft.owner_of(pattern) is none)
  free.first_where(pattern => pattern == @marked) else free[0]
} else {
  none
}

// A race to show, and the seat at the table of each of its patterns. They differ only in a draft,
// when some seats have no pattern yet.
pub data Scene { race: Race, seats: List<Int> }

pub live scene: Scene? = match session.game.stage {
  :drafting(before) => {
    var draft = copy before
    if @choice is some(pattern) and draft.turn() is some(seat) { _ = draft.pick(seat, pattern) }
    draft.field().map(field => Scene { race: Race(field), seats: draft.seats_filled() })
  }
  else => session.game.race().map(race => Scene { race, seats: race.seats() })
}

pub fn mark(pattern: Pattern) { @marked = pattern }

// Does whatever the main button offers.
pub fn proceed() {
  if session.is_busy { return }
  match session.game.stage {
    :drafting(draft) => if draft.turn() is some(seat) and @choice is some(pattern) {
      session.make(:pick(seat, pattern))
      @marked = none
    }
    :racing(_) => session.flip()
    :settled => session.make(:next_round)
  }
}
