// What a person has in mind but hasn't done yet, and the race as it would be if they did.
import browser
import ./draft { choices }
import ./game { Game }
import ./hand { Card }
import ./pattern { Pattern }
import ./race { Play, Race }
import ./session

pub data Held { seat: Int, card: Card }

// The id of the button that takes it up.
pub fn Held.pile_id(self) -> HtmlName { "pile-{@seat}-{@card.name}" }

var marked: Pattern? = none
var taken_up: Held? = none
var pointed: Play? = none
var wants_review = false

// Any move, even one in another tab, makes a half-made plan stale.
task forget_plans {
  restart on session.game

  @marked = none
  @wants_review = false
  put_down()
}

// The last race stays on the table until somebody asks to see how the match went.
pub live is_reviewing = @wants_review and session.game.is_over()

// The card that a person has taken up, and is finding a place for.
pub live held = if @taken_up is some(it) and can_take_up(it.seat, it.card) {
  @taken_up
} else {
  none
}

// The play that they're considering, which the odds on show take for granted.
pub live trial = if @held is none { none } else { @pointed }

// The pattern that the person whose turn it is would draft. It starts as the first that's free.
pub live choice: Pattern? = if not session.is_busy and session.game.stage is :drafting(draft) {
  free = choices.filter(pattern => draft.owner_of(pattern) is none)
  free.first_where(pattern => pattern == @marked) else free[0]
} else {
  none
}

// A race to show, and the seat at the table of each of its patterns. They differ only in a draft,
// when some seats have no pattern yet. In a trial, the race has a card that isn't played yet.
pub data Scene { race: Race, seats: List<Int>, is_trial: Bool = false }

// Whether its chances leave out somebody who has yet to draft.
pub fn Scene.is_provisional(self, game: Game) -> Bool { @seats.size < game.players.size }

// A pattern that ran alone would be certain to win, but it never does run alone.
pub fn Scene.has_odds(self) -> Bool { @seats.size > 1 }

pub live scene: Scene? = match session.game.stage {
  :drafting(before) => {
    var draft = copy before
    if @choice is some(pattern) and draft.turn() is some(seat) { _ = draft.pick(seat, pattern) }
    draft.field().map(field => Scene { race: Race(field), seats: draft.seats_filled() })
  }
  else => session.game.race().map(before => {
    var race = copy before
    if @trial is some(play) { _ = race.play(play) }
    Scene { race, seats: race.seats(), is_trial: @trial is not none }
  })
}

pub fn mark(pattern: Pattern) { @marked = pattern }

pub fn can_take_up(seat: Int, card: Card) -> Bool {
  not session.is_busy and session.game.can_play(seat, card)
}

pub fn toggle(card: Held) {
  @taken_up = if @taken_up == card { none } else { card }
  @pointed = none
}

pub fn put_down() {
  @taken_up = none
  @pointed = none
}

pub fn point_at(play: Play?) { @pointed = play }

// The focus falls to the lane that the card was played on, and the page holds still. But a longer
// headline and Take back move the lanes down, which can push that one out of the window.
pub action play(chosen: Play) {
  overlap if running

  session.play(:card(chosen))
  await next_draw()
  lane = document.query_selector(".lane:focus") else return
  box = lane.get_bounding_client_rect()
  if box.top >= window.inner_height or box.bottom <= 0.0 { lane.scroll_into_view(block: :nearest) }
}

// The focus goes to the card, and not to the main button, where a second press would flip.
pub fn take_back(seat: Int) {
  before = copy session.game.hands[seat]
  if not session.take_back(seat) { return }
  for card in Card.all {
    if session.game.hands[seat].count(card) > before.count(card) {
      Window.focus(Held { seat, card }.pile_id())
    }
  }
}

// Does whatever the main button offers.
pub fn proceed() {
  if session.is_busy { return }
  match session.game.stage {
    :drafting(draft) => if draft.turn() is some(seat) and @choice is some(pattern) {
      session.play(:pick(seat, pattern))
    }
    :racing(_) => session.flip()
    :settled if session.game.is_over() => @wants_review = true
    :settled => session.play(:next_round)
  }
}
