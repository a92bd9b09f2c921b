// The match that's on the table, and the pace at which it's played.
import storage
import ./coin { Coin }
import ./game { Game, Move }
import ./notices
import ./pattern { Side }
import ./players { Players }
import ./rivals
import ./score { Score }
import ./seating { has_namesakes }
import ./sound

const spin_time = 800ms
const thinking_time = 1100ms

// After a win the table pauses, so that a run of presses can't skip the result.
const applause_time = 900ms

live slot = storage.slot("match", Score {})
pub live score = @slot.value
pub live game = @score.game()
live refused_moves = @score.refused_moves()

// Later moves don't change which were refused, so the same damage isn't told again at each.
task report_damage {
  restart on @slot.is_unreadable, @refused_moves

  if @slot.is_unreadable {
    notices.show(:unreadable_save)
  } else if not @refused_moves.is_empty() {
    notices.show(:refused_moves)
  }
}

// While the penny is in the air, the side that it will land on.
pub var falling: Side? = none

live is_rivals_move = rivals.is_due(@game)

// Rivals act first, so the odds that a person sees when they flip are the odds that they get.
pub live is_busy = flip.running or @is_rivals_move

// `seen` is the match as it stood when the move was chosen, so take it before any wait.
pub fn make(move: Move, seen: Game) {
  is_added = @slot.change(it => it.add(move, seen))
  if move is :toss(_) { sound.land() } else { sound.snap() }

  // This tab holds still while its penny is in the air, so only another can have overtaken it.
  if move is :toss(_) and not is_added { notices.show(:lost_toss) }
}

// A person's move that takes no time.
pub fn play(move: Move) {
  notices.clear()
  make(move, @game)
}

// A card that was taken back in this tab, and the match that it left. `others` are the seats whose
// later cards went back with it.
pub data Retraction { seat: Int, others: List<Int>, left: Game }

var retracted: Retraction? = none
pub live retraction = if @retracted?.left == @game { @retracted } else { none }

// The next move ends it for good, even if that's taken back in another tab.
task forget_retraction {
  run while @retracted is not none and @retraction is none

  @retracted = none
}

// There's no need to wait for a rival, whose card would go back anyway.
pub fn can_take_back(seat: Int) -> Bool { @falling is none and @game.can_take_back(seat) }

pub fn take_back(seat: Int) -> Bool {
  if not can_take_back(seat) { return false }
  notices.clear()
  seen = copy @game
  if not @slot.change(it => it.take_back(seat, seen)) { return false }
  others = seen.seats().filter(other => other != seat and @game.hands[other] != seen.hands[other])
  @retracted = Retraction { seat, others, left: @game }
  sound.snap()
  true
}

// A penny that's still in the air belongs to the old match, so it never lands.
pub fn start(players: Players) {
  proved require not has_namesakes(players)

  flip.stop()
  @falling = none
  notices.clear()
  @slot.set(Score { players })
}

pub action flip() {
  skip if running

  notices.clear()
  @retracted = none
  (side, seen) = (Coin.toss(), copy @game)
  @falling = side
  sound.ring()
  await sleep(spin_time)
  @falling = none
  make(:toss(side), seen)
  if @game.stage is :settled {
    sound.fanfare()
    await sleep(applause_time)
  }
}

task let_rivals_move {
  restart on @game

  seen = copy @game
  if rivals.next_move(seen, Random.below(1_000_000)) is some(move) {
    await sleep(thinking_time)
    make(move, seen)
  }
}
