import icons { Icon }
import widgets/shortcuts
import widgets/tooltips
import ./baize { Baize }
import ./cards { TableCards }
import ./coin { Coin, FairCoin }
import ./diagram { Diagram }
import ./duels { Duels }
import ./finale { Finale }
import ./game { round_count }
import ./help { Help }
import ./intent
import ./keys
import ./lanes { Lanes }
import ./notices { Notices }
import ./playback
import ./replay { Replay, Replays }
import ./score { Score }
import ./session
import ./setup { Setup }
import ./sound
import ./story { Story }

with Coin = FairCoin {}

// No part of the page makes a toss of its own. Each is a side that the coin gave.
claim before session.make(move, _) {
  if move is :toss(side) { FairCoin.toss returned side }
}

// Nor does it go around `make` to add a move.
claim never uses Score.add except [session.make]

// A match is replaced only from the two places that warn of it.
claim never uses session.start except [Setup, Finale]

type Overlay = help | setup

var overlay: Overlay? = none
var listener = shortcuts.Listener()

fn press(event: KeyEvent) {
  shortcut = @listener.press(event, keys.commands) else return
  if event.repeat and shortcut is not :step(_) { return }
  match shortcut {
    :proceed => intent.proceed()
    :take_up(held) => if intent.can_take_up(held.seat, held.card) { intent.toggle(held) }
    :take_back(seat) => intent.take_back(seat)
    :put_down => intent.put_down()
    :step(step) => playback.go(step)
    :close_replay => playback.close()
    :help => @overlay = :help
  }
}

view Page() {
  <div class="app dark" on.keydown={press(event)}>
    <Masthead/>
    <Notices/>
    if playback.tape is some(tape) {
      <Replay tape={tape}/>
    } else if intent.is_reviewing {
      <Finale game={session.game} on.open_setup={@overlay = :setup}/>
    } else {
      <Board/>
    }
    match @overlay {
      some(:help) => <Help on.close={@overlay = none}/>
      some(:setup) => <Setup on.close={@overlay = none}/>
      none => {}
    }
    <Tooltips/>
  </div>
}

// A tooltip keeps the words that it opened with, so a change of chances closes it. One that's about
// to open is left to do so, since it will read the new ones.
view Tooltips() {
  // A new key replaces the widget with a fresh one, which has no tooltip open.
  var widget_key = 0

  task close_stale {
    restart on session.game, intent.scene

    if not Window.find("[role=tooltip]", "").is_empty() { @widget_key += 1 }
  }

  <tooltips.Tooltips key={@widget_key}/>
}

view Masthead() {
  <header>
    <h1>"The Old Penny Race"</h1>
    <p class="round">
      if playback.tape is some(tape) {
        "Round {tape.round} replay"
      } else {
        "Round {session.game.round()} of {round_count}"
      }
    </p>
    <div class="tools">
      <button class="ghost small" on.click={@overlay = :help}>"How to play"</button>
      <button class="ghost small" on.click={@overlay = :setup}>"New match"</button>
      <button
        class="ghost small icon"
        aria-label={if sound.is_muted { "Turn sound on" } else { "Turn sound off" }}
        on.click={sound.toggle()}
      >
        <Icon name={if sound.is_muted { icons.volume_x } else { icons.volume_2 }}/>
      </button>
    </div>
  </header>
}

// The match that's on the table. Replay gives many of the same views a moment of its past, so a
// view that's given a match or a race draws only that one, and never `session.game`.
view Board() {
  <main class="board">
    <div class="side">
      <Baize/>
      <Lanes game={session.game} scene={intent.scene} held={intent.held}>
        view hand(seat) { <TableCards game={session.game} seat={seat}/> }
      </Lanes>
      <Replays game={session.game}/>
    </div>
    <div class="side">
      <Diagram game={session.game} scene={intent.scene}/>
      if session.game.race() is some(race) {
        <Story players={session.game.players} race={race}/>
      } else if intent.choice is some(pattern) and session.game.stage is :drafting(draft) {
        <Duels pattern={pattern} seat={draft.turn() else 0}/>
      }
    </div>
  </main>
}
