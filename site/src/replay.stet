// A finished race, a moment at a time, and the buttons that open one.
import icons { Icon }
import ./baize { Flips }
import ./cards { Cards }
import ./diagram { Diagram }
import ./game { Game }
import ./hindsight { Hindsight }
import ./intent { Scene }
import ./lanes { Lanes }
import ./ledger { Ledger }
import ./playback { Step, Tape }
import ./reckoning { reckon }
import ./story { Story }
import ./words

pub view Replays(game: Game) {
  if not game.finished.is_empty() {
    <div class="replays" role="group" aria-label="Replays">
      <span>"Replay round"</span>
      for round in 1..=game.finished.size {
        <button
          id="replay-{round}"
          aria-label="Replay round {round}"
          on.click={playback.open(round, 0, "replay-{round}")}
        >
          "{round}"
        </button>
      }
    </div>
  }
}

pub view Replay(tape: Tape) {
  live whole = tape.race
  live rows = reckon(@whole)
  live then = tape.moment()
  live race = @then.race() else panic("every moment is in a race")
  live scene = Scene { race: @race, seats: @race.seats() }

  <main class="board replay">
    <div class="side">
      <section class="moment" aria-label="Replay of round {tape.round}" tabindex="-1" autofocus>
        <div class="call" role="status">
          <h2>{words.headline(@then)}</h2>
          <p>{words.place(@race, @whole)}</p>
        </div>
        <p class="pot">"Pot " <b>{words.pence(@race.pot())}</b></p>
      </section>
      <Controls tape={tape}/>
      <div><Flips race={@race}/></div>
      <Lanes game={@then} scene={@scene}>
        view hand(seat) { <Cards game={@then} seat={seat}/> }
      </Lanes>
      <Hindsight game={@then} race={@race}/>
    </div>
    <div class="side">
      <Diagram key={tape.at} game={@then} scene={@scene}/>
      <Story players={tape.score.players} race={@whole} marked={tape.at}/>
      <section class="reckoning panel">
        <h2>"The reckoning for the whole race"</h2>
        <Ledger players={tape.score.players} rows={@rows} label="The race's reckoning"/>
      </section>
    </div>
  </main>
}

// A step is never really disabled, so that it keeps the focus at either end.
view Controls(tape: Tape) {
  <div class="controls" role="group" aria-label="Replay controls">
    for step in Step.all {
      <button
        aria-label={step.label}
        aria-disabled={tape.at == if step is :first | :back { 0 } else { tape.race.events.size }}
        on.click={playback.go(step)}
      >
        <Icon
          name={match step {
            :first => icons.chevron_first
            :back => icons.chevron_left
            :forward => icons.chevron_right
            :last => icons.chevron_last
          }}
        />
      </button>
    }
    <button class="primary" on.click={playback.close()}>"Close replay"</button>
  </div>
}
