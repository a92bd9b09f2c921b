// The race so far: a chart of everyone's chances, and what each card did.
import ./chart { Chart }
import ./fortunes { timeline }
import ./race { Race }
import ./screen
import ./session
import ./words

pub view Story(race: Race) {
  live beats = timeline(race)

  <section class="story panel">
    <h2>"Fortunes so far"</h2>
    <Chart
      beats={@beats}
      width={if screen.is_narrow { 350.0 } else { 600.0 }}
      label="Everyone's chances after each flip and card"
    />
    <ol aria-label="Cards played, latest first">
      for i in reverse 1..@beats.size {
        beat = @beats[i]
        if beat.event is some(:card(play)) {
          (before, after) = (@beats[i - 1].chances[play.by], beat.chances[play.by])
          <li class="seat-{play.by}">
            <span>{words.deed(session.game.players, play, beat.field)}</span>
            <p>
              "{words.possessive(session.game.players[play.by])} chance "
              <b>"{before.percent()} → {after.percent()}"</b>
            </p>
          </li>
        }
      }
    </ol>
  </section>
}
