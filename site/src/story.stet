// The race so far: a chart of everyone's chances, and what each card did.
import ./chart { Chart }
import ./fortunes { timeline }
import ./players { Player }
import ./race { Race }
import ./screen
import ./words

// A replay marks its moment on the chart, and lists only the cards that had been played by then.
pub view Story(players: [Player], race: Race, marked: Int? = none) {
  live beats = timeline(race)

  <section class="story panel">
    <h2>
      if marked is none { "Fortunes so far" } else { "Fortunes through the race" }
    </h2>
    <Chart
      beats={@beats}
      width={if screen.is_narrow { 350.0 } else { 600.0 }}
      label="Everyone's chances after each flip and card"
      marked={marked}
    />
    <ol aria-label="Cards played, latest first">
      for i in reverse 1..=(marked else race.events.size) {
        beat = @beats[i]
        if beat.event is some(:card(play)) {
          (before, after) = (@beats[i - 1].chances[play.by], beat.chances[play.by])
          <li class="seat-{play.by}">
            <span>{words.deed(players, play, beat.field)}</span>
            <p>
              "{words.possessive(players[play.by])} chance "
              <b>"{before.percent()} → {after.percent()}"</b>
            </p>
          </li>
        }
      }
    </ol>
  </section>
}
