// The end of a match: who won, and the biggest reversals of fortune on the way.
import ./chart { Chart }
import ./game { Game }
import ./ledger { Heading, Ledger }
import ./pattern { Side }
import ./penny { Penny }
import ./playback
import ./reckoning { reckon_match }
import ./replay { Replays }
import ./reversals { Reversal, biggest_reversals }
import ./seating { has_namesakes }
import ./session
import ./standings { Standings }
import ./tale
import ./words

pub view Finale(game: Game, on.open_setup) {
  live reversals = biggest_reversals(game.finished)

  // An old save may have names that a new match can't, so New match opens to ask for others.
  fn play_again() {
    players = copy game.players
    if has_namesakes(players) { return on.open_setup() }
    session.start(players)
    Window.focus("main")
  }

  <main class="finale">
    <section class="verdict">
      <div class="trophy"><Penny shown={Side.heads} falling={none}/></div>
      <div>
        <h2 tabindex="-1" autofocus>{tale.verdict(game)}</h2>
        <p class="tally">{tale.tally(game)}</p>
      </div>
    </section>
    <div class="side">
      <Standings game={game}/>
      <Replays game={game}/>
    </div>
    <section class="reversals">
      <h2>"The biggest reversals of fortune"</h2>
      if @reversals.is_empty() {
        <p>"No fortune turned: every race was level from the draft to a dead heat."</p>
      } else {
        <ol>
          for reversal in @reversals key reversal.round {
            <Account game={game} reversal={reversal}/>
          }
        </ol>
      }
    </section>
    <Reckoning game={game}/>
    <div class="again">
      <button class="primary" aria-describedby="replaces" on.click={play_again()}>
        "Play again"
      </button>
      <p id="replaces">"This replaces the match and its replays."</p>
    </div>
  </main>
}

view Reckoning(game: Game) {
  live rows = reckon_match(game)

  <section class="reckoning">
    <h2>"The reckoning"</h2>
    <div class="panel">
      <div>
        <p class="luckiest">{tale.luck(game.players, @rows)}</p>
        <Ledger players={game.players} rows={@rows} label="The match's reckoning"/>
      </div>
      <div class="legend">
        <p>"A player's stake is their chance at any moment, times that race's final pot."</p>
        <dl>
          for heading in Heading.all {
            <dt>{heading.title}</dt>
            <dd>{heading.meaning}</dd>
          }
        </dl>
      </div>
    </div>
  </section>
}

view Account(game: Game, reversal: Reversal) {
  live swing = reversal.swing
  live name = game.players[@swing.seat].title()

  <li class="panel seat-{@swing.seat}">
    <p class="when">"Round {reversal.round}, for a pot of {words.pence(reversal.race.pot())}"</p>
    <h3><span>{@name}</span> " " <span>"{@swing.from.percent()} → {@swing.to.percent()}"</span></h3>
    <Chart
      beats={reversal.beats}
      width={360.0}
      label="The chances through round {reversal.round}"
      featured={(@swing.seat, @swing.at)}
    />
    <p class="tale">{tale.account(game.players, reversal)}</p>
    if tale.turning_point(game.players, reversal) is some(turn) {
      <p class="turn">{turn}</p>
    }
    if reversal.turning_point() is some(at) {
      <button
        id="turn-{reversal.round}"
        on.click={playback.open(reversal.round, at, "turn-{reversal.round}")}
      >
        "Replay round {reversal.round} from here"
      </button>
    }
  </li>
}
