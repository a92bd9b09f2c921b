// A lane for each player, with their purse, their pattern and their chance.
import ./cards { Targets }
import ./chance { Chance, percent }
import ./game { Game }
import ./intent { Held, Scene }
import ./odds { chances }
import ./pattern { Pattern, drafted_size, spell }
import ./penny { Symbol }
import ./progress { progress }
import ./words { pence }

// `lit` is how many of the pattern's first symbols are matched by the latest flips.
data Runner { pattern: Pattern, lit: Int, chance: Chance, has_won: Bool }

// Each runner, by its seat at the table. A seat that has yet to draft has none.
fn runners(scene: Scene) -> Map<Int, Runner> {
  race = scene.race
  odds = chances(race)
  Map.of(race.seats(), at => {
    (pattern, has_won) = (race.field[at], race.has_won(at))
    lit = if has_won { pattern.size } else { progress([pattern], race.flips).size }
    (scene.seats[at], Runner { pattern, lit, chance: odds[at], has_won })
  })
}

// `hand` draws a seat's cards. While one is `held`, the patterns offer the places for it.
pub view Lanes(game: Game, scene: Scene?, held: Held? = none, hand: view(Int)) {
  live entered = scene.map(runners) else Map()

  <ul class="lanes" aria-label="Players">
    for seat in 0..game.players.size {
      <Lane game={game} scene={scene} held={held} seat={seat} runner={@entered.get(seat)}>
        hand(seat)
      </Lane>
    }
  </ul>
}

view Lane(game: Game, scene: Scene?, held: Held?, seat: Int, runner: Runner?, children: view()) {
  live result: Text? = if game.race() is some(race) and race.is_over {
    if race.has_won(seat) { "won {pence(race.payouts()[seat])}" } else { "lost" }
  } else {
    none
  }

  live is_struck = game.race()?.events.last() is some(:card(play)) and play.target == seat

  // Playing a card removes the button that was pressed, and the focus then falls to its lane. A
  // second press does nothing there, where Space would otherwise scroll the page.
  <li
    class="lane seat-{seat}"
    class.won={runner?.has_won == true}
    class.struck={@is_struck}
    tabindex="-1"
    on.keydown.space={if event.target_is_self { event.prevent_default() }}
  >
    <div class="who">
      <b class="name">{game.players[seat].title()}</b>
      <span class="purse">{pence(game.purses[seat])}</span>
    </div>
    if held is some(card) and game.race() is some(race) {
      <div class="pattern">
        <Targets players={game.players} race={race} held={card} target={seat}/>
      </div>
    } else if runner is some(entry) {
      <div class="pattern" role="img" aria-label={spell(entry.pattern)}>
        for at, side in entry.pattern key at { <Symbol side={side} is_lit={at < entry.lit}/> }
      </div>
    } else {
      <div class="pattern" role="img" aria-label="No pattern yet">
        for _ in 0..drafted_size { <span class="blank"></span> }
      </div>
    }
    children()
    if runner?.chance is some(chance) and scene is some(shown) and shown.has_odds() {
      <div class="odds">
        <b class="percent">{percent(chance.millionths())}</b>
        <span class="fraction">
          if shown.is_provisional(game) { "so far" } else { {@result else chance.in_words()} }
        </span>
        if chance.is_decided() and game.has_cards_to_come() {
          <span class="caveat">"barring cards"</span>
        }
      </div>
      <div class="bar" style.width="{F64(chance.millionths()) / 10_000.0}%"></div>
    }
  </li>
}
