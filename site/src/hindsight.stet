// The best card that each person could have played at a moment of a replay.
import ./game { Game }
import ./race { Race }
import ./rivals { next_card }
import ./words
import ./worth { best_card }

pub view Hindsight(game: Game, race: Race) {
  <section class="hindsight panel">
    <h2>"The best card here"</h2>
    <dl>
      for seat, player in game.players key seat {
        if player is :rival(_) { continue }
        <dt class="seat-{seat}">{player.title()}</dt>
        if best_card(game, seat) is some(best) and race.field_after(best.play) is some(field) {
          <dd>
            "{words.suggestion(game.players, best.play, field)}, worth {words.worth_in_pence(best.pence)}"
          </dd>
        } else {
          <dd class="muted">"None"</dd>
        }
      }
    </dl>
    if next_card(game) is some(play) {
      <p>"{game.players[play.by].title()} had a card to play first."</p>
    }
  </section>
}
