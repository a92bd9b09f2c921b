// A player's cards, and the symbols that a card can be played on.
import icons { Icon }
import ./game { Game }
import ./hand { Card }
import ./intent { Held }
import ./odds
import ./options { chance_after }
import ./pattern { Side }
import ./penny { Symbol }
import ./players { Player }
import ./progress { progress }
import ./race { Play, Race }
import ./rivals { price_in }
import ./session
import ./words
import ./worth { worth }

// Cards that can only be looked at, which are a rival's, or anyone's in a replay.
pub view Cards(game: Game, seat: Int) {
  <div class="hand">
    for card in Card.all {
      count = game.hands[seat].count(card)
      label = pile_label(game.players[seat], card, count)
      <div class="pile theirs" class.spent={count == 0} role="img" aria-label={label}>
        <CardFace card={card} count={count}/>
      </div>
    }
    if game.players[seat] is :rival(rival) {
      <span class="price">"Price: {words.pence(price_in(game.round(), rival))} a card"</span>
    }
  </div>
}

// A seat's cards in the match that's on the table, where a person's can be played and taken back.
pub view TableCards(game: Game, seat: Int) {
  if game.players[seat] is :rival(_) {
    <Cards game={game} seat={seat}/>
  } else {
    <div class="hand">
      for card in Card.all { <Pile game={game} held={Held { seat, card }}/> }
      if session.can_take_back(seat) {
        <button
          class="take-back"
          aria-description="{words.possessive(game.players[seat])} card"
          on.click={intent.take_back(seat)}
        >
          "Take back"
        </button>
      }
    </div>
  }
}

// The button that takes up this card.
view Pile(game: Game, held: Held) {
  live count = game.hands[held.seat].count(held.card)

  <button
    id={held.pile_id()}
    class="plain pile"
    class.spent={@count == 0}
    aria-label={pile_label(game.players[held.seat], held.card, @count)}
    aria-pressed={intent.held == held}
    data-tip={held.card.effect}
    disabled={not intent.can_take_up(held.seat, held.card)}
    on.click={intent.toggle(held)}
  >
    <CardFace card={held.card} count={@count}/>
  </button>
}

fn pile_label(player: Player, card: Card, count: Int) -> Text {
  "{card.title}, {count} left for {player.title()}"
}

view CardFace(card: Card, count: Int) {
  <span class="count">"×{count}"</span>
  <Icon name={if card == :change { icons.refresh_cw } else { icons.circle_plus }}/>
  <span class="title">{card.title}</span>
}

// The pattern in seat `target`, with a button wherever the held card could go.
pub view Targets(players: [Player], race: Race, held: Held, target: Int) {
  live pattern = race.field[target]
  live lit = progress([@pattern], race.flips).size

  for at, side in @pattern key at {
    if held.card == :change {
      <Target players={players} race={race} play={Play { by: held.seat, target, how: :change(at) }}>
        <Symbol side={side} is_lit={at < @lit}/>
      </Target>
    } else {
      <Symbol side={side} is_lit={at < @lit}/>
    }
  }

  if held.card == :lengthen {
    for side in Side.all {
      <Target
        players={players}
        race={race}
        play={Play { by: held.seat, target, how: :lengthen(side) }}
      >
        <Symbol side={side}/>
      </Target>
    }
  }
}

view Target(players: [Player], race: Race, play: Play, children: view()) {
  live now = odds.chances(race)[play.by]

  if chance_after(race, play) is some(chance) and race.field_after(play) is some(field) {
    gained = worth(@now, chance, race.pot()).map(words.worth_in_pence)
    <button
      class="plain target"
      class.extra={play.how is :lengthen(_)}
      class.better={gained is not none}
      aria-label="{words.offer(players, play, field)}, for {chance.percent()}"
      aria-description={gained.map(pence => "Worth {pence}")}
      on.click={intent.play(play)}
      on.pointerenter={intent.point_at(play)}
      on.pointerleave={intent.point_at(none)}
      on.focus={intent.point_at(play)}
      on.blur={intent.point_at(none)}
    >
      children()
      <span class="effect seat-{play.by}">
        <span class="gain">{chance.percent()}</span>
        if gained is some(pence) { <span class="worth">{pence}</span> }
      </span>
    </button>
  }
}
