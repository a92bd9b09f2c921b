// The middle of the table: the penny, the pot, the main button, and the draft or the flips so far.
import ./draft { Draft, choices }
import ./intent
import ./options { chance_of_pick }
import ./pattern { Pattern, Side, spell }
import ./penny { Penny, Symbol, Symbols }
import ./race { Race }
import ./session
import ./words

pub view Baize() {
  live race = session.game.race()

  <section class="baize" aria-label="The table">
    // Clicking the penny is a second way to do what the main button does.
    <div
      class="toss"
      role="presentation"
      on.click={if session.game.stage is :racing(_) { intent.proceed() }}
    >
      <Penny shown={@race?.flips.last() else Side.heads} falling={session.falling}/>
    </div>
    <div class="call" role="status">
      if session.retraction is some(it) {
        <h2>"{session.game.players[it.seat].title()} took back a card."</h2>
      } else {
        <h2>{words.headline(session.game)}</h2>
      }
      if intent.held is some(held) {
        <p>{words.card_advice(session.game.players[held.seat], held.card)}</p>
      } else if session.retraction is some(it) and not it.others.is_empty() {
        <p>{words.cards_returned(session.game.players, it.others)}</p>
      } else {
        <p>{words.advice(session.game, session.is_busy)}</p>
      }
    </div>
    <div class="action">
      <MainButton/>
      if @race is some(race) {
        <p class="pot">"Pot " <b key={race.pot()}>{words.pence(race.pot())}</b></p>
      }
    </div>
    if session.game.stage is :drafting(draft) {
      <Choices draft={draft}/>
    } else if @race is some(race) {
      <Flips race={race}/>
    }
  </section>
}

// One button serves every stage, and is never really disabled, so that it keeps the focus.
view MainButton() {
  // The second half of a double click would draft a pattern that nobody had looked at.
  fn press(event: PointerEvent) {
    if event.click_count < 2 or session.game.stage is :racing(_) { intent.proceed() }
  }

  <button id="main" class="primary" aria-disabled={session.is_busy} on.click={press(event)}>
    match session.game.stage {
      :drafting(_) => if intent.choice is some(pattern) {
        "Draft {spell(pattern)}"
      } else {
        "Draft"
      }
      :racing(_) => "Flip the penny"
      :settled => if session.game.is_over() { "See how it went" } else { "Next round" }
    }
  </button>
}

view Choices(draft: Draft) {
  <div class="choices" role="group" aria-label="Patterns to draft">
    for i, pattern in choices key i { <Choice draft={draft} pattern={pattern}/> }
  </div>
}

view Choice(draft: Draft, pattern: Pattern) {
  live owner = draft.owner_of(pattern)
  live note = if @owner is some(seat) {
    session.game.players[seat].title()
  } else if draft.picks.is_empty() {
    "free"
  } else {
    chance_of_pick(draft, pattern).map(chance => chance.percent()) else ""
  }

  <button
    class="plain choice seat-{@owner else draft.turn() else 0}"
    class.taken={@owner is not none}
    aria-label="{spell(pattern)}, {@note}"
    aria-pressed={intent.choice == pattern}
    disabled={@owner is not none or session.is_busy}
    on.click={intent.mark(pattern)}
  >
    <Symbols sides={pattern}/>
    <span class="note">{@note}</span>
  </button>
}

pub view Flips(race: Race) {
  // The longest winning pattern covers any others, since they all end with the same flips.
  live winner = race.winners().max_by(seat => race.field[seat].size)
  live first_lit = race.flips.size - (@winner.map(seat => race.field[seat].size) else 0)

  // The strip scrolls from its end, so this brings the latest flip back into sight.
  task show_latest {
    restart on race.flips.size

    Window.scroll("strip", 0, 0)
  }

  <div class="flips seat-{@winner else 0}">
    if race.flips.is_empty() {
      <p>"The flips will line up here."</p>
    } else {
      <div id="strip" role="group" aria-label="Flips so far" tabindex="0">
        <ol>
          for at, side in race.flips key at {
            <li><Symbol side={side} is_lit={at >= @first_lit}/></li>
          }
        </ol>
      </div>
    }
  </div>
}
