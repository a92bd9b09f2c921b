// What the keyboard can do.
import widgets/shortcuts { Command }
import ./hand { Card }
import ./intent { Held }
import ./playback { Step }
import ./session

pub type Shortcut =
  | proceed
  | take_up(Held)
  | take_back(seat: Int)
  | put_down
  | step(Step)
  | close_replay
  | help

// A replay has none of the table's keys, so nothing that's pressed in one makes a move.
pub live commands = (if playback.tape is none { table_commands() } else { replay_commands() })
  + [Command { id: Shortcut.help, label: "How to play", keys: "?" }]

fn table_commands() -> List<Command<Shortcut>> {
  [Command { id: Shortcut.proceed, label: "Draft, flip or go on", keys: "f" }]
    + card_commands()
    + [Command { id: Shortcut.put_down, label: "Put a card back", keys: "escape" }]
}

fn replay_commands() -> List<Command<Shortcut>> {
  Step.all.map(step => Command { id: Shortcut.step(step), label: step.label, keys: step.keys })
    + [Command { id: Shortcut.close_replay, label: "Close replay", keys: "escape" }]
}

// With several people at the screen, a key couldn't say whose card was meant.
fn card_commands() -> List<Command<Shortcut>> {
  people = session.game.seats().filter(seat => session.game.players[seat] is :person(_))
  [seat] = people else return []
  taking_up = Card.all.map(card => Command {
    id: Shortcut.take_up(Held { seat, card }),
    label: "Take up a {card.title} card",
    keys: if card == :change { "c" } else { "l" },
  })

  taking_up
    + [Command { id: Shortcut.take_back(seat), label: "Take back a card you played", keys: "u" }]
}
