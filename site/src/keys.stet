// What the keyboard can do.
import widgets/shortcuts { Command }
import ./hand { Card }
import ./intent { Held }
import ./session

pub type Shortcut = proceed | take_up(Held) | put_down | help

pub live commands = [Command { id: Shortcut.proceed, label: "Draft, flip or go on", keys: "f" }]
  + card_commands()
  + [
    Command { id: Shortcut.put_down, label: "Put a card back", keys: "escape" },
    Command { id: Shortcut.help, label: "How to play", keys: "?" },
  ]

// With several people at the screen, a key couldn't say whose card was meant.
fn card_commands() -> List<Command<Shortcut>> {
  people = session.game.seats().filter(seat => session.game.players[seat] is :person(_))
  [seat] = people else return []
  Card.all.map(card => Command {
    id: Shortcut.take_up(Held { seat, card }),
    label: "Take up a {card.title} card",
    keys: if card == :change { "c" } else { "l" },
  })
}
