// The table of a reckoning, in seat order.
import fields
import extra/data_table
import ./players { Player }
import ./reckoning { Figures }
import ./words { pence, signed_pence }

pub table Heading | title: Str      | meaning: Str {
  even_share      | "Even share"    | "Each pot, divided by the number of players."
  draft           | "Draft"         | "How far above or below that a stake started."
  own_cards       | "Own cards"     | "What a player's own cards did to their stake."
  others_cards    | "Others' cards" | "What everyone else's cards did to it."
  luck            | "Luck"          | "What the flips did to it."
  won             | "Won"           | "All five, added up."
}

fn figure(row: Figures, heading: Heading) -> Text {
  match heading {
    :even_share => pence(row.even_share)
    :draft => signed_pence(row.draft)
    :own_cards => signed_pence(row.own_cards)
    :others_cards => signed_pence(row.others_cards)
    :luck => signed_pence(row.luck)
    :won => pence(row.total())
  }
}

pub data Line { seat: Int, name: Text }
pub Line is fields.Fields

pub view Ledger(players: [Player], rows: [Figures], label: Str) {
  live lines = List.filled_by(players.size, seat => Line { seat, name: players[seat].title() })
  live columns = [data_table.column("name", "Player", sortable: false)] + Heading.all.map(it => {
    data_table.column(it.name, it.title, sortable: false, numeric: true, has_data: false)
  })

  live table = data_table.table(@lines, line => "{line.seat}", @columns, is_paged: false)

  <div class="ledger snug">
    <data_table.Table table={@table} label={label} cards={false}>
      view cell(line, field) {
        if Heading.from_name(field) is some(heading) {
          {figure(rows[line.seat], heading)}
        } else {
          <b class="seat-{line.seat}">{line.name}</b>
        }
      }
    </data_table.Table>
  </div>
}
