// What everyone took in each round, with the richest first.
import fields
import extra/data_table
import ./game { Game }
import ./words { pence }

pub data Standing { seat: Int, name: Text, total: Int }
pub Standing is fields.Fields

pub view Standings(game: Game) {
  live rows = game.seats()
    .map(seat => Standing { seat, name: game.players[seat].title(), total: game.purses[seat] })
    .sorted_by(row => -row.total)

  // A round's column is named by its position among the races.
  live columns = [data_table.column("name", "Round", sortable: false)]
    + List.filled_by(game.finished.size, i => {
      data_table.column("{i}", "{i + 1}", sortable: false, numeric: true, has_data: false)
    })
    + [data_table.column("total", "Purse", sortable: false, numeric: true)]

  live table = data_table.table(@rows, row => "{row.seat}", @columns, is_paged: false)

  <div class="standings panel snug">
    <data_table.Table table={@table} label="Winnings by round" cards={false}>
      view cell(row, field) {
        if field.to_int() is some(round) {
          taken = game.finished[round].payouts()[row.seat]
          if taken > 0 { {pence(taken)} } else { "–" }
        } else {
          <b class="seat-{row.seat}">
            if field == "name" { {row.name} } else { {pence(row.total)} }
          </b>
        }
      }
    </data_table.Table>
  </div>
}
