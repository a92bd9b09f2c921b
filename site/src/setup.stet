// The dialog that starts a new match, with friends at this screen and any of the rivals.
import icons { Icon }
import widgets/dialog
import ./players { Player, Rival }
import ./race { most_players }
import ./seating { Problem, longest_name, seat }
import ./session

fn name_of(player: Player) -> Text? {
  if player is :person(name) { name } else { none }
}

// A row has an id so that its button goes with it. Stet then drops the second half of a double
// press, which would remove the row that took its place.
data Row { key id: Int, name: Text }

fn rows_for(names: [Text]) -> List<Row> {
  List.filled_by(names.size, id => Row { id, name: names[id] })
}

pub view Setup(on.close) {
  var rows = rows_for(session.game.players.filter_map(name_of))
  var is_invited = Rival.all.map(rival => session.game.players.has(:rival(rival)))

  live names = @rows.map(row => row.name)
  live rivals = Rival.all.filter(rival => @is_invited[Int(rival)])
  live problem = problem_with(@names, @rivals)

  fn start() {
    session.start(seat(@names, @rivals) catch _ { return })
    on.close()
  }

  <dialog.Dialog aria-label="New match" on.close={on.close()}>
    <form on.submit={start()}>
      <h2>"Who's playing?"</h2>
      <People rows={edit @rows}/>
      <fieldset>
        <legend>"Rivals played by the computer"</legend>
        for rival in Rival.all {
          <label>
            <input type="checkbox" aria-label={rival.title} checked={edit @is_invited[Int(rival)]}/>
            <span><b>{rival.title}</b> " " <small>{rival.habit}</small></span>
          </label>
        }
      </fieldset>
      <p class="notice" class.danger={@problem is not none} role="status">
        if @problem is some(problem) {
          {problem.text}
        } else {
          "This replaces the match that's on the table."
        }
      </p>
      <footer>
        <button type="button" on.click={on.close()}>"Cancel"</button>
        <button class="primary" disabled={@problem is not none}>"Start the match"</button>
      </footer>
    </form>
  </dialog.Dialog>
}

fn problem_with(names: [Text], rivals: [Rival]) -> Problem? {
  _ = seat(names, rivals) catch problem { return problem }
  none
}

view People(edit rows: List<Row>) {
  var next_id = @rows.size

  fn add() {
    @rows.push(Row { id: @next_id, name: "" })
    @next_id += 1
  }

  // The focus falls here from a row that's removed, but starts on the first name.
  <fieldset tabindex="-1">
    <legend>"People at this screen"</legend>
    for i, row in @rows {
      <div class="person">
        <input
          aria-label="Name {i + 1}"
          autofocus={row.id == 0}
          maxlength={longest_name}
          value={edit @rows[i].name}
        />
        if @rows.size > 1 {
          <button
            type="button"
            class="ghost icon"
            aria-label="Remove person {i + 1}"
            on.click={@rows.retain(other => other.id != row.id)}
          >
            <Icon name={icons.x}/>
          </button>
        }
      </div>
    }
    if @rows.size < most_players {
      <button type="button" class="small" on.click={add()}>"Add a friend"</button>
    }
  </fieldset>
}
