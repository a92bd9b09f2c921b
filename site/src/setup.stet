// The dialog that starts a new match, with friends at this screen and any of the rivals.
import icons { Icon }
import widgets/dialog
import ./players { Player, Rival }
import ./race { most_players }
import ./seating { Problem, longest_name, seat }
import ./session

fn name_of(player: Player) -> Text? {
  if player is :person(name) { name } else { none }
}

pub view Setup(on.close) {
  var names = session.game.players.filter_map(name_of)
  var is_invited = Rival.all.map(rival => session.game.players.has(:rival(rival)))

  live rivals = Rival.all.filter(rival => @is_invited[Int(rival)])
  live problem = problem_with(@names, @rivals)

  fn start() {
    session.start(seat(@names, @rivals) catch _ { return })
    on.close()
  }

  <dialog.Dialog aria-label="New match" on.close={on.close()}>
    <form on.submit={start()}>
      <h2>"Who's playing?"</h2>
      <People names={edit @names}/>
      <fieldset>
        <legend>"Rivals played by the computer"</legend>
        for rival in Rival.all {
          <label>
            <input type="checkbox" aria-label={rival.title} checked={edit @is_invited[Int(rival)]}/>
            <span><b>{rival.title}</b> " " <small>{rival.habit}</small></span>
          </label>
        }
      </fieldset>
      <p class="notice" class.danger={@problem is not none} role="status">
        if @problem is some(problem) {
          {problem.text}
        } else {
          "This replaces the match that's on the table."
        }
      </p>
      <footer>
        <button type="button" on.click={on.close()}>"Cancel"</button>
        <button class="primary" disabled={@problem is not none}>"Start the match"</button>
      </footer>
    </form>
  </dialog.Dialog>
}

fn problem_with(names: [Text], rivals: [Rival]) -> Problem? {
  _ = seat(names, rivals) catch problem { return problem }
  none
}

view People(edit names: List<Text>) {
  <fieldset>
    <legend>"People at this screen"</legend>
    for i in 0..@names.size {
      <div class="person">
        <input aria-label="Name {i + 1}" maxlength={longest_name} value={edit @names[i]}/>
        if @names.size > 1 {
          <button
            type="button"
            class="ghost icon"
            aria-label="Remove person {i + 1}"
            on.click={_ = @names.remove(i)}
          >
            <Icon name={icons.x}/>
          </button>
        }
      </div>
    }
    if @names.size < most_players {
      <button type="button" class="small" on.click={@names.push("")}>"Add a friend"</button>
    }
  </fieldset>
}
