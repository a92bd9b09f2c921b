import widgets/tooltips
import ./baize { Baize }
import ./coin { Coin, FairCoin }
import ./diagram { Diagram }
import ./finale { Finale }
import ./intent
import ./game { round_count }
import ./lanes { Lanes }
import ./session
import ./setup { Setup }
import ./story { Story }

with Coin = FairCoin {}

view Page() {
  var is_setting_up = false

  <div class="app dark">
    <header>
      <h1>"The Old Penny Race"</h1>
      <p class="round">"Round {session.game.round()} of {round_count}"</p>
      <button class="small" on.click={@is_setting_up = true}>"New match"</button>
    </header>
    if intent.is_reviewing { <Finale game={session.game}/> } else { <Board/> }
    if @is_setting_up { <Setup on.close={@is_setting_up = false}/> }
    <tooltips.Tooltips/>
  </div>
}

view Board() {
  <main class="board">
    <div class="side">
      <Baize/>
      <Lanes/>
    </div>
    <div class="side">
      <Diagram/>
      if session.game.race() is some(race) { <Story race={race}/> }
    </div>
  </main>
}
