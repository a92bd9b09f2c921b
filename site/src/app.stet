import widgets/tooltips
import ./baize { Baize }
import ./coin { Coin, FairCoin }
import ./diagram { Diagram }
import ./finale { Finale }
import ./intent
import ./game { round_count }
import ./lanes { Lanes }
import ./session
import ./story { Story }

with Coin = FairCoin {}

view Page() {
  <div class="app dark">
    <header>
      <h1>"The Old Penny Race"</h1>
      <p class="round">"Round {session.game.round()} of {round_count}"</p>
    </header>
    if intent.is_reviewing { <Finale game={session.game}/> } else { <Board/> }
    <tooltips.Tooltips/>
  </div>
}

view Board() {
  <main class="board">
    <div class="side">
      <Baize/>
      <Lanes/>
    </div>
    <div class="side">
      <Diagram/>
      if session.game.race() is some(race) { <Story race={race}/> }
    </div>
  </main>
}
