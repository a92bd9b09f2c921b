import widgets/tooltips
import ./baize { Baize }
import ./coin { Coin, FairCoin }
import ./diagram { Diagram }
import ./game { round_count }
import ./lanes { Lanes }
import ./session

with Coin = FairCoin {}

view Page() {
  <div class="app dark">
    <header>
      <h1>"The Old Penny Race"</h1>
      <p class="round">"Round {session.game.round()} of {round_count}"</p>
    </header>
    <main class="board">
      <div class="side">
        <Baize/>
        <Lanes/>
      </div>
      <div class="side">
        <Diagram/>
      </div>
    </main>
    <tooltips.Tooltips/>
  </div>
}
