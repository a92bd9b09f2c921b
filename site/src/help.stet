// The rules, and why the odds are so lopsided.
import widgets/dialog
import widgets/shortcuts
import ./keys
import ./penny { Symbols }

pub view Help(on.close) {
  <dialog.Dialog class="help" aria-label="How to play" on.close={on.close()}>
    <h2 tabindex="-1" autofocus>"How to play"</h2>
    <ol>
      <li>
        <b>"Draft"</b> " a pattern of three flips that nobody else has. The richest picks first."
      </li>
      <li>
        <b>"Flip"</b>
        " until the latest flips are exactly somebody's pattern. Each flip adds 12d, which is twelve "
        "old pence, to the pot. Patterns that finish together share it."
      </li>
      <li>
        <b>"Play a card,"</b>
        " if you like, between one flip and the next. Change turns over one symbol of anyone's "
        "pattern, and Lengthen adds one to a rival's, up to five. A card never wins by itself: that "
        "takes a new flip. Until then you can take it back, and any card played after it goes back too."
      </li>
      <li>
        <b>"Save some."</b>
        " You get one card of each kind a round, and keep what you don't use. The fullest purse "
        "after five rounds wins."
      </li>
      <li>
        <b>"Replay"</b>
        " any finished race, to see the best card at each moment, and how much the draft, the cards "
        "and the penny each did."
      </li>
    </ol>
    <h3>"Why isn't it even?"</h3>
    <p>
      "Race " <Symbols sides={[:heads, :heads, :heads]}/> " against "
      <Symbols sides={[:tails, :heads, :heads]}/>
      ". Once a single tail has fallen, three heads can't come without a tail and two heads coming "
      "first. So three heads wins only straight from the start, which is 1 time in 8."
    </p>
    <p>
      "The chances on show are exact, supposing that no more cards are played, and a shared pot "
      "counts as that share of a win. In a draft, they leave out anyone who has yet to pick. Your "
      "rivals see the same ones. A card's worth is the chance that it adds, times the pot, and a "
      "rival plays one that's worth the price in their lane."
    </p>
    <div class="wide-only"><shortcuts.Sheet commands={keys.commands}/></div>
    <footer><button class="primary" on.click={on.close()}>"Back to the table"</button></footer>
  </dialog.Dialog>
}
