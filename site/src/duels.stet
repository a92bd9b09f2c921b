// How one pattern fares against each of the others, which shows that none of them is the best.
import ./chance { certain, percent }
import ./draft { choices }
import ./odds { Odds }
import ./pattern { Pattern, spell }
import ./penny { Symbols }

pub view Duels(pattern: Pattern, seat: Int) {
  <section class="duels panel seat-{seat}">
    <header>
      <h2>"{spell(pattern)}, one against one"</h2>
      <p>"Every pattern has another that beats it."</p>
    </header>
    <ul>
      for i, other in choices key i {
        if other == pattern { continue }
        chance = Odds([pattern, other]).before_toss(0, []).millionths()
        <li class.losing={chance < certain / 2}>
          <b>{percent(chance)}</b>
          <span class="gauge"><span style.height="{chance * 100 / certain}%"></span></span>
          <span role="img" aria-label="against {spell(other)}"><Symbols sides={other}/></span>
        </li>
      }
    </ul>
  </section>
}
