# The Old Penny Race

A drafting game about runs of heads and tails, after Penney's game. Everyone drafts a pattern of three flips, and one old penny is flipped until somebody's turns up. The patterns look equally likely, and aren't. A branching diagram shows everyone's exact chances, cards let you bend them, and the match ends with its biggest reversals of fortune.

It's a web page of HTML and SVG, written in Stet. Stet's pages are experimental, and this one has been tried only in Chromium. It's made for screens 360 pixels wide or more, and its letter keys need a Latin layout.

    stet run --watch    # serves it at http://127.0.0.1:8080, with Node 22.15 or later
    stet test           # runs the tests, some of them in Chromium
    stet prove          # proves the claims
    stet release        # writes the site to site/dist

## Playing

The page opens on a match against two rivals. Pick a pattern, draft it, and flip. To play a card, click it and then a symbol: under each is the chance that you'd have, with what any gain is worth, and pointing at one redraws the diagram. **Take back** undoes your card, until the next flip. Click a branch of the diagram to look further ahead. **Replay round** steps through a finished race, with the best card at each moment and a reckoning of draft, cards and luck. **New match** seats two to four players, who may be friends at one screen or the computer's three rivals. The match is kept in the browser, so it outlasts a reload.

## The rules

From the brief:

- A pattern wins only when it exactly matches the latest flips after a new toss. A card never wins by itself.
- Patterns that finish together share the pot.
- The odds account for overlaps, and for the flips already made.
- Rivals choose their cards from those same odds.

Where the brief is silent, the page decides:

- A match has five rounds, and the fullest purse wins. Equal purses tie.
- A name of nothing but spaces and zero-width characters is refused.
- **No two players in a new match have names that differ only by invisible characters or extra spaces.** When names are compared, invisible characters are ignored, a run of spaces of any kind counts as one, and case and spaces at the ends don't count. Accents do, so Zoe can play Zoë. Letters that merely look alike, such as a Latin and a Cyrillic A, aren't caught.
- A saved match with such names still opens, and can be played on. Its Play again opens New match, so that one can be changed.
- No two players draft the same pattern, though cards can make two alike. The richest drafts first, and among equals the first seat drafts last.
- The pot starts empty, and each flip adds 12d, so it always divides exactly.
- Each round deals everyone a **Change** and a **Lengthen**, and unused cards are kept. Change turns over one symbol of anyone's pattern, including your own. Lengthen adds a symbol to the end of somebody else's, up to five.
- Playing a card leaves the page scrolled where it was, with the focus on the lane that it was played on. **Repeating the press that played it never flips the penny or takes the card back.** The page scrolls only if that lane would be wholly out of the window, as when a longer headline pushes it off the foot.
- Each player may play one card between two flips, and none before the first. Rivals act first, and may answer your card if they haven't played. The penny waits for them.
- With the match open in two tabs, a move counts only if the other tab hasn't changed the match since it was chosen. So a penny that's in the air then spins, and doesn't count, and the tab that flipped says so in a line, and why. A toss that's dropped by a reload, or by a new match in the same tab, isn't explained. Two tabs that save within a few milliseconds may still replace each other's move.
- Playing last is an advantage, so the first rival to be asked for a card changes with each flip. The asking goes round the table in seat order, from the second seat after the first flip, from the next seat after the next flip, and so on. People's seats are passed over.
- A chance is the share of the pot that a player can expect if no more cards are played, so a dead heat between two counts as half. The fractions are exact. Percentages are rounded, so they may not add up to 100.
- **Every chance on the screen, in a tooltip too, is right for the race that's shown.** So an open tooltip goes when the match changes in any tab, or a play is tried out.
- In a draft, the chances leave out anyone who has yet to pick, and are marked "so far". None is shown until there are two patterns.
- A rival plays their best card just when it leaves them better off, and the exact chance that it adds, times the pot, is at least their price. That's 6d for Mabel, 12d for Wren and 24d for the Colonel, and in the last round 1d for Mabel, 3d for Wren and 6d for the Colonel. A card that's worth exactly the price is played, and one that's worth any less is kept.
- Mabel drafts at random. Wren and the Colonel draft by the odds against the patterns already taken. When they pick first, at a table of any size, they take a pattern that keeps the best chance against its strongest single reply. That's HTH, HTT, THH or THT, which keep 1 in 3, and each is as likely as the others.
- A reversal is the distance from a player's chance at some point in a race to the share that they ended with. Each race's biggest is found, and up to three are shown, the biggest first, with the fatter pot first among equals, and then the earlier round. A race in which nobody's chance ever differed from their final share has none, and if no race has one, the finale says that no fortune turned. Reversals are measured in exact fractions. Of equal swings in one race, the latest comeback is told, if there is one. A reversal's turning point is the card or flip that did the most to bring it about, and of several it's the first card, or else the first flip.
- A saved match opens where it was left, whatever was drafted in it. If it can't be read, the page says so in a line and opens a new match, though a tab that's already open keeps the one that it had. A saved move that the rules refuse is skipped, and a line says that part was left out. That move stays in the save, so the line is back whenever that match is opened.
- A line about a save or a toss stays in sight, and is announced to a screen reader. It goes when a person next drafts, flips, plays a card or takes one back, goes on to the next round or starts a match in that tab. A rival's move doesn't clear it, and nor does another tab's.
- New match warns that it replaces the match on the table, at every stage, unless it's showing a problem with the players. Play again has a warning beside it, and takes one press. Neither has an undo.
- In New match, a double click or tap on a person's × removes just that person.
- Only the branches that can be followed take the keyboard's focus. So the tooltip with all of a branch's chances needs a mouse on a winning branch, and once a race is over.

### Taking back a card

- A person's lane offers **Take back** from when they play a card until the penny is next in the air, even while a rival thinks or after others have played. With just one person at the table, U does the same. It's free, and can be done any number of times. A pick can't be taken back.
- The match returns to just before that card. **So any card that was played after it goes back to its own player's hand too**, whether a rival's or a friend's, and they may play again. A later card was chosen at odds that no longer stand, and may even have turned over a symbol that's no longer there. Cards that were played before it stand.
- **Taking back never makes or loses a card: everyone holds all that they were dealt, less the cards that still stand as played.**
- **No flip is ever undone, and nor is a card that was played before one.**
- The card is removed from the save, so it leaves no trace anywhere. In a damaged save, a refused card that came after it is removed too, if it would otherwise count now.
- That tab says "Ann took back a card.", and names anyone else who got one back, until the next move by anyone in any tab, or a reload. The focus goes to the card.
- With two tabs, it's like any move. It does nothing in a tab that's behind, and a penny that's in the air in the other tab doesn't count. If a toss is dropped, by that or by a reload, there has been no flip, so a card that still stands can still be taken back.

### Replays

- Any finished race can be replayed, from the table or the finale. Its moments are the start, and just after each flip and card. A replay opens at the start, or, from a reversal, just after its turning point.
- The buttons or ← and → step, Home and End jump, and Escape closes. Stepping past either end does nothing.
- **A replay shows each moment exactly as it stood, and never changes the match or its save.** Its chart has the whole race, with the moment marked, and its list of cards has those played by then.
- Meanwhile rivals still move, a spinning penny lands, and a line about a save or a toss stays in sight. Opening a replay puts back a card that was taken up.
- A reload closes it, and so does a new match in any tab. Another tab's moves don't, and nor does its taking back a card. A tab that slept through the start of a new match knows it by its players or moves being different.

### What a card is worth

- A card's worth is the exact chance that it adds, times the pot at that moment. It's shown rounded down to pence, or as "<1d", wherever a held card would help. A rival's lane gives their price for that round.
- **In a replay, a person's best card is named just when they could then have played one that helped, and none that they could have played was worth more.** Nobody could while a rival had a card to play. That goes by the rivals' rules above, even in a match that was saved under older ones. At each such moment a line names the rival who was next, as in "Wren had a card to play first."
- Among equal cards, Change comes first, then the earlier target seat, then the earlier symbol, or heads.
- In a running race, "certain" and "no chance" add "barring cards" while anyone holds one, even if they can't play it until after the next flip, or are trying it out.

### The reckoning

- A player's stake at a moment is their chance times that race's final pot, rounded down. The spare pence go one each to the largest remainders, the earlier seat first among equals.
- **Even share** is the pot divided by the number of players. **Draft** is the stake at the start, less that. **Own cards**, **Others' cards** and **Luck** are the changes in the stake at the player's own cards, at other players' cards, and at flips.
- **A player's five figures add up to exactly what they won. Across the players, Draft adds up to 0d, as does Luck, and as do the two card columns together.**
- A replay shows its whole race's reckoning at every moment. The finale shows the five races' sum, and names the luckiest player, or all who tie. If everyone's luck is 0d, it says that the penny favored nobody.

## What's proved

These hold for every input, for calls that return. They're about the rules, and the page's use of them is only tested: what it draws, that it asks about the right race and player, and that it changes a match only through these rules. None says that a call can't panic.

- **Winning** (race.stet). The pot starts empty. After a toss, the winners are just those whose whole pattern is the latest flips, and the pot is 12d larger.
- **Paying** (race.stet, game.stet). Winners get equal shares that add up to the pot, and nobody else gets anything. Each purse holds just its own player's shares, and the purses always add up to the pots of the finished races.
- **The match** (game.stet). A move is accepted just when the rules allow it, and a refused one changes nothing. The match is over just when five races have been run, and the leaders are then just those with the fullest purse.
- **Names** (seating.stet, session.stet). Neither New match nor Play again starts a match in which two names compare as the same. Which names do is only tested, and so is that other names are accepted.
- **The draft** (draft.stet, game.stet). The richest drafts first, and among equals the first seat drafts last. A pick is accepted just when it's that seat's turn and the pattern is a free one of three flips. Each seat starts the race with the pattern that it took, and no two with the same.
- **Cards** (pattern.stet, race.stet, game.stet). A card alters just the symbol that it names, or adds just one, up to five, in just one pattern. It never ends a race or touches the flips. It isn't played before the first flip or after the last, and Lengthen isn't played on its own player. A player who has played is shut out until the next flip, whoever else plays, and nobody else is.
- **Dealing** (game.stet). Everyone has had one card of each kind for each round so far, and holds all that they haven't played. Playing a card spends that card and no other.
- **Taking back** (score.stet, game.stet). A person can take back a card just when they've played it since the last flip of a running race, and the match is still the one that they were looking at. The race is then exactly as it was just before that card. It and any later cards go back to their own players, and no card is made or lost. No flip is undone, nor anything that came before one, and no purse changes. A try that's refused changes nothing. That the page withdraws the offer while the penny is in the air is only tested.
- **The odds** (odds.stet, progress.stet). After any flips at all, a chance is exactly the average of what it will be after heads and after tails, where a toss that ends the race gives its winners equal shares. That goes for the chances that the lanes and the rivals are given, which add up to a certainty, and end as the shares that were paid. The solver isn't proved. Its answer for a handful of states is checked on every call, and the proof carries that to every possible history. That only the true odds can have this property is a textbook fact, which isn't proved here.
- **The diagram's branches** (branches.stet). Each has those same chances after its flips, rounded down to millionths, and names just its winners. It forks into heads and tails just when nobody has won on it and there's room. Laying them out is only tested.
- **Rivals' cards** (rivals.stet). A rival chooses a card just when some play that the match allows them is worth their price, by the exact fractions and the figures above. It leaves them better off, and no other allowed play gives them a better chance. The match accepts it, and it gives the chance that they expected. Rivals are asked in the order above, and in a race they have no move to make only when none of them has such a card.
- **The penny waits** (score.stet). While a rival has a card to play, nobody can flip or play ahead of it, though a person can take their own card back. At other times a move counts just when the rules allow it. A save that's edited by hand is replayed without this check. That the page holds its controls meanwhile, and goes on to play the card, is only tested.
- **Two tabs** (score.stet). A move is refused if the saved match, as that tab reads it, isn't the one that the move was chosen in. That the page remembers the right match, while a penny spins or a rival thinks, is only tested. The proof doesn't cover two tabs that save within a few milliseconds, when one move can replace the other without a word. A rival's pick often does, since each tab makes it (see REVIEWS.md).
- **Rivals' drafting** (rivals.stet). A rival picks just on their turn, and the match accepts the pick. Wren and the Colonel take a free pattern with the best chance against those already taken. When they pick first, no single reply holds their pattern below 1 in 3 in a race between the two. Mabel takes whichever free one a given number points to. It's only tested that a pick's chance is worked out from the right patterns, that the four first picks are equally likely, and that the page gives rivals a random number.
- **The toss** (app.stet). Every toss that the page adds to the match is a side that the coin gave. This rests on Stet's experimental model of a page. It's only tested that the coin is tossed just once for each flip, which is counted in every round, and that the penny is seen to land on that side.
- **Reversals** (fortunes.stet, reversals.stet). A race's reversal is its biggest swing, by the chances as they stood at each moment, and of equals it's the latest comeback, if there is one. Up to three are shown, from different races, in order of size, then pot, then round. None is a reversal of nothing, and a race is left out only if it was level throughout, or three others outrank it. The turning point is the step that did the most in the reversal's direction, and of several the first card, or else the first flip.
- **A replay's moments** (score.stet). Every moment of a race can be found again, and it's the whole match exactly as the saved moves had left it then.
- **A card's worth** (worth.stet, rivals.stet). A card has a worth just when it adds to a chance, and that's the exact gain times the pot, rounded down. The price that's worked out for a lane is the one that its rival goes by.
- **The best card** (worth.stet). One is named just when a person can play a card that helps, and no rival has one to play. The rules allow it, and it has its true worth. No other allowed play gives a better chance, and of equals it's the first in the order above.
- **The reckoning** (reckoning.stet). A player's five figures add up to what they won in a race, and to their purse over a match. Across the players, Draft adds up to 0d, as does Luck, and as do the two card columns together. Stakes add up to the pot, and are rounded as the rule says. The luckiest are just those with the most luck, or nobody if everyone's is 0d. Each figure by itself is only tested: that it comes from the right stakes, and goes under the right heading.

## What's only tested

- That the solver always passes its check. It's tried on every pair of patterns and on generated tables of up to four, and compared with Penney's published odds and with a plain model that follows every future.
- That rivals always come to a move without a panic. Their cards are also compared with a player's own sum, at every point of generated matches, and so are their picks.
- Writing a chance as a fraction or a percentage, and who may be seated. Names are compared with invisible characters and spaces drawn into them.
- That a double click or tap on × removes one person, on every row of New match.
- Saving a match, replaying it from its moves, and saying when it's damaged. Saves are cut short all along their length, and given each kind of refused move all through a match.
- What the page does for taking back: the button, U, the focus, double clicks, its line and how long that stays, and that no trace shows in a replay or the finale. So is which refused moves a damaged save then keeps.
- That playing a card holds the page still with the focus in sight, and that a repeated tap, click, Enter or Space makes no move. It's tried on drawn races in three sizes of window.
- That an open tooltip is true or goes, through the moves and takings back of two drawn matches.
- That New match and Play again give their warnings. The compiler checks that nothing else starts a match.
- That a replay names the rival who had a card to play.
- That a toss which didn't count is explained, and no other is.
- That a replay never changes the match or its save, that the match goes on behind it, and what closes it. Each of its moments is compared with what the table showed then, all through three drawn matches.
- The reckoning's separate figures, which are compared with a plain model through generated matches.
- That Take back, a replay, the reckoning and the strip of flips fit a phone, and work by keyboard. A held card's worth is given to a screen reader as its button's description, which hasn't been tried with a real one.
- How long a line stays, and that it's in sight on a phone. It's in an alert region, but hasn't been tried with a real screen reader.
- That the coin gives each run of three about equally often. It's as fair as the browser's random numbers.
- Everything that's drawn or written. Page tests play with a rigged penny, and read back the chances, purses, diagram, charts and finale, and the side that the penny spins to. The lanes and the next flip's branches are compared with the race after each move of three drawn matches, and the lanes after each pick of three drafts. They also try double clicks, reloads, each kind of move in a tab that's behind, a damaged or full store, narrow screens, wide names and random use.

Nothing tests how the sounds come out, or the animations, apart from the way up that the penny's spin ends.

## The code

All of it is in site/src.

| | Files |
|-|-|
| The rules | pattern, race, draft, hand, game, players, seating, score |
| The odds | progress, solver, odds, chance |
| What's worked out from them | rivals, worth, branches, ribbons, fortunes, reversals, reckoning, words, tale |
| The state | session (the match and its pace), intent (what's half done), playback (the open replay), notices (and their view), coin, keys, screen, sound |
| The views | app, baize, penny, lanes, cards, diagram, duels, story, chart, replay, hindsight, ledger, finale, standings, setup, help |

It uses Stet's look, dialogs, tooltips, shortcuts, icons and data table. Two parts that might have drawn the diagram were left. extra/tree_view draws indented rows, which can't show a chance as a thickness. extra/zoomable magnifies a fixed picture, where this tree has no end, and is grown afresh from the branch that's picked. widgets/toasts was left for the lines about a save or a toss, since a toast can be dismissed, and the page can't take a plain one down when a move is made. A replay takes the table's place and isn't a dialog, since a dialog would hide those lines. Take back is a button in the lane and not a toast's Undo, since it has to last until the flip, and through a reload.
