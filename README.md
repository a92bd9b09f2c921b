# The Old Penny Race

A drafting game about runs of heads and tails, after Penney's game. Everyone drafts a pattern of three flips, and one old penny is flipped until somebody's turns up. The patterns look equally likely, and aren't. A branching diagram shows everyone's exact chances, cards let you bend them, and the match ends with its biggest reversals of fortune.

It's a web page of HTML and SVG, written in Stet. Stet's pages are experimental, and this one has been tried only in Chromium.

    stet run --watch    # serves it at http://127.0.0.1:8080, with Node 22.15 or later
    stet test           # runs the tests, some of them in Chromium
    stet prove          # proves the claims
    stet release        # writes the site to site/dist

## Playing

The page opens on a match against two rivals. Pick a pattern, draft it, and flip. To play a card, click it and then a symbol: under each is the chance that you'd have, and pointing at one redraws the diagram. Click a branch of the diagram to look further ahead. **New match** seats two to four players, who may be friends at one screen or the computer's three rivals. The match is kept in the browser, so it outlasts a reload.

## The rules

From the brief:

- A pattern wins only when it exactly matches the latest flips after a new toss. A card never wins by itself.
- Patterns that finish together share the pot.
- The odds account for overlaps, and for the flips already made.
- Rivals choose their cards from those same odds.

Where the brief is silent, the page decides:

- A match has five rounds, and the fullest purse wins. Equal purses tie.
- No two players draft the same pattern, though cards can make two alike. The richest drafts first, and among equals the first seat drafts last.
- The pot starts empty, and each flip adds 12d, so it always divides exactly.
- Each round deals everyone a **Change** and a **Lengthen**, and unused cards are kept. Change turns over one symbol of anyone's pattern, including your own. Lengthen adds a symbol to the end of somebody else's, up to five.
- Each player may play one card between two flips, and none before the first. Rivals act first, and may answer your card if they haven't played. The penny waits for them. With the match open in two tabs, a toss or a card that would go ahead of a rival's card doesn't count.
- Playing last is an advantage, so the first rival to be asked for a card changes with each flip. The asking goes round the table in seat order, from the second seat after the first flip, from the next seat after the next flip, and so on. People's seats are passed over.
- A chance is the share of the pot that a player can expect if no more cards are played, so a dead heat between two counts as half. The fractions are exact. Percentages are rounded, so they may not add up to 100.
- A rival plays their best card just when it leaves them better off, and the exact chance that it adds, times the pot, is at least their price. That's 6d for Mabel, 12d for Wren and 24d for the Colonel, and in the last round 1d for Mabel, 3d for Wren and 6d for the Colonel. A card that's worth exactly the price is played, and one that's worth any less is kept. Mabel drafts at random, and the others by the odds.
- A reversal is the distance from a player's chance at some point in a race to the share that they ended with. Each race's biggest is found, and the top three are shown, with the fatter pot first among equals, and then the earlier round. They're measured in exact fractions. Of equal swings in one race, the latest comeback is told, if there is one. A reversal's turning point is the card or flip that did the most to bring it about, and of several it's the first card, or else the first flip.

## What's proved

These hold for every input, for calls that return.

- **Winning** (race.stet). After a toss, the winners are just those whose whole pattern is the latest flips, and the pot is 12d larger.
- **Paying** (race.stet, game.stet). Winners get equal shares that add up to the pot, and nobody else gets anything. Each share goes to its own purse, and the purses always add up to the pots of the finished races.
- **Cards** (pattern.stet, race.stet, game.stet). A card alters just the symbol that it names, or adds just one, in just one pattern. It never ends a race or touches the flips. It isn't played before the first flip or after the last, and Lengthen isn't played on its own player. Playing a card spends that card and no other, and a refused move changes nothing.
- **The draft** (draft.stet). A pick is accepted just when it's that seat's turn and the pattern is a free one of three flips.
- **The odds** (odds.stet, progress.stet). After any flips at all, a chance is exactly the average of what it will be after heads and after tails, where a toss that ends the race gives its winners equal shares. The solver isn't proved. Its answer for a handful of states is checked on every call, and the proof carries that to every possible history. That only the true odds can have this property is a textbook fact, which isn't proved here.
- **Rivals** (rivals.stet). A rival chooses a card just when some play that they're allowed is worth their price, by the exact fractions and the figures above. It leaves them better off, and no other allowed play gives them a better chance. In a race, the rivals have no move to make only when none of them has such a card. It's only tested that the match allows just the plays that they weigh, that it gives them the chance that they expected, and that the page waits for them.
- **Reversals** (reversals.stet). No swing in a race's timeline is bigger than the one that's picked, and no race that's left out has a bigger one than those that are shown. Building the timeline, breaking ties and finding the turning point are only tested.

## What's only tested

- That the solver always passes its check. It's tried on every pair of patterns and on generated tables of up to four, and compared with Penney's published odds and with a plain model that follows every future.
- The order of the draft, dealing, one card between flips, and the number of rounds.
- That rivals' moves are legal, and how they draft. Their cards are also compared with a player's own sum, at every point of generated matches.
- Everything that's drawn or written. Page tests play with a rigged penny, and read back the chances, purses, diagram, charts and finale. They also try double clicks, reloads, two tabs, a damaged or full store, narrow screens and random use.

Nothing tests how the sounds and the animations come out. The toss is as fair as the browser's random numbers.

## The code

All of it is in site/src.

| | Files |
|-|-|
| The rules | pattern, race, draft, hand, game, players, seating, score |
| The odds | progress, solver, odds, chance |
| What's worked out from them | rivals, branches, ribbons, fortunes, reversals, words, tale |
| The state | session (the match and its pace), intent (what's half done), coin, keys, screen, sound |
| The views | app, baize, penny, lanes, cards, diagram, duels, story, chart, finale, standings, setup, help |

It uses Stet's look, dialogs, tooltips, shortcuts, icons and data table. Two parts that might have drawn the diagram were left. extra/tree_view draws indented rows, which can't show a chance as a thickness. extra/zoomable magnifies a fixed picture, where this tree has no end, and is grown afresh from the branch that's picked.
