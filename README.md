# The Old Penny Race

This is a game for friends who think that a coin is simple. Everyone drafts a pattern of three flips, such as heads, tails, heads, and one old penny is flipped until somebody's turns up. The patterns look equally likely, but as in Penney's game, they aren't. A branching diagram shows everyone's exact chances, cards let you bend them, and the match ends with its biggest reversals of fortune.

## Starting it

It's a web page of HTML and SVG, written in Stet. With Node 22.15 or later, run this, and open http://127.0.0.1:8080.

    stet run --watch

Stet's pages are experimental, and this one has been tried only in Chromium. It needs a screen at least 360 pixels wide, and its letter keys need a Latin layout.

## Playing a race

The page opens on a match against two of the computer's rivals. Pick a pattern, draft it, and flip until somebody wins. Between flips you can click one of your cards, and then a symbol to play it on. Each symbol shows the chance that you'd have, and pointing at one redraws the diagram. Click a branch of the diagram to look further ahead, or press "Replay round" to step through a finished race. "How to play" lists the keys.

To try it, play both sides of this race, where H is heads and T is tails.

1. Press "New match", untick both rivals, and add a friend. Name the two people Ann and Bo, and start the match.
2. Draft HHH for Bo, and then pick and draft THH for Ann. Her chance is 7 in 8, since he can win only on the first three flips.
3. Flip once. Ann now has 75% after heads, or 100% after tails.
4. Click Bo's Change card, and then the first symbol of his pattern. Both now have THH, and 50%.
5. Flip until THH turns up. It's a dead heat, so they share the pot.

## The rules of the game

Here and in the next section, the rules in **bold** must always hold, whatever else is changed.

### The match

- Two to four play, who may be people at one screen or the computer's three rivals.
- A match has five rounds, each a draft and then a race. The fullest purse wins, and equal purses tie.
- The richest drafts first, and among equals the first seat drafts last. No two players draft the same pattern, though cards can make two alike.
- **A pattern wins only when it exactly matches the latest flips after a new toss,** so a card never wins by itself.
- The pot starts empty, and each flip adds 12d, which is twelve old pence. **Patterns that finish together share the pot,** which always divides exactly.

### Cards

- Each round deals everyone a Change and a Lengthen, and unused cards are kept. Change turns over one symbol of anyone's pattern, including your own. Lengthen adds a symbol to the end of somebody else's, up to five.
- Each player may play one card between two flips, and none before the first.
- Rivals act first, and the penny waits for them. One who hasn't played may answer your card. They're asked in seat order, passing over people. Playing last is an advantage, so the asking starts from the second seat after the first flip, and from one seat further on after each later flip.

### Taking back a card

- A person can take back their card until the penny is next in the air, even while a rival thinks or after others have played. It's free, and can be done any number of times. A pick can't be taken back.
- The match returns to just before that card, which leaves no trace. **Any card that was played after it goes back to its own player's hand too,** since it was chosen at odds that no longer stand, and they may play again. Earlier cards stand.
- **Taking back never makes or loses a card. No flip is ever undone, and nor is a card that was played before one.**

### Chances

- A chance is the share of the pot that a player can expect if no more cards are played, so a dead heat between two counts as half. **The odds account for overlaps, and for the flips already made.**
- Fractions are exact. Percentages are rounded, so they may not add up to 100.
- In a draft, the chances leave out anyone who has yet to pick, and are marked "so far". None is shown until there are two patterns.
- A card's worth is the exact chance that it adds, times the pot at that moment. Wherever a held card would help, its worth is shown rounded down to pence, or as "<1d".

### Rivals

- **Rivals choose their cards from those same odds.** A rival plays their best card just when it leaves them better off, and its exact worth is at least the price in their lane. That's 6d for Mabel, 12d for Wren and 24d for the Colonel, or in the last round 1d, 3d and 6d.
- Among equal cards, a rival takes the earlier target seat, then Change, and then the earlier symbol, or heads.
- Mabel drafts at random. Wren and the Colonel draft by the odds against the patterns already taken. When they pick first, at a table of any size, they're equally likely to take HTH, HTT, THH or THT. Those keep the best chance, 1 in 3, against their strongest single reply.

### Replays

- Any finished race can be replayed, from the table or the finale. Its moments are the start, and just after each flip and card. **A replay shows each moment exactly as it stood, and never changes the match or its save.**
- **A person's best card is named just when they could then have played one that helped, and none that they could have played was worth more.** Among equal cards, Change comes first, then the earlier target seat, and then the earlier symbol, or heads.
- Nobody could play while a rival had a card to play, so at those moments a line names the rival who was next. That goes by the rules above, even in a match that was saved under older ones.

### The reckoning

- The reckoning splits a player's winnings into five figures. It follows their stake, which is their chance at a moment times that race's final pot, rounded down. The spare pence go one each to the largest remainders, the earlier seat first among equals.
- Even share is the pot divided by the number of players. Draft is the stake at the start, less that. Own cards, Others' cards and Luck are the changes in the stake at the player's own cards, at other players' cards, and at flips.
- **A player's five figures add up to exactly what they won. Across the players, Draft adds up to 0d, as does Luck, and as do the two card columns together.**
- A replay shows its whole race's reckoning at every moment. The finale adds up all five, and names the luckiest player, or all who tie. If everyone's luck is 0d, it says that the penny favored nobody.

### Reversals

- A reversal is the exact distance from a player's chance at some point in a race to the share that they ended with. A race's reversal is its biggest, and of equals it's the latest comeback, if there is one. A race in which nobody's chance ever differed from their final share has none.
- The finale shows up to three, or says that no fortune turned. The biggest comes first, then the fatter pot, and then the earlier round.
- A reversal's turning point is the card or flip that did the most to bring it about. Of several, it's the first card, or else the first flip.

## The page's fine points

### Starting a match

- A name can have up to 12 characters, and can't be just spaces and zero-width characters.
- **No two players in a new match have names that differ only by invisible characters or extra spaces.** Case and spaces at the ends don't count either, and a run of spaces of any kind counts as one. Accents do count, so Zoe can play Zoë. Letters that merely look alike, such as a Latin and a Cyrillic A, aren't caught.
- New match always warns that it replaces the match, unless it's showing a problem with the players. Play again has a warning beside it, and takes one press. Neither has an undo.
- An old save with two such names can be played on, but its Play again opens New match, so that one can be changed.
- A double click or tap on a person's × removes just that person.

### At the table

- **Every chance on the screen, in a tooltip too, is right for the race that's shown.** So an open tooltip goes when the match changes in any tab, or a play is tried out.
- In a running race, "certain" and "no chance" add "barring cards" while anyone holds one, even if they can't play it yet or are trying it out.
- Playing a card puts the focus on the lane that it was played on. The page scrolls only if that lane would be wholly out of the window. **Repeating the press that played a card never flips the penny or takes the card back.**
- "Take back" is in the person's lane, and U does the same if they're the only person. The focus goes to the card. That tab says who took it back, and who else got one back, until a reload or the next move in any tab.
- Only the branches that can be followed take the keyboard's focus. So a branch's tooltip needs a mouse on a winning branch, and once a race is over.

### In a replay

- A replay opens at the start or, from a reversal, just after its turning point. Its chart marks the moment in the whole race, and it lists the cards played by then.
- The buttons or ← and → step, Home and End jump, and Escape closes it. Stepping past either end does nothing.
- Opening a replay puts back a card that was taken up. Behind it, rivals still move and a spinning penny lands.
- A reload closes it, and so does a new match in any tab, but another tab's moves and takings back don't. A tab that slept through the start of a new match knows it by its players or moves being different.

### Saves

- The match is kept in the browser, and opens where it was left, whatever was drafted in it. A reload drops a toss that's in the air. A toss that's dropped, by that or by another tab, isn't a flip, so a card that still stands can be taken back.
- If a save can't be read, a line says so and a new match opens, though a tab that's already open keeps the one that it had.
- A saved move that the rules refuse is skipped, and a line says so whenever that match is opened. The move stays in the save, unless taking back an earlier card would make it count.
- A line about a save or a toss stays in sight, even in a replay, and is announced to a screen reader. It goes only when a person in that tab next makes a move, takes back a card or starts a match.

### Two tabs

- A move or a taking back counts only if no other tab has changed the match since it was chosen. So a penny that's in the air then doesn't count, and a line in its tab says why. A toss that's dropped by a reload, or by a new match in its own tab, isn't explained.
- If two tabs save within a few milliseconds, one move can replace the other without a word. That often happens to a rival's pick, since each tab makes it. You may see one pattern for an instant before the tabs agree on another.

## What's proved

`stet prove` proves these for every input, for calls that return, though not that a call can't panic. They're about the rules. It's only tested that the page asks about the right race and player, draws the answers, and changes a match only through these rules.

- The match accepts a move just when the rules allow it, and a refused one changes nothing. The order of the draft, the dealing and effect of cards, who wins a race, and who leads after five are as described above.
- Winners get equal shares that add up to the pot, and each purse holds just its own player's shares. Everyone holds all the cards that they were dealt and haven't played.
- A person can take back a card just when they've played it since the last flip of a running race. That race is then exactly as it was before the card, no card is made or lost, and no flip or purse changes. Withdrawing the offer while the penny is in the air is only tested.
- After any flips at all, a chance is exactly the average of what it will be after heads and after tails. The chances add up to a certainty, and end as the shares that were paid. That only the true odds can do this is a textbook fact, which isn't proved here. Nor is the solver, whose answer is checked on every call, and the proof rests on that check.
- The diagram's branches have those chances, rounded down to millionths, and name just their winners. Each forks just when nobody has won on it and there's room. Laying them out is only tested.
- A card's worth and the best card are as described, ties included. A rival plays just when a card is worth their listed price, no allowed play beats theirs, and rivals are asked in order. Which of equal cards a rival takes is only tested.
- Nobody can flip or play ahead of a rival's card, though a save that's edited by hand is read without this check. It's only tested that the page holds its controls meanwhile, and goes on to play the card.
- A rival picks just on their turn. Mabel takes the free pattern that a given number points to. Wren and the Colonel take one with the best chance, and open with one that keeps 1 in 3. It's only tested that those chances come from the right patterns, that the number is random, and that the four openings are equally likely.
- Every moment of a race can be found again, exactly as the saved moves had left it. Reversals, their order and their turning points are as described.
- The reckoning adds up, its stakes are rounded as described, and the right players are named as luckiest. Each figure by itself is only tested.
- No new match has two names that compare as the same. Which names do is only tested, and so is that others are accepted.
- A move or a taking back is refused if the saved match, as that tab reads it, isn't the one that it was chosen in. That doesn't cover saves within a few milliseconds, and it's only tested that the page remembers the right match.
- Every toss that the page adds is a side that the coin gave, which rests on Stet's experimental model of a page. It's only tested that each flip is one toss, and that the penny is seen to land on that side.

## What's only tested

`stet test` runs the tests, some of them in Chromium. Besides the gaps named above, they cover these.

- The solver passes its check on every pair of patterns and on generated tables. Its odds agree with Penney's published ones, and with a plain model that follows every future.
- Rivals come to a move without a panic. Their picks and cards, the best card, the reversals and the reckoning agree with plain models, through generated play.
- Page tests play with a rigged penny, and read back the chances, sentences, diagram, charts and finale. The lanes, tooltips and replays are compared with the race through randomly drawn matches.
- The page's fine points are tried with double presses, keys, reloads, two tabs, damaged saves, a full store, narrow screens, wide names and random use. The compiler also checks that only New match and the finale start a match.
- The coin gives each run of three about equally often. It's as fair as the browser's random numbers.

Nothing tests how the sounds come out, or the animations, apart from the way up that the penny lands. No real phone or screen reader has been tried.

## The code

All of it is in site/src, and the styles that views share are in site/style.css. `stet release` writes the site to site/dist.

| | Files |
|-|-|
| The rules | pattern, race, draft, hand, game, players, seating, score |
| The odds | progress, solver, odds, chance |
| What's worked out from them | options, rivals, worth, branches, ribbons, fortunes, reversals, reckoning, words, tale |
| The state | session (the match and its pace), intent (what's half done), playback (the open replay), notices, coin, keys, screen, sound |
| The views | app, baize, penny, lanes, cards, diagram, duels, story, chart, replay, hindsight, ledger, finale, standings, setup, help |

A rule is tested in the .tests file that's named after its module. Four subjects span several modules, so they have files of their own: take_back, saves, two_tabs and tooltips. The tests' shorthand for positions, as in "TH 0>1:2", is in helpers.tests, and their ways to drive the page are in page_helpers.tests. Keep every spec function and plain model apart from the code that it checks, however alike they look.

The page uses Stet's look, dialogs, tooltips, shortcuts, icons and data table. The diagram doesn't use extra/tree_view, whose rows can't show a chance as a thickness, or extra/zoomable, which magnifies a fixed picture where this tree has no end. Toasts aren't used, since the lines about a save or a toss have to stay until a move, and Take back has to outlast a reload. A replay isn't a dialog, since that would hide those lines.
