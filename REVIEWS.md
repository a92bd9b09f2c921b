# Reviews

## 2027-01-09, at 8b87585

One small bug, which needs two tabs. No wrong chance, payout or card turned up.

### What was tried

All of it was on the built page, in Chromium.

- 82 random matches of two to four players, against a separate model in exact fractions. It agreed on the lanes and the diagram at 4,642 positions, 11,134 offers of a card, 551 takings back (78 with later cards), every rival's card, 3,897 moments of replays, the reckonings and the order of the reversals.
- Double clicks and taps on a symbol, with the page scrolled so that the penny or Flip came under the second. None flipped.
- The keys, a reload in mid-toss, two tabs, a return by Back to a match that had been replaced, a full store, saves that were cut short or had wild moves, odd names, a screen 360 pixels wide, and a race of 2,000 flips, which opened in under a second.

No real phone, screen reader or other browser was tried.

### Bugs

**1. With two tabs open, a move can count and then be replaced, without a word.**

- **Input:** open the page in two windows, and in one start a match of Ann against Mabel. Touch nothing, and watch Mabel's pick.
- **Right answer:** she picks once. README.md says that "a move counts only if the other tab hasn't changed the match since it was chosen".
- **What happened:** in 25 of 60 matches, one window showed her with a pattern, such as HTT, and about 20 ms later with another, such as TTH. The windows always agreed afterward, so this is only a flicker.
- **The same with a toss:** Ann has HHH and Bo has TTT, after H T, and a script presses Flip in both windows within 2 ms. In 7 of 8 tries, one toss was lost and neither window had the line "Your toss didn't count". One penny spun to heads, and its window then said "Tails." At 5 ms and 20 ms apart the line was there, so a person would hardly meet this.

### For the owner to decide

Each was seen, and may be what's wanted.

- **Should the page hold still when a card is played on a phone?** With four friends at 360 × 640, scroll down 260 pixels to the fourth lane, and play that player's Change on Bo's first symbol. The page jumps to the top, so Take back is off the screen and Flip is under the finger. A second tap there 0.7 seconds later flipped, and the card stood for good. By keyboard, so does a second Enter on a symbol.
- **Should replacing a finished match be warned of?** README.md says that New match warns. Once the fifth race is over it doesn't, and nor does Play again, though the finale and five replays go for good.
- **Should a reload be a way out of a toss?** A reload while the penny spins drops the toss without a word, and offers Take back again. README.md allows it, but a player who can read the spin could toss again.
- **Should one friend be able to undo another's card?** Ann plays, Bo answers, and Ann presses Take back. Bo's card goes back too, and the page says so. README.md gives this rule, and the ticket was silent. It also lets a player see an answer for nothing, and then choose again.
