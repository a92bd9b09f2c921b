# Reviews

## 2027-01-09, at 8b87585

One small bug, which needs two tabs. No wrong chance, payout or card turned up.

### What was tried

All of it was on the built page, in Chromium.

- 82 random matches of two to four players, against a separate model in exact fractions. It agreed on the lanes and the diagram at 4,642 positions, 11,134 offers of a card, 551 takings back (78 with later cards), every rival's card, 3,897 moments of replays, the reckonings and the order of the reversals.
- Double clicks and taps on a symbol, with the page scrolled so that the penny or Flip came under the second. None flipped.
- The keys, a reload in mid-toss, two tabs, a return by Back to a match that had been replaced, a full store, saves that were cut short or had wild moves, odd names, a screen 360 pixels wide, and a race of 2,000 flips, which opened in under a second.

No real phone, screen reader or other browser was tried.

### Bugs

**1. With two tabs open, a move can count and then be replaced, without a word.**

- **Input:** open the page in two windows, and in one start a match of Ann against Mabel. Touch nothing, and watch Mabel's pick.
- **Right answer:** she picks once. README.md says that "a move counts only if the other tab hasn't changed the match since it was chosen".
- **What happened:** in 25 of 60 matches, one window showed her with a pattern, such as HTT, and about 20 ms later with another, such as TTH. The windows always agreed afterward, so this is only a flicker.
- **The same with a toss:** Ann has HHH and Bo has TTT, after H T, and a script presses Flip in both windows within 2 ms. In 7 of 8 tries, one toss was lost and neither window had the line "Your toss didn't count". One penny spun to heads, and its window then said "Tails." At 5 ms and 20 ms apart the line was there, so a person would hardly meet this.

### For the owner to decide

Each was seen, and may be what's wanted.

- **Should the page hold still when a card is played on a phone?** With four friends at 360 × 640, scroll down 260 pixels to the fourth lane, and play that player's Change on Bo's first symbol. The page jumps to the top, so Take back is off the screen and Flip is under the finger. A second tap there 0.7 seconds later flipped, and the card stood for good. By keyboard, so does a second Enter on a symbol.
- **Should replacing a finished match be warned of?** README.md says that New match warns. Once the fifth race is over it doesn't, and nor does Play again, though the finale and five replays go for good.
- **Should a reload be a way out of a toss?** A reload while the penny spins drops the toss without a word, and offers Take back again. README.md allows it, but a player who can read the spin could toss again.
- **Should one friend be able to undo another's card?** Ann plays, Bo answers, and Ann presses Take back. Bo's card goes back too, and the page says so. README.md gives this rule, and the ticket was silent. It also lets a player see an answer for nothing, and then choose again.

## 2027-01-09, at 5ee349d

Two small bugs. One shows a wrong chance in a tooltip, and neither changes a purse or a card. The code is the same as in the review above, so this one looked elsewhere.

### What was tried

All of it was on the built page, in Chromium.

- The ticket's seven cases, by touch at 360 pixels wide. The patterns, chances, cards, replays and reckonings were the ticket's.
- Tooltips that are open while the match moves, and a followed branch through a card and its taking back.
- The keys while a dialog is open, Escape in the help over a replay, a held Enter, and U with Caps Lock. Editing the list of people in New match.
- Storage that the browser blocks, which the page reports, and storage that's cleared during a replay. The sound button.
- Widths from 320 to 1,366 pixels, the dialogs on a phone held sideways, forced colors, a processor slowed six times, and a finale of 460 flips with wide, Hebrew, Arabic and HTML names.

No real phone, screen reader or other browser was tried.

### Bugs

**1. A branch's tooltip keeps the old chances after a rival's card, and can promise a win that's gone.**

- **Input:** Ann has HTH and Wren has HTT, and the penny falls H T, as in the ticket's case 6. In the second that Wren takes to think, rest the mouse on the bar of the first H branch. Wren changes Ann's pattern to TTH.
- **Right answer:** the tooltip goes, or says "After H: Ann 0%, Wren 100%", as the branch's own label does. Heads no longer wins for Ann, and README.md says that the diagram shows everyone's exact chances.
- **What happened:** it went on saying "After H: a win for Ann", in 6 of 6 tries. On the root it said "From here: Ann 50%, Wren 50%", beside lanes of 0% and 100%. Both were still there after seven seconds, and after small moves of the mouse within the branch.
- **The same in a draft:** the root's tooltip said "Ann 13%, Wren 88%" after Mabel's pick had made it Ann 13%, Mabel 13% and Wren 75%. After a flip, the tooltip was right.

**2. In New match, a double click on a person's × removes the next person too.**

- **Input:** with Ann, Bo, Cy and Di seated, open New match, and double-click the × beside Ann. Or double-tap the one beside Bo, at 390 pixels wide.
- **Right answer:** only that person goes. Nobody asked to remove the next one, and the page guards against a double click on Draft and on a symbol.
- **What happened:** the click left Cy and Di, and the tap left Ann and Di. The harm is small, since the name can be typed again, and Cancel keeps the table as it was.

### For the owner to decide

- **Should the lanes fit a screen 320 pixels wide?** There, Ann has HHT and Bo has HTH, and after H she takes up Lengthen. Bo's lane overflows by 24 pixels, which cuts off part of his "33%" and his Lengthen card. A pattern of five does the same, and clips Take back. The lanes fit at 344 pixels, and the ticket names only 360.
- **Should U work on a keyboard that isn't Latin?** That key did nothing when sent as a Russian layout sends it, as "г". The button is still there.
