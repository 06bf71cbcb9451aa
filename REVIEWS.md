# Reviews

## January 9, 2027, at 863716d

One bug was found. The built site was played in Chromium, and its code wasn't changed.

### What was tried

- About 1,100 random moves, hints, undos, restarts, reloads, links, dares and choices of a day, in two tabs. The replies, limits, stars, kept chases and results all agreed with a model that has its own solver.
- Two dozen odd links, and dares of the fewest turns, one fewer, 30 and 31. The Filibuster was lost in 30 turns and reloaded.
- Midnight and a change of time zone with the page open, six locales, the Back button, and storage that's really full.
- Ten years of results with ten chases under way. Nothing took over half a second.
- Double clicks, keys after a button has lost the focus, and where a tap lands on the Cellars' map, in four windows from 320 pixels wide.

### Bug: a link to today's chase takes its day away, and the capture is lost to the streak

**Input.** Catch the chase of Feb 28, 2027 on the day. Then, on Mar 1:

1. Press Today's chase, and send Pike to PAT.
2. Open a friend's dare on that chase, `?chase=library-pan-bid-pit&turns=6`. The page says "To take the dare, press Start over and open the link again."
3. Do just that. After Start over, the title is still The Chase of Mar 1, 2027.
4. Send Pike to PAT, Mace to BIN and PIN, and Pike to MAT, MAN and MEN.

**The right answer.** It's still The Chase of Mar 1, the day has three stars on the day, and the streak is 2, as it is if the link isn't opened again. README.md says that a chase that's chosen keeps its title "even if it isn't played", that "a link to the chase leaves it the one that it had", and that it "belongs to the day that it was last chosen by".

**What it did.** In step 3 the title became A Private Member's Chase, with no warning. The capture earned three stars, but the Journal says "Not caught" for Mar 1, and on Mar 2 the streak is 0. The title goes in the same way with no dare: press Today's chase, make no move, and open the link from "Copy a link to this chase".

README.md also says that a dare's link "gives it no day", and its rule about titles may have been meant only for a chase that's under way. But this player had chosen the day, and lost it by following the page's advice.

### For the owner to decide

Each of these was seen, and is as README.md says.

- **A tab that was left open can wipe a long chase.** Open The Filibuster in two tabs, and play three turns in the second. The first still shows the start. One press of Hint there replaces the three turns, with no warning. Should an idle tab catch up first?
- **Going back to turn 1 lets a dare be forgotten.** Lose `?chase=cloakroom-pin-big-ban&turns=2` by Pike to PEN and Mace to BEG, press "Go back to turn 1", and look at Today's chase. A Modest Refusal then has 4 turns, and the link has left the address.
- **A dare can make a day easier.** Open `?chase=library-pan-bid-pit&turns=30` on Mar 1, make a move and press Today's chase. The day's chase now has 30 turns in place of 8.
- **Today's chase can be pushed out unannounced.** Play three turns of it, and ask for one hint in each of ten past days. It's then back at its start.
