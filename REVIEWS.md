# Reviews

## January 9, 2027, at 863716d

One bug was found. The built site was played in Chromium, and its code wasn't changed.

### What was tried

- About 1,100 random moves, hints, undos, restarts, reloads, links, dares and choices of a day, in two tabs. The replies, limits, stars, kept chases and results all agreed with a model that has its own solver.
- Two dozen odd links, and dares of the fewest turns, one fewer, 30 and 31. The Filibuster was lost in 30 turns and reloaded.
- Midnight and a change of time zone with the page open, six locales, the Back button, and storage that's really full.
- Ten years of results with ten chases under way. Nothing took over half a second.
- Double clicks, keys after a button has lost the focus, and where a tap lands on the Cellars' map, in four windows from 320 pixels wide.

### Bug: a link to today's chase takes its day away, and the capture is lost to the streak

**Input.** Catch the chase of Feb 28, 2027 on the day. Then, on Mar 1:

1. Press Today's chase, and send Pike to PAT.
2. Open a friend's dare on that chase, `?chase=library-pan-bid-pit&turns=6`. The page says "To take the dare, press Start over and open the link again."
3. Do just that. After Start over, the title is still The Chase of Mar 1, 2027.
4. Send Pike to PAT, Mace to BIN and PIN, and Pike to MAT, MAN and MEN.

**The right answer.** It's still The Chase of Mar 1, the day has three stars on the day, and the streak is 2, as it is if the link isn't opened again. README.md says that a chase that's chosen keeps its title "even if it isn't played", that "a link to the chase leaves it the one that it had", and that it "belongs to the day that it was last chosen by".

**What it did.** In step 3 the title became A Private Member's Chase, with no warning. The capture earned three stars, but the Journal says "Not caught" for Mar 1, and on Mar 2 the streak is 0. The title goes in the same way with no dare: press Today's chase, make no move, and open the link from "Copy a link to this chase".

README.md also says that a dare's link "gives it no day", and its rule about titles may have been meant only for a chase that's under way. But this player had chosen the day, and lost it by following the page's advice.

### For the owner to decide

Each of these was seen, and is as README.md says.

- **A tab that was left open can wipe a long chase.** Open The Filibuster in two tabs, and play three turns in the second. The first still shows the start. One press of Hint there replaces the three turns, with no warning. Should an idle tab catch up first?
- **Going back to turn 1 lets a dare be forgotten.** Lose `?chase=cloakroom-pin-big-ban&turns=2` by Pike to PEN and Mace to BEG, press "Go back to turn 1", and look at Today's chase. A Modest Refusal then has 4 turns, and the link has left the address.
- **A dare can make a day easier.** Open `?chase=library-pan-bid-pit&turns=30` on Mar 1, make a move and press Today's chase. The day's chase now has 30 turns in place of 8.
- **Today's chase can be pushed out unannounced.** Play three turns of it, and ask for one hint in each of ten past days. It's then back at its start.

## January 9, 2027, a second review, at a6a62d8

Two small bugs were found, both in windows that are wide and short. Neither loses a turn or a result. The released site was played in Chromium, with phones emulated, and its code wasn't changed. The bug above wasn't tried again.

### What was tried

- Hosting in a folder, at index.html, in a path with spaces and an accent, and over plain HTTP. The links were right, and over HTTP the result reached the real clipboard whole.
- Storage that's blocked outright, a page that Back revives after play in another, and quitting the browser during the hauling. No star or result was lost unannounced.
- About 1,150 random clicks and keys that didn't wait for the motion to end, some on a slowed processor. At each of 84 pauses the figures, exits, Hansard and the saved chase agreed, and nothing panicked.
- Shortcuts under each dialog, with Caps Lock and from other keyboard layouts. Double clicks on the order paper and the verdict. The Journal in nine locales, some with calendars of their own.
- The draw of every day of 2027 and 2028, phones on their sides, short laptop windows, larger text and forced colors.

### Bug: in a wide, short window, Hint costs its star and shows nothing

**Input.** On a phone on its side, 844 by 390, open the page with nothing saved. Swipe the panel up once, until Hint is in sight, and tap it.

**The right answer.** The player sees the hint that they've paid a star for. README.md only promises a scroll for a typed word, a shortcut or a verdict, but a button that seems dead and costs a star can't be what's wanted.

**What it did.** The hint was recorded, but both "The Clerk whispers: send Pike to PAN" and the ring on PAN were below the screen, and the page didn't move. They can be found by scrolling it. Other answers are missed in the same way:

- At 844 by 390 and at 1093 by 500, open `?chase=cloakroom-pin-big-ban&turns=2`, send Pike to PEN by his card, and press Hint. "He can't be caught in time from here" and its button are below the screen.
- At 911 by 430, type CAT and press Enter. The page scrolls and the field empties, but "CAT isn't on this map" is still below the screen. So is the answer to `!`.

### Bug: in the same windows, a new chase opens with its title and terms out of sight

**Input.** At 844 by 390, swipe the panel up to Hint as above, and tap Today's chase.

**The right answer.** The title and the terms are in sight. README.md says that "a new chase goes to the top".

**What it did.** The panel stayed where it had been scrolled to, and began at "8 turns left". "The Chase of Mar 1, 2027" and "Catch him within 8 turns. It can be done in 6." were hidden until it was swiped back. At 1093 by 500 and 911 by 430, the title was hidden.

### For the owner to decide

Each of these was seen.

- **A hint from weeks ago can cost today's chase a star.** Ask for a hint in the chase of Jan 20, 2027, and leave it. On Feb 28, Today's chase looks untouched, but a perfect capture earns two stars, without "Without a hint". README.md says that two dates share a chase's turns. Sixteen days of 2027 and 2028 repeat an earlier one.
- **A quick typist's words run together.** In One More Cup, type HOT, SIP and HIP, each with Enter, at ten keys a second. The Enter that comes before his reply is ignored and SIP stays in the field, so the page says "That isn't a three-letter word." No turn is lost.
- **Larger text doesn't fit a phone.** At 360 pixels wide, a default font of 20 pixels makes the page 392 wide. At 24 it's 471 wide, and the order paper's titles break every two or three letters.
- **One damaged entry hides every star.** With one chase's saved stars changed by hand to 4, the tally is 0 of 75, with no warning, and the next capture starts it afresh. The old text stays in storage under another key. A damaged day or kept chase costs no other.
