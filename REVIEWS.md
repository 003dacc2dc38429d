# Reviews

Both bugs below have since been fixed. Each question has either been met or is given as a limit in README.md.

## 2027-01-09, of commit 50c7b1c

One bug, and three questions for the owner. All were seen in the built page, in Chromium.

Below, "the large ruin" is case 6 of TICKET.md before its ground is changed. That's a court of 7 by 7 with columns of five drums, white on a1, red on d1 and green on g1, after `g1>g5 g2<g3 g4<g5 d1>d5 g4>g5 d3<d5 g4<g5 d3>b3 d3<d1 d3>f3 b3<c3 b3>b4 g4>g3 g2>f2 b4<b3 f3<d3`.

### Bug: Finish is refused though the rubble blocks only a circle

**Input.** Make the large ruin, and then:

1. Walk the red stack from b4 to c5, by way of c4: `b4>c4 c4<b4 c4>c5 c5<c4`.
2. Walk it back, without Undo: `c5>c4 c4<c5 c4>b4 b4<c4`. Every drum is where it was before step 1.
3. Put rubble on c4.
4. Walk the stack to c5 by way of b5: `b4>b5 b5<b4 b5>c5 c5<b5`. Moves is 28.
5. Finish.

**The right answer.** The court opens, with Par "at most 20". Steps 1 and 2 are a circle, and no other move crosses c4. README.md says that "rubble or water which blocks only a circle leaves the maker's way back". With steps 1 and 2 left out, the very same ground and drums do open, with that par.

**What it did.** After two seconds it refused, with "No way was found to restore the temple on this ground. Pave the tiles that your moves crossed." Following that advice takes away the rubble that the maker wanted.

**Par can keep such a circle too,** with no rubble. Make the large ruin, the circle `b4>b5 b5<b4 b5>c5 c5<b5 c5>c4 c4<c5 c4>c5 c5<c4 c5>b5 b5<c5 b5>b4 b4<b5`, and then `b4>c4 c4<b4`. Without that circle the maker took 18 moves, but Par is "at most 22". README.md doesn't say which of two overlapping circles is left out, so this alone would be no bug.

### For the owner to decide

1. **Should one heap of rubble stop a large ruin from being finished?** README.md gives this as a limit, but it's easy to meet, and the ticket says only that "Finish opens the ruin on the new ground". On the large ruin, one heap was refused on each of the eight crossed tiles that I tried: b3, c3, d2, d3, d4, d5, e3 and g5. A refused ruin can have an easy way round. After step 1 above and rubble on c4, Finish is refused, though step 4 reaches the same ruin in as many moves. The page doesn't show which heap is in the way, or which tiles the moves crossed.
2. **Should a maker's work be this easy to lose for good?**
   - Make some moves in the workshop, press R, which is next to T for Topple, and reload. Undo no longer brings the moves back. README.md warns of this for a game, but not for the draft.
   - Finish a court, change the draft, finish again, and press Remove on the first court. Nothing asks first, and Undo doesn't bring it back. Only a link that was kept can open it again.
3. **Should a draft that can't be read be announced, as progress is?** Make `c1>c3`, put rubble on a5, and make `c3<c1`. Cut the last two characters from the string that's saved as `columns-that-fall-upward.draft`, keeping its quotes, and reload. The workshop shows a new temple and says nothing, and the next move overwrites the old text, with no copy kept. I found no way for the page itself to damage a draft.

### What else was tried, and held

- 2,640 random workshop steps, against a model of the rules that was written for this review: sizes, columns, ground, moves, Undo, Redo, Start over and reloads. All 83 links that Finish wrote opened in a fresh browser with the same ground and drums. Each par matched a plain search, and each of the 17 refusals was of a ruin with no way home. That search gave up on 6 of these 100 ruins, so their pars weren't checked.
- Following hints to the end of a court that's too hard for the search, with reloads between them. A saved game of 1,500 moves. The large ruin made by dragging.
- Names with markup, `&`, `#`, right-to-left marks, only spaces, or 30 emoji. Links that were cut, changed or added to, and the dates 0000-01-01, 9999-12-31 and 2027-02-29.
- A draft that another tab changed, the Back button to an older page, full storage, keys pressed while a dialog is open, and a phone's screen both ways up.
- Two limits that the owner has already accepted are as README.md says. A short push east on the top of a two-drum stack topples it north. Two tabs that move at the same instant lose a save, and 20 ms apart they don't.

## 2027-01-09, second review, of commit a7970b7

One small bug, and three more questions for the owner. All were seen in the released page, in Chromium. The code hasn't changed since the review above, so its bug still stands. This one looked at the pointer, the game outside the workshop, and the earthquakes.

### Bug: stacks can hide a tile, so that no click or tap changes its ground

**Input.** In a new workshop, set Files to 8 and Height to 5. Leave white on c1, and put red on d1 and green on h1. Then:

1. Make `c1>c5 c4<c2 d1>d5 d4<d2 h1>h5 h5<h2 h5>e5`.
2. Put rubble on c3.
3. Make `d5<h5`. There are now stacks of three on c4 and d4, and one of five on d5.
4. Finish. It's refused, with "Pave the tiles that your moves crossed."
5. Choose Paving, and click or tap c3.

**The right answer.** c3 is paved. README.md says that the ground can be changed "at any time", and that Paving takes rubble away. The page has just asked for it, too.

**What it did.** The click went to d5, nothing changed, and nothing said why. No pixel of the page belongs to c3, at 1280 by 800 or at 390 by 780. The rubble can't be seen either, so the court looks paved all over while Finish asks for paving.

With step 2 left out, c3 is clear, and can't be given rubble. Of 81 taps on and round it, 79 were refused with "There's a drum on that tile.", and two put rubble on c2. The keyboard does reach c3. On a phone, the maker has to take a stack down first.

### For the owner to decide

1. **Should a drum that shows through a sheer stack be the one that's dragged?** In court 16, make `e3<f3 e3>e2 b5<b1 b5>f5 f5<b5`. The red II on e3 shows through the stack on f5. Drag it by the middle of its top to the white top on e2, and the stack topples north instead, with a mouse or a finger. The drum can be held only by a thin rim, or by its tile's corners. No hint that I tried asked for such a drum.
2. **Should the workshop work in a small, squarish window?** The toolbar keeps its height, the court gets what's left, and the page doesn't scroll. A tile is 12 pixels wide at 512 by 384, and 6 at 360 by 350, which is about half of a phone's split screen. At 320 by 256, which is 1280 by 1024 zoomed to 400%, there's no court at all, and Undo, Finish and Courts are cut off.
3. **Should there be a way back to a game that was left?**
   - Choose "Any earthquake", make some moves, and open another court. The game is saved, but Courts doesn't list it, and it has no entry in the browser's history for Back. Only its number opens it again.
   - Make some moves in a court, start over, visit the workshop, and come back. Undo no longer brings the game back. README.md warns of this only for a reload or another court.

### What else was tried, and held

- The page's par for 500 earthquakes, against a search that was written for this review: the 365 days from 2027-01-09, and 135 numbered ones. All matched, and none took a second to open. Today's earthquake is the local day's in four time zones.
- Following hints to the end of the eighteen courts and those 365 days. Each of the 2,802 hints gave the right count, and named a drum that could be held.
- A shortest way through each of the eighteen courts and 20 earthquakes, by dragging and by clicking on the drums where they're drawn, with a mouse and with a phone's touch. All 1,028 gestures made the move that was meant.
- About 10,000 random steps in two tabs with the animation on, with keys, dialogs and reloads in the middle of drags and flights. Nothing crashed, and whenever the drums were checked at rest, they were drawn in their places.
- Hand-written addresses of up to 24,000 moves, and a draft with 1,500 changes of ground. Each opened within a second.
- Names with a byte order mark, a NUL, half of an emoji or 70,000 characters. Addresses with broken `%` escapes, huge numbers or two courts.
- Storage that's denied, a frozen tab that wakes after another has saved, a slow script, dark mode and forced colors. Keys after the focused button is disabled or gone, and a double tap on Remove.
