# Reviews

## 2027-01-09, of commit 50c7b1c

One bug, and three questions for the owner. All were seen in the built page, in Chromium.

Below, "the large ruin" is case 6 of TICKET.md before its ground is changed. That's a court of 7 by 7 with columns of five drums, white on a1, red on d1 and green on g1, after `g1>g5 g2<g3 g4<g5 d1>d5 g4>g5 d3<d5 g4<g5 d3>b3 d3<d1 d3>f3 b3<c3 b3>b4 g4>g3 g2>f2 b4<b3 f3<d3`.

### Bug: Finish is refused though the rubble blocks only a circle

**Input.** Make the large ruin, and then:

1. Walk the red stack from b4 to c5, by way of c4: `b4>c4 c4<b4 c4>c5 c5<c4`.
2. Walk it back, without Undo: `c5>c4 c4<c5 c4>b4 b4<c4`. Every drum is where it was before step 1.
3. Put rubble on c4.
4. Walk the stack to c5 by way of b5: `b4>b5 b5<b4 b5>c5 c5<b5`. Moves is 28.
5. Finish.

**The right answer.** The court opens, with Par "at most 20". Steps 1 and 2 are a circle, and no other move crosses c4. README.md says that "rubble or water which blocks only a circle leaves the maker's way back". With steps 1 and 2 left out, the very same ground and drums do open, with that par.

**What it did.** After two seconds it refused, with "No way was found to restore the temple on this ground. Pave the tiles that your moves crossed." Following that advice takes away the rubble that the maker wanted.

**Par can keep such a circle too,** with no rubble. Make the large ruin, the circle `b4>b5 b5<b4 b5>c5 c5<b5 c5>c4 c4<c5 c4>c5 c5<c4 c5>b5 b5<c5 b5>b4 b4<b5`, and then `b4>c4 c4<b4`. Without that circle the maker took 18 moves, but Par is "at most 22". README.md doesn't say which of two overlapping circles is left out, so this alone would be no bug.

### For the owner to decide

1. **Should one heap of rubble stop a large ruin from being finished?** README.md gives this as a limit, but it's easy to meet, and the ticket says only that "Finish opens the ruin on the new ground". On the large ruin, one heap was refused on each of the eight crossed tiles that I tried: b3, c3, d2, d3, d4, d5, e3 and g5. A refused ruin can have an easy way round. After step 1 above and rubble on c4, Finish is refused, though step 4 reaches the same ruin in as many moves. The page doesn't show which heap is in the way, or which tiles the moves crossed.
2. **Should a maker's work be this easy to lose for good?**
   - Make some moves in the workshop, press R, which is next to T for Topple, and reload. Undo no longer brings the moves back. README.md warns of this for a game, but not for the draft.
   - Finish a court, change the draft, finish again, and press Remove on the first court. Nothing asks first, and Undo doesn't bring it back. Only a link that was kept can open it again.
3. **Should a draft that can't be read be announced, as progress is?** Make `c1>c3`, put rubble on a5, and make `c3<c1`. Cut the last two characters from the string that's saved as `columns-that-fall-upward.draft`, keeping its quotes, and reload. The workshop shows a new temple and says nothing, and the next move overwrites the old text, with no copy kept. I found no way for the page itself to damage a draft.

### What else was tried, and held

- 2,640 random workshop steps, against a model of the rules that was written for this review: sizes, columns, ground, moves, Undo, Redo, Start over and reloads. All 83 links that Finish wrote opened in a fresh browser with the same ground and drums. Each par matched a plain search, and each of the 17 refusals was of a ruin with no way home. That search gave up on 6 of these 100 ruins, so their pars weren't checked.
- Following hints to the end of a court that's too hard for the search, with reloads between them. A saved game of 1,500 moves. The large ruin made by dragging.
- Names with markup, `&`, `#`, right-to-left marks, only spaces, or 30 emoji. Links that were cut, changed or added to, and the dates 0000-01-01, 9999-12-31 and 2027-02-29.
- A draft that another tab changed, the Back button to an older page, full storage, keys pressed while a dialog is open, and a phone's screen both ways up.
- Two limits that the owner has already accepted are as README.md says. A short push east on the top of a two-drum stack topples it north. Two tabs that move at the same instant lose a save, and 20 ms apart they don't.
