# Columns That Fall Upward

This is a puzzle that's played in a web page. Ancient columns were stacked from stone cylinders called drums, and here the drums lie all over a ruined court. You topple stacks into lines, and make lines rise into stacks as if a fall were being rewound. The temple is restored when every column stands on the base of its own stone, with drum I lowest and the carved top uppermost. The aim is to do that in as few moves as you can.

There are eighteen courts that teach the game, an earthquake of the day and 9,999 numbered earthquakes, and you can make courts of your own. Each court has an address that you can share.

## Start it, and restore a court

You need Stet, the language that the page is written in, and Node 22.15 or later. Run this in the project's folder:

    stet run --watch

Then open http://127.0.0.1:8080/?court=3. Three white drums lie in a row, and their empty base is at the back of the court.

1. Drag drum I, at the right end of the row, onto the carved top at the left end. The row rises there into a stack that's upside down.
2. Drag that stack toward the base. It falls in a line, and drum I lands on the base.
3. Drag the carved top onto drum I. The line rises again, and this time it's the right way up.

The page says "Restored in 3 moves" and gives you three stars. To begin with the first court, choose it in Courts.

## How to play

There are two kinds of move. In both, the bottom drum stays where it is, so a lone drum moves only as part of a line.

- **You topple a stack** by dragging it north, east, south or west, or toward one of the badges that show where its top can land. A stack falls whole. The edge, rubble, water or any drum in its way leaves it no room.
- **You raise a line** by dragging the drum at one end of it to the other, and it rises where you let go. A line is two or more lone drums on neighboring tiles of one row or file, and a standing stack breaks it. Any stretch of a line may rise, on either of its ends.

Stones may be mixed in a stack, and any drum may rest on any base along the way. A restored temple can't be toppled, except in the workshop, but Undo and starting over still work.

In place of dragging, you can click a drum and then where it should go, or use the arrow keys and Enter. Z is Undo, Y is Redo, R starts over, H gives a hint, C lists the courts, M mutes and ? explains it all. Ctrl+Z and Ctrl+Shift+Z are Undo and Redo too. A key that's still held when the result appears doesn't press its buttons.

### Par, Undo and hints

Par is the fewest moves that restore a court, and it earns three stars. Up to three more moves earn two, and any other finish earns one. Hints and Undo are free.

Undo goes back up to 1,000 steps, and it also brings back a game that was started over. Choosing the court that's already open only closes the list, unless that court is restored, in which case it starts afresh.

A *way* is a list of moves that restores the temple, and a *circle* is a run of moves that ends with every drum where it began. A hint always shows a move, and says how many it takes from there. It comes from a search for a shortest way, which gives up after 250,000 positions. The hint then says "at most", and may retrace your steps, leaving out their circles as Finish does in the workshop. Its number is never more than par plus your moves, and it goes down each time that you make the hinted move and ask again, even after a reload.

### What's saved

Best scores and unfinished games are kept in the browser. If two tabs play the same court, the game that moved last is the one that's kept.

The page has two notices for when something is wrong. Each stays until you make a move, change a game in any other way, or open another court or the workshop.

- If what's saved can't be read, the game starts afresh and says so, even after a reload. The old text is kept under the key `columns-that-fall-upward.unread`.
- If an address names a court that can't be found, the page opens the court that a plain visit would, and says "That link doesn't name a court." The address becomes that of the court that opened, so a reload doesn't say it again.

### Small windows

In any window from 320 by 256 up, the court has at least 200 by 200 pixels. The toolbar goes beside it in a short window that's wide enough, and the page scrolls up and down only if they still don't fit. A finger then scrolls by the toolbar or the heading, or in a narrow window by the sea. Dragging a drum never scrolls the page.

## The rules that must always hold

The first four are the brief's rules for a move. The last three are about the workshop, which the next section describes.

1. Falling and rising keep the drums in order, with the nearest one at the bottom.
2. No drum is created or lost.
3. A rise gathers only an unbroken line.
4. A fall is refused if there's no room for it.
5. Every address, old or new, always opens the same court, since links are shared and scores are saved under it. A made court's address opens just the ground and drums that the workshop showed at Finish. If it's cut short, or has one character changed, it never passes for another court's.
6. Progress that was saved earlier still opens.
7. "It can't be done in fewer." is only said when it's true.
8. Every made court that opens can be restored within its par, even from a hand-written address.
9. Changing the ground never moves a drum, and never changes Moves.
10. Ground that blocks only a circle never stops Finish, and paving all the marked tiles always clears the maker's way back.

## Making a court

"Make a court", in Courts, opens the workshop. There you build a temple, ruin it, and send its address to a friend. The keys 1 to 6 choose what to put on a tile, T is Topple and F is Finish.

### Building and ruining

A court has 3 to 8 files and rows. Its back row has one to three columns of different stones, which are all 2 to 5 drums high. Choose a stone and then a tile to put its column there, or choose its own base to take it away. A change that would cover or cut off a base, or leave no column, is refused. A column clears the tile that it's put on, and a tile that's cut off comes back paved.

With Topple chosen, you can make up to 50 moves by the game's own rules. Size, height and columns can be changed only before the first move. Start over returns there, and keeps the ground as it now is. Undo and Redo cover both building and ruining.

You can change the ground at any time, even after the fiftieth move, and later moves meet the new ground. Rubble or water goes on any tile with no drum and no base, and Paving takes either away. Each change is one step for Undo and Redo. The brush stays chosen until Undo or Redo changes the moves and leaves some. While it's Rubble, Water or Paving, the ground shows through the drums, and a click or a tap means the tile whose floor is under it, whatever stands in front.

There's one draft, which all tabs share, and it's kept apart from the games. The draft and its name outlast a reload, another court and Finish. The workshop's address is `?workshop`, so a reload stays there.

### Finishing

Finish asks for a name, and opens the ruin as a court to play. A name has up to 30 characters, which are counted as Unicode code points so that no browser counts them differently.

Finish needs a way to restore the ruin. It first tries the maker's own way back, which is their moves run backward without circles. Circles may overlap, so it leaves out whichever ones give the shortest way on the present ground. If the ground blocks every such way, it runs the hints' search for another, which may be longer than 50 moves. If that finds none, Finish is refused and the draft is kept.

A refused Finish marks the rubble and water that the moves crossed, circles included, and asks for them to be paved. The marks are drawn over the drums, and a screen reader hears them as a list and in each tile's name. They follow the ground, so one goes when its tile is paved, and a crossed tile that's blocked again is marked again. They all go when the moves change, on a reload, or on leaving the workshop.

### Sharing and playing a made court

Copy link copies the court's address. That holds the temple on its last ground, the name, and the way that Finish found. The moves can't be read at a glance, but they're no secret.

A made court's par is the fewest moves, if the search finds them. Otherwise it's "at most" the length of the way in its address. No address is trusted for its par, so the search runs when the court is opened. You can play meanwhile, though Par shows "…", and a hint or a result waits for it. An older link may hold a longer way than Finish now writes for the same draft, and it keeps its own par and scores.

Courts lists the made courts that were finished or opened here, the latest first. They don't count toward the 54 stars. Remove asks first, and neither a double click nor a held key answers. It takes the court off the list, and keeps its score and game. The court is listed again whenever it's opened, as it is by a plain visit if it was played last.

## Limits

- **Earthquakes may repeat,** since addresses have to stay as they are. Of the days from 2027 to 2030, 34 repeat an earlier one, and the 9,999 numbers give 9,196 different courts.
- **Only its address reopens a numbered earthquake.** Its game is saved, but Courts doesn't list it.
- **A drag that ends on a badge means that badge,** even where it could be a short push. The top of a two-drum stack is drawn just beside its north badge, so a short push to the east topples it north if there's room. The preview shows that.
- **A drag on a sheer stack holds that stack,** and not the drum that shows through it.
- **A game forgets Redo, and any game that was started over,** on a reload or a visit to another court or the workshop.
- **A draft forgets some of its Undo** on a reload or a change in another tab. Undo then goes back through its moves and the changes of ground among them. It doesn't go through what was built before the first move, or bring back the moves from before Start over.
- **Two tabs that save at nearly the same moment may lose one save,** even in different courts, since everything but the draft is kept as one value.
- **A draft that can't be read is replaced without notice.**
- **Finish may refuse a large ruin that could be restored,** if the ground blocks the maker's way back and the search gives up.
- **A long list of made courts is slow to open,** since each card replays its maker's moves. A hundred of the largest take about a second.
- **A slow second tap can answer Remove's question.** Taps 450 ms apart count as two, so the second presses any button that it lands on.
- **A held Escape closes Courts as well as Remove's question.**
- **A browser without CSS style queries gets the stacked layout,** in which the toolbar is always below the court.

## What's proved

The proofs are about the functions behind the page, for every court and every move. That the page gives them the right court and move, draws their answers and keeps them in the browser is only tested. A move in a game is proved never to crash, short of running out of memory. Everything else, a move in the workshop included, is proved right so long as it doesn't crash.

| What's proved | In site/src |
|-|-|
| A move is made exactly when rules 3 and 4 allow it. A refused move changes nothing, and isn't counted. If a tile is blamed, it really is in the way. | court, game |
| A move keeps the drums in order (rule 1), and changes no tile outside its line. | court, game, grid |
| However long a game goes on, it has the same drums, paving and bases that it began with (rule 2), and each drum is just where the counted moves have put it. | game |
| Any move can be run backward, which puts every drum back. So no move makes a court impossible. | court |
| A court counts as restored exactly when each base has a stack of its own stone that gets thinner all the way up to a carved top, and no drum is anywhere else. | court, drums |
| Any allowed move can be asked for with two tiles: the one whose top drum is held, and the one where that drum lands. | aim |
| An unfinished game that's saved and then resumed is the very same game, move for move. After a win, the court starts afresh. | progress, notation |
| Saving a game leaves other courts' games, their best scores and the settings alone. | progress |
| Saving a game never loses a best score or makes one worse. A restored temple sets one unless there's a better one, and nothing else does. | progress |
| Saved moves, even damaged ones, are only made as far as the rules allow. | game |
| A hint follows a way that's never longer than par plus the moves made, or than any way that the search found. This rests on the court's own solution being right, which is proved for made courts and only tested for the others. | ways, circles, game, court |
| Following hints restores the temple in no more moves than the first one said. Asking again without moving never raises the number, and making the hinted move lowers it. This rests on each hint being handed the last one's way, which is only tested. | ways |
| Saving a hint's way changes no game, score or setting, and no other court's hint. | progress |
| Par or fewer earns three stars, up to three more moves earn two, and fewer moves never earn fewer stars. | rating |
| A draft's temple always has a size, height and columns that "Making a court" allows, with no base covered or cut off, and any such temple can be built. That the workshop takes each allowed change of size, height or columns is only tested. | design, draft |
| A draft takes a move exactly when the rules allow it on the ground as it now is, and fewer than 50 have been made. Its size, height and columns change only before the first move. Whatever is refused changes nothing. | draft |
| Rubble or water can go on any tile with no base and no drum, and nowhere else. Paving is never refused. Either changes just that tile, moves no drum and isn't a move. Start over stands the temple up on the same ground. | draft |
| When Finish uses the maker's own way back, it restores the temple on the ground as it now is. That way is there whenever some choice of circles to leave out keeps clear of the rubble and water, and no such choice leaves fewer moves. So it's always there if every tile that the moves crossed is paved. | draft, circles, game, court |
| The tiles to mark are just the rubble and water that the moves crossed, and once there are none, the maker's way back is clear. When the marks come and go, and how they're shown, is only tested. | draft |
| Whoever wrote its address, a made court that opens isn't restored yet, and can be restored within its par. The search never raises that par. | made, circles, levels |
| If the part of a made court's address after `court=` is cut short, or has one byte changed, it names no made court. | seal, made |
| A made court's par loses its "at most" only if it's the length of a way that the search found. "It can't be done in fewer." is said exactly when a par without "at most" is met. That no shorter way exists is only tested. | made, words |
| Listing a made court puts it on the list once, as the latest, and removing it leaves the others in order. Neither changes a score, a game or a setting. | progress |
| The page takes a made court off the list only after a question has been answered yes. That the question names that court, and can't be answered by accident, is only tested. | app |

## What's only tested

Tests check the following on chosen and generated cases, and nothing proves it.

- **Each address opens the court that it always has, with the same par.** test/addresses.stet compares fingerprints of the eighteen courts, all 9,999 numbered earthquakes and each day from 2027 to 2030. Three other days are written out in quake.tests. These run as native code, and four earthquakes are also read back from the page.
- **The address that Finish writes opens,** with the maker's name, and an "at most" par is the length of the way that Finish put there. The same script has fingerprints of what Finish writes for 200 drafts, and of the 200 addresses that it first wrote for them, which are in test/made_ids.txt. Four more are written out in made.tests and helpers.tests.
- **Finish takes the maker's own way back** when there is one, and searches for another when there isn't.
- **A par without "at most" is the fewest moves,** so it's tests that stand behind "It can't be done in fewer." Each court in that script can be restored, and the search finds no way shorter than its par. For the eighteen courts, earthquakes 1 to 12 and generated made courts, a plain search by the proved rules confirms the par too.
- **A hint without "at most" is the start of a shortest way.** The search has its own fast copy of the rules, which tests compare with the proved ones.
- **The last hint's way reaches the next hint,** across reloads, other courts and other tabs. A way that retraces a player's steps leaves out their circles.
- **Undo, Redo, starting over and choosing a court work, and a game is saved when it should be.** Two tabs take generated turns, and are compared with a plain model. They take them one after the other, so saves that overlap aren't tested.
- **The game on the page is a game of the court that's open.** This is a `tested claim` in play.stet.
- **The two notices come and go when they should,** and a held key leaves the result alone.
- **The rest of the workshop works as it's described above.** That covers what a change of size, height or columns does to the temple, Undo and Redo, how the draft is saved and shared between tabs, the made courts' cards, and Copy link.
- **Every stack shows whole.** The picture's frame is tested on every tile of the eighteen courts, 42 earthquakes and made courts of every size, and three of the tallest stacks are tested in windows of 16 sizes. Each tile of the largest and the smallest made court is clicked in windows of five sizes.
- **The court has its 200 by 200 pixels, and every control is within reach,** in 83 windows from 320 by 256 up. In three small ones, a court is made with a mouse and with a finger.
- **A click, a key or a drag means the right tiles, and the page draws, says and animates the right things.** With a ground brush, every floor of three ruins with tall stacks is clicked or tapped. The page has only been tried in Chromium.
- **The sounds play without an error,** but no test listens to them.

One rule is checked on every call: Finish reads its own address back, and opens the court only if it has just the draft's ground and drums.

## Working on it

Stet's pages are experimental, and the tests need Chromium.

    stet test              # runs the tests
    stet test --scripts    # also opens every address, in about a minute
    stet prove             # proves the claims
    stet release           # writes the site to site/dist

If a test says that an address opens another court, rule 5 is broken, so mend the code and not the test. A new way of making courts needs a new kind of address. Which made courts open depends on circles.stet. A made court's par also depends on the search's limit, and on the order in which it tries moves. So does the address that Finish writes when the maker's way is blocked.

| In site/src | |
|-|-|
| grid, drums, court, game, progress, rating | The rules |
| notation, levels, quake | The courts, and how they're written and made |
| design, brushes, draft, draft_code, draft_text, seal, made | The workshop's rules, the saved draft, and a made court's address |
| packed, solver, searching, ways, circles | The search behind pars, hints and earthquakes, the way that a hint follows, and the circles that a way leaves out |
| camera, poses, aim, words | Where things are drawn, what a gesture means, and what's said |
| play, workshop, acts, scene | The game, the draft, what can be done to either, and which of them is on the board |
| address, notice, hand, hints, pars, reply, sharing, motion, commands, saved, sound | The rest of the page's state |
| app, board, picture, toolbar, bench, finish, victory, stars, panel, atlas, help, art/ | The views |

The tests of x.stet are in x.tests. Two subjects span several files and have tests of their own, in layout.tests and paving_marks.tests. The shared helpers are in helpers.tests and page_helpers.tests. The spec functions and the tests' slow models repeat the code on purpose, so don't merge them with it. The lengths that decide the layout of a small window are explained in app.css.

The page uses Stet's look, icons, dialog, shortcuts and extra/undo. It leaves out toasts, since a refusal has to stay beside the court for as long as its mark does, and Copy link answers in that same place. It leaves out tooltips, since every button in the toolbar has its name on it, and tabs, since the workshop's brushes have no panels to show.
