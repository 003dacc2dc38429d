# Columns That Fall Upward

A puzzle, in HTML and SVG. Stone drums lie all over a ruined court. Topple stacks into lines, and make lines rise into stacks as if a fall were being rewound, until every column stands on the base of its own stone: drum I lowest, the carved top uppermost, in as few moves as you can.

There are eighteen courts that teach the game, an earthquake of the day, and 9,999 numbered ones, and you can make your own. Each has an address that you can share.

## How to play

- **Topple** a stack by dragging it north, east, south or west, or toward one of the badges that show where its top can land.
- **Raise** a line by dragging the drum at one end of it to the other. It rises where you let go.
- Or click a drum and then where it should go. The arrow keys and Enter do the same. A key that's still held when the result appears doesn't press its buttons.
- Z is Undo, Y is Redo, R starts over, H gives a hint, C lists the courts, M mutes and ? explains it all.

Par is the fewest moves that restore a court, and earns three stars. Up to three more moves earn two, and any other finish earns one. Hints and Undo are free, and Undo goes back up to 1,000 steps. It also brings back a game that was started over. A reload, or a visit to another court or the workshop, forgets that game and Redo. Choosing the court that's already open only closes the list, unless it's restored, when it starts afresh.

A hint always shows a move, and how many it takes from there. If the search can't find a shortest way, the hint says "at most", and may retrace your steps, leaving out their circles as Finish does. That number is never more than par plus your moves, and it goes down each time that you make the hinted move and ask again, even after a reload.

In any window from 320 by 256 up, the court has at least 200 by 200 pixels. The toolbar goes beside it in a short window that's wide enough, and the page scrolls up and down only if they still don't fit. A finger then scrolls by the toolbar or the heading, or in a narrow window by the sea. Dragging a drum never scrolls it.

Best scores and unfinished games are kept in the browser. If two tabs play the same court, the game that moved last is the one that's kept.

If what's saved can't be read, the game starts afresh, and says so until you make a move or open another court. The old text is kept under the key `columns-that-fall-upward.unread`.

An address whose court can't be found opens the court that a plain visit would. The page says "That link doesn't name a court." until you make a move, or open another court or the workshop. The address becomes that of the court that opened, so a reload doesn't say it again.

## Making a court

"Make a court", in Courts, opens the workshop.

- **Build the temple.** It has 3 to 8 files and rows, and one to three columns of different stones on the back row, all 2 to 5 drums high. Choose a stone and then a tile to put its column there, or its own base to take it away. Any tile without a base can be rubble, water or paving. A change that would cover or cut off a base, or leave no column, is refused. A column clears the tile that it's put on, and a tile that's cut off comes back paved.
- **Ruin it.** With Topple chosen, make up to 50 moves by the game's own rules. Size, height and columns can be changed only before the first move. Start over returns there, and keeps the ground as it now is. Undo and Redo cover both stages.
- **Change the ground** at any time, even after the fiftieth move. Rubble or water goes on a tile with no drum and no base, and Paving takes either away. A change is one step for Undo and Redo, but it isn't a move, and later moves meet the new ground. The brush stays chosen, until Undo or Redo changes the moves and leaves some. While it's Rubble, Water or Paving, the ground shows through the drums, and a click or a tap means the tile whose floor is under it, whatever stands in front.
- **Finish** asks for a name, and opens the ruin as a court to play. A name has up to 30 characters, counted as Unicode code points so that no browser counts them differently.
- **The maker's own way back** is their moves run backward, without circles. A circle is a run of moves that ends with every drum where it began. Circles may overlap, so Finish leaves out whichever ones give the shortest way on the present ground.
- **If the ground blocks every such way,** Finish runs the hints' search for another, which may be longer than 50 moves. If that finds none, Finish is refused and the draft is kept, since every court that opens has to be restorable. The search can give up on a large court that does have a way.
- **A refused Finish marks the rubble and water that the moves crossed,** circles included, and asks for them to be paved. The marks are drawn over the drums, and a screen reader hears them as a list and in each tile's name. They follow the ground: one goes when its tile is paved, and a crossed tile that's blocked again is marked again. They all go when the moves change, on a reload, or on leaving the workshop.
- **Copy link** copies the court's address, which holds all of it: the temple on its last ground, the name and the maker's own way back, or the search's if that's blocked. The moves can't be read at a glance, but they're no secret.
- In the workshop, 1 to 6 choose what to put on a tile, T is Topple and F is Finish.

There's one draft, which all tabs share, and it's kept apart from the games. It outlasts a reload, another court and Finish, and so does its name. The workshop's address is `?workshop`, so a reload stays there. After a reload, or a change in another tab, Undo goes back through its moves and the changes of ground among them, but not through what was built before the first move.

A made court's par is the fewest moves, if the hints' search finds them. Otherwise it's "at most" the length of the way in its address. An older link may hold a longer way than Finish now writes for the same draft, and it keeps its own par and scores. No address is trusted for it, so the search runs when the court is opened. You can play meanwhile: Par shows "…", and a hint or a result waits for it.

Courts lists the made courts that were finished or opened here, the latest first. They don't count toward the 54 stars. Remove asks first, and neither a double click nor a held key answers. It takes the court off the list and keeps its score and game. It's listed again whenever it's opened, as it is by a plain visit if it was played last.

These must always hold:

- Every made court that opens can be restored within its par, even from a hand-written address.
- "It can't be done in fewer." is only said when it's true.
- Every address, old or new, always opens the same court, and saved progress still opens.
- A made court's address that's cut short, or has one character changed, never passes for another court's.
- Changing the ground never moves a drum, and never changes Moves.
- Ground that blocks only a circle never stops Finish.
- Paving all the marked tiles always clears the maker's way back.
- A link opens with just the ground and drums that the workshop showed at Finish.

## The rules

1. Falling and rising keep the drums in order, with the nearest one at the bottom.
2. No drum is created or lost.
3. A rise gathers only an unbroken line.
4. A fall is refused if there's no room for it.

The brief left some things open, and they were decided like this:

- The bottom drum stays where it is, in a fall and in a rise. So a lone drum moves only as part of a line.
- A stack falls whole. The edge, rubble, water or any drum in its way leaves no room.
- A line is two or more lone drums on neighboring tiles of one row or file. A standing stack breaks it. Any stretch of a line may rise, on either of its ends.
- Stones may be mixed in a stack, and any drum may rest on any base along the way.
- A restored temple can't be toppled, except in the workshop. Undo and starting over still work.

## Limits

- **Earthquakes may repeat,** since addresses have to stay as they are. 34 of the days from 2027 to 2030 repeat an earlier one, and the 9,999 numbers give 9,196 different courts.
- **A drag that ends on a badge means that badge,** even where it could be a short push. The top of a two-drum stack is drawn just beside its north badge, so a short push to the east topples it north if there's room. The preview shows that.
- **Two tabs that save at nearly the same moment may lose one save,** even in different courts, since everything but the draft is kept as one value.
- **Finish may refuse a large ruin that could be restored,** if the ground blocks the maker's way back and the search gives up. Paving the marked tiles always mends that.
- **A drag on a sheer stack holds that stack,** and not the drum that shows through it.
- **A reload forgets a draft's moves from before Start over,** so Undo no longer brings them back.
- **A draft that can't be read is replaced without notice.**
- **Only its address reopens a numbered earthquake.** Its game is saved, but Courts doesn't list it.
- **A visit to the workshop forgets a game that was started over.**
- **A long list of made courts is slow to open,** since each card replays its maker's moves. A hundred of the largest take about a second.
- **A browser without CSS style queries gets the stacked layout,** so in a short window its page scrolls.
- **A slow second tap can answer Remove's question.** Taps 450 ms apart count as two, so the second presses any button that it lands on.
- **A held Escape closes Courts as well as Remove's question.**

## What's proved

The proofs are about the functions behind the page, for every court and every move. That the page gives them the right court and move, draws their answers and keeps them in the browser is only tested. A move in a game is proved never to crash, short of running out of memory. Everything else, a move in the workshop included, is proved right so long as it doesn't crash.

A "way" is a list of moves that restores the temple.

| What's proved | In site/src |
|-|-|
| A move is made exactly when rules 3 and 4 allow it. A refused move changes nothing, and isn't counted. If a tile is blamed, it really is in the way. | court, game |
| A move keeps the drums in order (rule 1), and changes no tile outside its line. | court, game, grid |
| However long a game goes on, it has the same drums, paving and bases that it began with (rule 2), and each drum is just where the counted moves have put it. | game |
| Any move can be run backward, which puts every drum back. So no move makes a court impossible. | court |
| A court counts as restored exactly when each base has a stack of its own stone that gets thinner all the way up to a carved top, and no drum is anywhere else. | court, drums |
| Any allowed move can be asked for with two tiles: the one whose top drum is held, and the one where that drum lands. | aim |
| An unfinished game that's saved and then resumed is the very same game, move for move. After a win, the court starts afresh. | progress, notation |
| Saving a game leaves other courts' games, their best scores and the settings alone. | progress |
| Saving a game never loses a best score or makes one worse. A restored temple sets one unless there's a better one, and nothing else does. | progress |
| Saved moves, even damaged ones, are only made as far as the rules allow. | game |
| A hint follows a way that's never longer than par plus the moves made, or than any way that the search found. This rests on the court's own solution being right, which is proved for made courts and only tested for the others. | ways, game, court |
| Following hints restores the temple in no more moves than the first one said. Asking again without moving never raises the number, and making the hinted move lowers it. This rests on each hint being handed the last one's way, which is only tested. | ways |
| Saving a hint's way changes no game, score or setting, and no other court's hint. | progress |
| Par or fewer earns three stars, up to three more moves earn two, and fewer moves never earn fewer stars. | rating |
| A draft's temple always has a size, height and columns that "Making a court" allows, with no base covered or cut off, and any such temple can be built. That the workshop takes each allowed change of size, height or columns is only tested. | design, draft |
| A draft takes a move exactly when the rules allow it on the ground as it now is, and fewer than 50 have been made. Its size, height and columns change only before the first move. Whatever is refused changes nothing. | draft |
| Rubble or water can go on any tile with no base and no drum, and nowhere else. Paving is never refused. Either changes just that tile, moves no drum and isn't a move. Start over stands the temple up on the same ground. | draft |
| When Finish uses the maker's own way back, it restores the temple on the ground as it now is. That way is there whenever some choice of circles to leave out keeps clear of the rubble and water, and no such choice leaves fewer moves. So it's always there if every tile that the moves crossed is paved. | draft, circles, game, court |
| The tiles to mark are just the rubble and water that the moves crossed, and once there are none, the maker's way back is clear. When the marks come and go, and how they're shown, is only tested. | draft |
| Whoever wrote its address, a made court that opens isn't restored yet, and can be restored within its par. The search never raises that par. | made, ways |
| If the part of a made court's address after `court=` is cut short, or has one byte changed, it names no made court. | seal, made |
| A made court's par loses its "at most" only if it's the length of a way that the search found. "It can't be done in fewer." is said exactly when a par without "at most" is met. That no shorter way exists is only tested. | made, words |
| Listing a made court puts it on the list once, as the latest, and removing it leaves the others in order. Neither changes a score, a game or a setting. | progress |
| The page takes a made court off the list only after a question has been answered yes. That the question names that court, and can't be answered by accident, is only tested. | app |

## What's only tested

- That an address opens the court that it always has, with the same par. test/addresses.stet compares fingerprints of the eighteen courts, all 9,999 numbered earthquakes and each day from 2027 to 2030. Three other days are written out in quake.tests. These run as native code, and four earthquakes are also read back from the page.
- That the address which Finish writes opens, with the maker's name, and that an "at most" par is the length of the way that Finish put there. The same script has fingerprints of what Finish writes for 200 drafts, and of the 200 addresses that it first wrote for them, which are in test/made_ids.txt. Four more are written out in made.tests and finish.tests.
- That Finish takes the maker's own way back when there is one, and searches for another when there isn't.
- That each court in that script can be restored, and that the hints' search finds no way shorter than its par. So that "It can't be done in fewer." is true rests on tests. For the eighteen courts, earthquakes 1 to 12 and generated made courts, a plain search by the proved rules confirms the par too.
- That a hint without "at most" is the start of a shortest way. The search has its own fast copy of the rules, which tests compare with the proved ones. It gives up after 250,000 positions.
- That the last hint's way reaches the next hint, across reloads, other courts and other tabs, and that a way which retraces a player's steps leaves out their circles.
- The notices that progress couldn't be read and that a link names no court, and that a held key leaves the result alone.
- What a change of size, height or columns does to the temple, the workshop's Undo and Redo, how the draft is saved and shared between tabs, the made courts' cards, and Copy link.
- That every stack shows whole. The picture's frame is tested on every tile of the eighteen courts, 42 earthquakes and made courts of every size, and three of the tallest stacks in windows of nine sizes. Each tile of the largest and the smallest made court is clicked in windows of five sizes.
- That the court has its 200 by 200 pixels and every control is within reach, in 83 windows from 320 by 256 up. In three small ones, a court is made with a mouse and with a finger.
- Undo, Redo, starting over, choosing a court, and when a game is saved. Two tabs take generated turns, and are compared with a plain model. They take them one after the other, so saves that overlap aren't tested.
- That the game on the page is a game of the level that's open, which is a `tested claim` in play.stet.
- Which tiles a click, a key or a drag means, what's drawn and said, the animation and the layout. With a ground brush, every floor of three ruins with tall stacks is clicked or tapped. The page has only been tried in Chromium.
- The sounds play in the tests without an error, but no test listens to them.

One rule is checked on every call: Finish reads its own address back, and opens the court only if it has just the draft's ground and drums.

## Working on it

It's written in Stet, whose pages are experimental. It needs Node 22.15 or later, and its tests need Chromium.

    stet run --watch       # serves it at http://127.0.0.1:8080
    stet test              # runs the tests
    stet test --scripts    # also opens every address, in about a minute
    stet prove             # proves the claims
    stet release           # writes the site to site/dist

An address must always open the same court, since links are shared and scores are saved under it. If a test says that one has changed, mend the code. A new way of making courts needs a new kind of address. A made court's par also depends on the search's limit, and on the order in which it tries moves. So does the address that Finish writes when the maker's way is blocked.

| In site/src | |
|-|-|
| grid, drums, court, game, progress, rating | The rules |
| notation, levels, quake | The courts, and how they're written and made |
| design, brushes, draft, draft_code, draft_text, seal, made | The workshop's rules, the saved draft, and a made court's address |
| packed, solver, searching, ways, circles | The search behind pars, hints and earthquakes, the way that a hint follows, and the circles that a way leaves out |
| camera, poses, aim, words | Where things are drawn, what a gesture means, and what's said |
| play, workshop, scene, hand, hints, pars, reply, sharing, motion, commands, saved, sound | The page's state |
| app, board, picture, toolbar, bench, finish, victory, stars, panel, notice, atlas, help, art/ | The views |

The page uses Stet's look, icons, dialog, shortcuts and extra/undo. It leaves out toasts, since a refusal has to stay beside the court for as long as its mark does, and Copy link answers in that same place. It leaves out tooltips, since every button in the toolbar has its name on it, and tabs, since the workshop's brushes have no panels to show.
