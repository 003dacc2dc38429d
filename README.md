# Columns That Fall Upward

A puzzle, in HTML and SVG. Stone drums lie all over a ruined court. Topple stacks into lines, and make lines rise into stacks as if a fall were being rewound, until every column stands on the base of its own stone: drum I lowest, the carved top uppermost, in as few moves as you can.

There are eighteen courts that teach the game, an earthquake of the day, and 9,999 numbered ones. Each has an address that you can share.

## How to play

- **Topple** a stack by dragging it north, east, south or west, or toward one of the badges that show where its top can land.
- **Raise** a line by dragging the drum at one end of it to the other. It rises where you let go.
- Or click a drum and then where it should go. The arrow keys and Enter do the same.
- Z is Undo, Y is Redo, R starts over, H gives a hint, C lists the courts, M mutes and ? explains it all.

Par is the fewest moves that restore a court, and earns three stars. Up to three more moves earn two, and any other finish earns one. Hints and Undo are free, and Undo goes back up to 1,000 steps. It also brings back a game that was started over. A reload, or a visit to another court, forgets that game and Redo. Choosing the court that's already open only closes the list, unless it's restored, when it starts afresh.

Best scores and unfinished games are kept in the browser. If two tabs play the same court, the game that moved last is the one that's kept.

If what's saved can't be read, the game starts afresh, and says so until you make a move or open another court. The old text is kept under the key `columns-that-fall-upward.unread`.

## The rules

1. Falling and rising keep the drums in order, with the nearest one at the bottom.
2. No drum is created or lost.
3. A rise gathers only an unbroken line.
4. A fall is refused if there's no room for it.

The brief left some things open, and they were decided like this:

- The bottom drum stays where it is, in a fall and in a rise. So a lone drum moves only as part of a line.
- A stack falls whole. The edge, rubble, water or any drum in its way leaves no room.
- A line is two or more lone drums on neighboring tiles of one row or file. A standing stack breaks it. Any stretch of a line may rise, on either of its ends.
- Stones may be mixed in a stack, and any drum may rest on any base along the way.
- A restored temple can't be toppled. Undo and starting over still work.

## Questions for the owner

- **Should earthquakes be allowed to repeat?** The page promises "a new one each day", but 34 of the days from 2027 to 2030 repeat an earlier one. The first is 2027-02-11, which is the court of 2027-01-02. The 9,999 numbers give 9,196 different courts. Ending that would change the courts behind addresses, so it needs a new kind of address.
- **Should a hint search for longer?** In court 18 it can give up after just two stray moves, such as `b2<a2 e3<e2`, and it gave up in 9 of 20 tries after five random ones. A higher limit costs a phone time and memory.
- **Should a game that was started over be kept for longer?** Undo brings it back only until the page is reloaded or a court is chosen, even the one that's already open. The same goes for Redo.
- **Which should win, a push or a badge?** The top of a two-drum stack is drawn just beside its north badge. So if there's room to the north, a push to the east of less than about three quarters of a tile topples it north. The preview shows that. If the push won, the top couldn't be dragged to that badge.
- **Should each court be saved by itself?** Everything is kept as one value. So if two tabs save at nearly the same moment, one save can be lost, even in different courts. And if the value can't be read, all progress starts afresh without a word, though the old text is kept under another key. Splitting it means moving what players have saved.

## What's proved

These hold for every court and every move. Making a move never panics, short of running out of memory. The other claims say nothing about a call that does.

| What's proved | In site/src |
|-|-|
| A move is made exactly when rules 3 and 4 allow it. A refused move changes nothing, and isn't counted. If a tile is blamed, it really is in the way. | court, game |
| A move keeps the drums in order (rule 1), and changes no tile outside its line. | court, game, grid |
| However long a game goes on, it has the same drums, paving and bases that it began with (rule 2), and each drum is just where the counted moves have put it. | game |
| Any move can be run backward, which puts every drum back. So no move makes a court impossible. | court |
| A court counts as restored exactly when each base has a stack of its own stone that gets thinner all the way up to a carved top, and no drum is anywhere else. | court, drums |
| Any allowed move can be asked for, by the tile that's held and the tile where its top drum lands. | aim |
| An unfinished game that's recorded and then resumed is the very same game, move for move. After a win, the court starts afresh. This needs a court of at most 8 by 8 tiles, and every level's is proved to be one. | progress, notation |
| Recording a game leaves other courts' games, their best scores and the settings alone. | progress |
| Recording a game never loses a best score or makes one worse. A restored temple sets one unless there's a better one, and nothing else does. | progress |
| Saved moves, even damaged ones, are only made as far as the rules allow. | game |
| Par or fewer earns three stars, up to three more moves earn two, and fewer moves never earn fewer stars. | rating |

The proofs stop at those functions. That the page calls them with the right court, id and move, and draws their answers, is only tested. So is the trip through JSON and the browser's storage.

## What's only tested

- That an address opens the court that it always has, with the same par. test/addresses.stet compares fingerprints of the eighteen courts, all 9,999 numbered earthquakes and each day from 2027 to 2030. Three other days are written out in quake.tests. These run as native code, and four earthquakes are also read back from the page.
- That each court in that script can be restored, and that the hints' search finds no way shorter than its par. For the eighteen courts and earthquakes 1 to 12, a plain search by the proved rules confirms the par too.
- That a hint is the start of a shortest way. The search has its own fast copy of the rules, which tests compare with the proved ones. It gives up after 250,000 positions, and says so.
- Undo, Redo, starting over, and when a game is saved. Two tabs take generated turns, and are compared with a plain model. They take them one after the other, so saves that overlap aren't tested.
- That the game on the page is a game of the level that's open, which is a `tested claim` in play.stet.
- Which tiles a click, a key or a drag means, what's drawn and said, the animation and the layout. The page has only been tried in Chromium.
- The sounds play in the tests without an error, but no test listens to them.

No rule is left to a check at run time.

## Working on it

It's written in Stet, whose pages are experimental. It needs Node 22.15 or later, and its tests need Chromium.

    stet run --watch       # serves it at http://127.0.0.1:8080
    stet test              # runs the tests
    stet test --scripts    # also opens every address, in about half a minute
    stet prove             # proves the claims
    stet release           # writes the site to site/dist

An address must always open the same court, since links are shared and scores are saved under it. If a test says that one has changed, mend the code. A new way of making courts needs a new kind of address.

| In site/src | |
|-|-|
| grid, drums, court, game, progress, rating | The rules |
| notation, levels, quake | The courts, and how they're written and made |
| packed, solver | The search behind pars, hints and earthquakes |
| camera, poses, aim, words | Where things are drawn, what a gesture means, and what's said |
| play, hand, hints, motion, commands, saved, sound | The page's state |
| app, board, picture, toolbar, victory, stars, panel, atlas, help, art/ | The views |

The page uses Stet's look, icons, dialog, shortcuts and extra/undo. It leaves out toasts, since a refusal has to stay beside the court for as long as its mark does, and tooltips, since every button in the toolbar has its name on it.
