# A Lane for the Convoy

This is a game for a web page. One player captains an icebreaker, and widens the channels between
some islands. The other plays the frost, and narrows them. The score is how many ships get from the
harbor to the sea. You can play the computer at one of three levels, or a friend at the same screen,
on any of 9,999 charts.

To start it, you need Stet, and Node 22.15 or later. Run this, and open the address that it prints:

    stet run --watch

## How to play

The number on a channel is its width, which is how many ships it can carry. Point at a channel to
preview your move, and click to make it. Tab and Enter work too, as do U for Undo, H for a hint, C
for a cold snap and N for a new match.

On a first visit you're the captain on chart 1, against the computer's deckhand. Try this:

1. The convoy is 12 ships. Point at the 2 between Eider and Ivory, and the page says "Sail
   Eider–Ivory, 2 → 5, for 2 sacks. The convoy grows to 14."
2. Click it. The log says "Eider–Ivory widened to 5, for 2 sacks", with +2, and 4 sacks of coal are
   left.
3. The deckhand narrows Auk–Dunlin to 2, and the convoy is 13.

### A match

A match is two winters of 12 days, and the icebreaker starts each in the harbor.

- **Each day, the captain** sails one channel beside the icebreaker, which gets 3 wider.
- **Each night, the frost** picks a channel that isn't beside the icebreaker. If that's 2 wide, it's
  locked for the rest of the winter, and otherwise it gets 1 narrower.
- **On days 4, 8 and 12, a convoy** sails straight after the captain's move. The captain scores as
  many ships as the widths let through at once.
- **A winter ends** after day 12, or as soon as every lane is locked. Then it's iced in, and its
  remaining convoys count 0.
- **The players swap roles** for the second winter, on a fresh copy of the chart. The larger total
  wins, and equal totals are a draw.

### Supplies

A first visit has supplies, and so does a new match unless you untick "Coal and cold snaps". They're
fresh for each winter, leftovers are worth nothing, and Undo gives back what a move spent.

- **The captain has 6 sacks of coal,** to reach an open channel that's further off. The icebreaker
  steams to its nearer end by the fewest open channels, burning a sack for each and widening none,
  and then sails it. If both ends are equally near, it starts from the one named first.
- **The frost has 2 cold snaps.** With one ready, its move counts as two nights on that channel, so
  width 3 locks and anything wider loses 2. Width 2 locks without spending the snap. Any move, Undo
  or reload puts a readied snap away, but a refused choice doesn't.

### Reading the chart

- **The amber line is the bottleneck.** Its channels' widths add up to the convoy. Of several
  equally tight lines, the page shows the one nearest the harbor, so widening it may only move it.
  Once a winter is iced in, the line runs over the locks.
- **A violet figure** says what your move on that channel would do to the convoy at once, such as +2
  or −1, and counts a readied snap. The channel is edged in violet too, even if it's also amber. One
  that you may not choose, or that would leave the convoy as it is, has no figure.
- **A pink tag** is the cost in coal of a channel that the captain can afford, and a red number is
  free. A channel that costs too much, or that locks have cut off, is refused with the reason.
- **The tag that rises after a move** has the old and new widths, such as "4 → 3", or says "Locked".
  On the chart, only a figure has a sign.

## How the computer plays

A hint is the move that the ice master would make. It readies or puts away the snap to match, and
goes if you then change the snap yourself.

**Every level** rates a move by the total that it foresees for the winter. As captain, it burns coal
only to sail a channel of the bottleneck. Its most direct move sails the bottleneck, or else ends
the fewest open channels from it. As the frost, it takes the bottleneck's channel that it rates
worst for the captain. If it may touch none of those, it weighs the six narrowest others.

**The deckhand** looks one move ahead, and never uses a snap. It spends coal just when that grows
the convoy at once and no free move does, and then takes the largest gain at the least cost.
Otherwise it takes the most direct free move. But it gives a beginner some chances. On days 3, 6, 9
and 12 it takes the least direct free move, and on nights 3, 6 and 9 the widest of the channels that
it weighs.

**The pilot** looks two days ahead, and **the ice master** three with supplies or four without. As
captain, they take the move that they rate highest, even if it turns away from the bottleneck. A tie
goes to the cheapest, and then to the most direct. As the frost, they rate each channel with a snap
too, and keep the snap on a tie.

**On night 11, the ice master** weighs every move that the frost may make instead. It takes the one
that leaves the smallest last convoy after the captain's best reply. A tie goes to the bottleneck,
then to keeping the snap, and then to the narrowest channel. That night's hint also says the most
ships that can then sail on day 12.

## Fine points of the page

**The lists.** The channels with figures are listed beside the chart, with their widths and the
largest change first. Ties are in the chart's order, as is the bottleneck's own list. There are no
figures on the computer's turn, while a convoy sails, or once a winter is over.

**The keyboard's focus.** A number that has the focus shows its preview whenever it can be chosen,
unless it only has the focus from a click or a tap. Pointing at another move previews that one,
until the pointer leaves or the keyboard goes to another number. If a number has the focus when you
ask for a hint, the focus moves to the hinted one.

**Double clicks.** For half a second after a move by click or tap, another on that channel, or
within 10 pixels of that spot, does nothing and shows no refusal. Undo ends the wait, and so does a
move by click or tap on another channel. The keyboard never waits.

**The chart.** It stays still as previews and turns come and go, and each preview can be read in
full, in any window from 280 pixels wide and with fonts of up to 24. It shows just the current
board, and comes back by itself if the browser resets its graphics.

**The icebreaker.** It's seen to follow its route, and only along open channels. Where neither that
nor one channel will bring it to its place, as after quick moves, a lock on the route ahead or an
undone swap, it simply appears there. The computer's frost waits for it to steam to its channel.

**Screen readers.** One is told each of the computer's moves once, in the log's words, as in
"Eider–Ivory locked. The convoy is 10." That doesn't move the focus, and works while a dialog is
open. Undo and a reload announce no move. Each number is read out with its cost and its figure.

**Saving.** The browser keeps the match, and every tab shows it and can play on. A tab that hasn't
heard of another's move never saves over it, and catches up instead. A match that was saved before
there were supplies has none, and any moves that it made after being iced in don't count, for Undo
either.

## Known limits

- Stet's pages are experimental. This one has only been tried in Chromium, and never on a real phone
  or with a real screen reader.
- A new match replaces an unfinished one without warning, and Undo doesn't bring that back.
- The last move's tag rises again after Undo or a reload, as if that move were new.
- The computer and the hints can miss a better move. Between friends on chart 165, play Harbor–Cod,
  Hare–Loon, Cod–Fox, Mink–Sea and Narwhal–Sea. The icebreaker guards the whole bottleneck, and the
  hint leaves the convoy at 10, though a snap on Gull–Krill would hold day 4's to 8.
- With forced colors, as in a high-contrast theme, the numbers lose their red and blue, so it's hard
  to see which can be chosen.
- The chart shifts when the last night begins and ends, since its hint needs more room, and at a
  winter's end. The page also scrolls if the focus goes to a number that's out of sight.
- The corners of two tags can touch on the tightest chart at 320 pixels wide, and a cost can touch a
  width of two digits. At 280 pixels with a font of 24, the page can scroll a little sideways.
- A tab that missed a sailing day's move scores that convoy as it catches up, but may not show it
  sail.

## What's proved

These hold for any channels between up to 16 places that start with a lane to the sea, after any
moves, and with supplies or without. They're about what the game works out, and not what it shows.

- **The convoy** is the largest whole number of ships that can be sent with no channel carrying more
  than its width, and no ship appearing or vanishing. The search for it always ends.
- **The bottleneck** is all the open channels that cross the tightest line nearest the harbor, and
  their widths add up to the convoy. Neither is ever out of date. Narrowing or locking one of those
  channels always costs ships, and widening any other gains none on that move.
- **The moves** that are allowed, what each does and spends, and when a winter scores and ends, are
  just as in "A match" and "Supplies". What's spent and what's left always add up to what a winter
  began with. The captain's move never shrinks the convoy, the frost's never grows it, and the
  icebreaker is never shut in.
- **A preview and a line of the log** have the move's true widths, convoy and cost. The icebreaker's
  route leads from where it was to where it is, and never passes a lock.
- **The figures** are exact, for just the allowed moves that change the convoy, and in the list's
  order. The captain's are all gains, and the frost's are losses of no more ships than there are.
- **A match** plays and logs each allowed choice, and takes one swap, at the end of the first
  winter. Anything else is refused, and changes nothing. Both captains get the same start, and a
  convoy stays with the one who sent it. The totals, the winner and the words of the result are
  right. A computer opponent has just the days of one winter and the nights of the other.
- **The computer** picks an allowed move whenever there is one. Given its ratings, each level
  chooses as in "How the computer plays", but for the three choices that are listed below. On night
  11, no move holds the last convoy lower than the ice master's, and the most ships that it works
  out are just what the best reply sends, or 0 if it ices the winter in.

The proofs don't rule out a panic, or say that anything else finishes. Some indexes and sums are
checked at run time. So are that a chart starts with a lane, that the computer has a move, that the
captain has a reply on day 12, that a route can be traced, that the amber line reaches the south
shore, and that each drawn ship has a way on to the sea.

## What's only tested

- **All that the page shows and does** is only tested. That covers the controls, "Reading the chart"
  and every fine point, as well as readying a snap, a refusal's reason, whose turn the page waits
  for, and which steps it saves, replays and undoes. So is that it makes the move that it previewed,
  and that a hint is the ice master's move.
- **The canvas** is tested for an amber line that crosses just the bottleneck and bars every lane,
  for ships that number the convoy and crowd no channel, and for an icebreaker that's always afloat.
- **The layout** is tried at seven widths and three font sizes, with every preview of a day and two
  nights. That no figure covers a width or a cost is tried on four charts.
- **All 9,999 charts** are tested for channels that don't cross, for room for their islands, and for
  too many channels for the frost to run out of moves. A checksum pins their channels, since a saved
  match depends on them.
- **The computer's ratings** are compared with a plain search. A higher level scores more as
  captain, and with supplies does better in both roles. Each pair of levels has its total pinned,
  with supplies and without.
- **Three of its choices** aren't proved: which gain the deckhand spends coal on, which channel it
  takes on nights 3, 6 and 9, and which one any frost takes if the whole bottleneck is guarded.
- **A few one-line definitions** are shared by the claims and the code, such as whether a channel
  touches a place or crosses a line, whether a move grows the convoy, how far a level looks ahead,
  and how "3 ships" is spelled.

The computer's speed was measured by hand. The slowest hint on the first days of all the charts, and
in 1,600 whole winters, took a quarter of a second in Chromium on a server.

## The code

    stet test --scripts # runs the tests, and needs Chromium too
    stet prove          # proves the claims
    stet release        # writes the site to site/dist

The scripts in test/ drive the built page, for what a page test can't do to a browser, such as
ending its GPU process. **When they're run as root, they start Chromium without its sandbox.**

The code is in site/src, with each file's tests beside it, and the longer proofs in site/src/proofs.
The tests share fixtures.tests, and those that open the page also share page_helpers.tests.

| Part | Files |
|-|-|
| The rules | network says what a convoy is, survey finds the largest, and passage measures the icebreaker's way. Then winter, figures and game |
| The computer's play | opponent picks the rules of deckhand, planner or last_night. The first two use shortlist, steering and search |
| The map | chart, lands, scenery, voyage and point |
| The canvas | easel, brush, backdrop, waterways, vessels, motion and picture |
| The state | session has the saved match. choice, pointer and focus have a person's turn, computer takes its own, and convoy is the one under way |
| The views | app, announcer, board, turn, supplies, calendar, panels, toolbar, dialogs, new_match, help and words |

The page uses Stet's look, icons, dialog, toasts, shortcuts and data_table. It leaves out tooltips,
since one would cover the channels round the move that it describes. It leaves out extra/undo, since
a match is saved as its list of moves, and shortening that list still works after a reload. The
channels beside the chart are plain lists and not data_tables, since they have one order and no
headings. The computer's moves aren't announced by toasts, since those would cover a phone's chart.
