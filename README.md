# A Lane for the Convoy

A game for a web page, drawn on a canvas. An icebreaker widens the channels between some islands,
the frost narrows them, and the score is how many ships get from the harbor to the sea. Play against
the computer at one of three levels, or against a friend at the same screen, on any of 9,999 charts.

It's written in Stet, whose pages are experimental. It has only been tried in Chromium. One limit is
known: with forced colors, as in a high-contrast theme, the numbers lose their red and blue, so it's
hard to see which can be chosen.

    stet run --watch    # serves the page, and prints its address
    stet test --scripts # needs Node 22.15 or later, and Chromium
    stet prove
    stet release        # writes the site to site/dist

## How to play

The number on a channel is its width. Point at a channel to see what your move would do, and click
to make it. Tab and Enter work too, as do U for Undo, H for a hint, C for a cold snap and N for a
new match.

A number that has the keyboard's focus shows its preview whenever it can be chosen. Pointing at
another move previews that one, until the pointer leaves or the keyboard goes to another number. If
a number has the focus when you ask for a hint, the focus moves to the hinted one. A number that was
only clicked or tapped shows no preview for having kept the focus.

- **Each day, the captain** sails one channel beside the icebreaker, which gets 3 wider.
- **Each night, the frost** picks a channel that isn't beside the icebreaker. If that's 2 wide, it's
  locked for the rest of the winter, and otherwise it gets 1 narrower. It can't lock a channel
  beside the icebreaker, which gives the captain a way to defend a narrow one.
- **On days 4, 8 and 12, a convoy** sails straight after the captain's move.
- **The bottleneck** is the amber line. Where several lines are equally tight, the page shows the
  one nearest the harbor, so widening it may only move it.
- **Iced in.** Once every lane is locked, the winter ends at once, and its remaining convoys count
  0. The line then runs over the locks.
- After a winter, the players swap roles on a fresh copy of the chart. The larger total wins.

A first visit has supplies, and so does a new match unless "Coal and cold snaps" is unticked.
They're fresh for each winter, leftovers are worth nothing, and Undo gives back what a move spent.

- **The captain has 6 sacks of coal,** and may choose any open channel within reach. The icebreaker
  steams to its nearer end by the fewest open channels, burning a sack for each and widening none,
  and then sails it. If both ends are equally near, it starts from the one named first. A channel
  beside the icebreaker is free. Each other that the captain can afford has its cost on the chart.
  One that costs too much, or that locks have cut off, is refused with the reason.
- **The frost has 2 cold snaps.** With one ready, its move counts as two nights on that channel:
  width 3 locks, and anything wider loses 2. Width 2 locks without spending the snap. Any move or
  Undo puts a readied snap away, but a refused choice doesn't.

On a person's turn, **each channel where their move would change the convoy at once** is edged in
violet, and has a figure: +2 if the convoy would grow by two ships, or −1 if it would lose one. A
channel that they may not choose, or that would leave the convoy as it is, has none.

- A list beside the chart has these channels, with their widths and figures. The largest change
  comes first, and ties are in the chart's order, as in the bottleneck's list.
- The figures follow the snap, whether a person or a hint readies it or puts it away.
- There are none on the computer's turn, while a convoy sails, or once a winter is over.
- The bottleneck keeps its amber and its own list, since its widths have to add up to the convoy,
  and those of the channels with figures needn't. A channel can have both colors.

The chart stays still as previews come and go, and each can be read in full, in any window from 280
pixels wide and with fonts of up to 24. It stays still from turn to turn too, but for the last
night, whose hint needs more room, and the winter's end. If the focus goes to a number that's out of
sight, the page scrolls to it.

A double click or tap makes one move. For half a second after a move by click or tap, another on
that channel, or within 10 pixels of that spot, does nothing and shows no refusal. Undo ends the
wait, and so does a move by click or tap on another channel. The keyboard never waits.

On the chart, a number with a sign always means a change in the convoy. The tag that rises after a
move has the channel's old and new widths, such as "4 → 3", or else says "Locked".

The icebreaker sails only along open channels, and follows its route. Where neither that nor one
channel will bring it to its place, as after quick moves, a lock on the route ahead or an undone
swap, it simply appears there. The computer's frost waits for it to steam to its channel.

A screen reader is told each of the computer's moves once, in the log's words, as in "Eider–Ivory
locked. The convoy is 10." That doesn't move the focus, and works while a dialog is open, such as
the winter's result. Undo and a reload announce no move.

The chart shows just the current board. If the browser resets its graphics, it comes back by itself.

The browser keeps the match. Every tab shows the same one, and it can be played on in any of them.
A tab that hasn't heard of another's move never saves over it, and catches up instead. A match that
was saved before there were supplies has none, and any moves that it made after being iced in don't
count, for Undo either.

## How the computer plays

A hint is the move that the ice master would make, and readies or puts away the snap to match. It
goes if you then change the snap yourself.

- **As the frost,** it strikes the bottleneck whenever it may, with one exception.
- **On night 11,** the ice master weighs every channel that the frost may choose, with and without a
  snap, and takes the move that leaves the smallest last convoy after the best reply that the
  captain can afford. A tie goes to a channel of the bottleneck, then to keeping the snap, and then
  to the narrowest. That hint also says the most ships that can then sail on day 12.
- **As captain,** the pilot and the ice master may turn away from the bottleneck. No level burns
  coal except to sail a channel of it.
- **The deckhand** makes its mistakes on days 3, 6, 9 and 12, and on nights 3, 6 and 9. It spends
  coal just when that grows the convoy at once and no free move does, but never on those days. Then
  it takes the largest gain, and the cheapest of those. It never uses a snap.
- **The pilot and the ice master** use both supplies, but spend less where they rate moves equally.
  The pilot looks two days ahead. The ice master looks three with supplies, and four without.

## What's proved

These hold for any channels between up to 16 places, if there's a lane to the sea at the start, and
after any moves, with supplies or without. They're about what the game works out. That the page
shows it is only tested.

**The convoy and the bottleneck**

- No channel carries more than its width, and no ship appears or vanishes on the way.
- The convoy is the largest whole number of ships that can be sent like that. The search for it
  always ends.
- The bottleneck is all the open channels that cross a line between the harbor and the sea, and
  their widths add up to the convoy. Of several equally tight lines, it's the one nearest the harbor.
- Narrowing or locking a channel of the bottleneck always costs ships. Widening a channel outside it
  gains none on that move.
- A board's convoy and bottleneck are never out of date. Each sailing day scores that board's
  convoy. No other day scores, but for the 0s when a winter is iced in.

**The moves**

- The allowed moves are just those in "How to play", and each changes one channel by just the amount
  given there. A lock is for good, and the icebreaker always has an open channel beside it.
- The captain's move never shrinks the convoy, and the frost's never grows it.
- The captain pays a sack for each channel on the shortest open way to the chosen channel's nearer
  end. If both ends are equally near, it's the one named first.
- A snap does just what two nights would, and is spent unless the first would lock the channel.
- Nobody spends more than 6 sacks or 2 snaps in a winter. What the log's moves spent and what's left
  always add up to those, or to none in a match without supplies.
- A preview and a line of the log have the move's true widths, convoy and cost. The icebreaker's
  route leads from where it was to where it is, and never passes a lock.
- A winter ends after day 12, or as soon as no ship can get through, and at no other time.

**The violet figures**

- A figure is exactly what that move does to the convoy, with a snap ready or without.
- Every allowed move that would change the convoy has one, and no other does.
- The largest comes first, and ties are in the chart's order.
- The captain's are all gains. The frost's are all losses, of no more ships than there are.

**The match**

- Every allowed choice is accepted, and just that one move is played and logged. The roles can be
  swapped once, at the end of the first winter. Anything else is refused, and changes nothing.
- A computer opponent has the days of one winter and the nights of the other, and the person has the
  rest. Between friends, the computer has no turn.
- Both captains start in the harbor, with the chart's first widths and fresh supplies. Each convoy
  goes to the player who's captain when it sails, and no later move or swap changes it.
- A player's total is the sum of their convoys. The match ends when both have had three, and the
  larger total wins, or else it's a draw. The words of the result give that winner and those totals.

**The computer**

- It picks an allowed move whenever there is one.
- On night 11, the ice master's frost leaves the smallest last convoy that any allowed move could,
  given the captain's best reply. Ties go as in "How the computer plays". The "most ships" in that
  night's hint is just what the best reply sends, or 0 if the move ices the winter in.
- Apart from that, the frost picks a channel of the bottleneck whenever it may. Of those, it takes
  the one that it rates worst for the captain, though the deckhand needn't on nights 3, 6 and 9.
- The pilot and the ice master rate those channels with a snap too, and keep the snap on a tie. The
  deckhand never uses one.
- As captain, the pilot and the ice master take the move that they rate highest, of the free ones
  and those that steam to the bottleneck. A tie goes to the cheapest, and then to the most direct.
  The most direct move sails the bottleneck, or else ends the fewest open channels from it.
- As captain, the deckhand spends coal just when that grows the convoy at once and no free move
  does. Otherwise it takes the most direct free move. But on days 3, 6, 9 and 12 it always takes the
  least direct free move, to give a beginner a chance.

## Where the proofs stop

- They don't rule out a panic, or say that anything but the search for a convoy finishes. Some
  indexes and sums are checked at run time, and would panic if they failed. So would the checks that
  a chart starts with a lane, that the computer has a move, that the captain has a reply to the last
  night's, that a route can be traced, that the amber line reaches the south shore, and that each
  drawn ship has a way on to the sea.
- Apart from the ice master's on night 11, they don't say that the computer's move or a hint is the
  best there is, and it may not be. How it rates a move, in either role, is only tested.
  As the frost, it weighs only the bottleneck's channels, and so can miss a better move elsewhere.
  If it may touch none of those, it weighs the six narrowest others, and which it picks isn't proved.
- They cover one step of a match at a time. Which steps the page takes, saves, replays and undoes
  is only tested, and so is its waiting for whoever has the turn.
- The claims share a few one-line definitions with the code, such as whether a channel touches a
  place or crosses a line, whether a move grows the convoy, how far a level looks ahead, and how
  "3 ships" is spelled. Those are only tested.

## What's only tested

- That the page shows its numbers and words in the right places, and all that's on the canvas.
- That the channels' figures show only on a person's turn, and not under a convoy, that they follow
  the snap, and that a screen reader is given them. That none covers a width or a cost is tried on
  four charts. On the tightest, at 320 pixels wide, the corners of two tags can touch.
- That no other number on the chart has a sign.
- That the amber line crosses the bottleneck and no other open channel, and bars every lane.
- That the ships which are drawn number the convoy, and crowd no channel. These and the line are
  tried against both a random frost and the computer's, which often locks every lane.
- That a chart's channels don't cross, that it has room for its islands, and that it has too many
  channels for the frost to run out of moves. These are tried on all 9,999 charts, and a checksum
  pins every chart's channels, since a saved match depends on them.
- That the computer's look-ahead agrees with a plain search of the same moves, that the deckhand's
  frost takes the bottleneck's widest channel on nights 3, 6 and 9, and that its captain scores more
  at a higher level. With supplies, each level does better than the one below in both roles.
- That the deckhand's coal goes for the largest gain at the least cost, and that without supplies
  the levels score what they did before there were any.
- That the icebreaker is in a pool or an open channel in every frame, however the match changes, and
  is seen to follow its route.
- Which reason a refusal gives, the costs on the chart, and readying a snap. So is that the page
  makes the move that it previewed, and so spends what it said.
- That an old save opens with no supplies, and without its moves after being iced in.
- That for someone who uses only the keyboard, Enter on a number makes the move that's previewed.
- That a hint is the ice master's move, and that the last night's gives that move's most ships.
- That the chart stays still, and that each preview fits. Every preview of a day and two nights is
  tried at seven widths, with fonts of 16, 20 and 24 pixels.
- That a double click or tap makes just the previewed move, and the half second's wait.
- That the chart comes back after a reset of the graphics. The test causes a real one, by ending
  Chromium's GPU process, though its GPU is drawn in software.
- What a screen reader is told of the computer's moves, through a whole match and in two tabs. The
  tests read the page's live regions, and no real screen reader has been tried.
- Undo, saving, playing in two tabs, the pointer, the other keys and the layout on a phone. That
  includes a move, Undo, the computer's move and a new match in a tab that has missed a save.

How long the computer takes was measured by hand. The slowest hint that was found, on the first days
of all 9,999 charts and in 1,600 whole winters, took a quarter of a second in Chromium on a server.

## The code

It's in site/src, with each file's tests beside it, and the longer proofs in site/src/proofs. The
scripts in test/ drive the built page, for what a page test can't do to a browser.

| Part | Files |
|-|-|
| The rules | network says what a convoy is, survey finds the largest, and passage measures the icebreaker's way. Then winter, figures and game |
| The computer | opponent and last_night |
| The map | chart, lands, scenery, voyage and point |
| The canvas | easel, brush, backdrop, waterways, vessels, motion and picture |
| The state | session and focus |
| The views | app, announcer, board, turn, supplies, calendar, panels, toolbar, dialogs, new_match, help and words |

The page uses Stet's look, icons, dialog, toasts, shortcuts and data_table. It leaves out tooltips,
since one would cover the channels round the move that it describes. It leaves out extra/undo, since
a match is saved as its list of moves, and shortening that list still works after a reload. The
channels beside the chart are plain lists and not data_tables, since they have one order and no
headings. The computer's moves aren't announced by toasts, since those would cover a phone's chart.
