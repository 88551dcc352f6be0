# Reviews

## 2027-01-08, of dfc0709

**No bug was found.** These were tried, on the built page in Chromium unless they say otherwise:

- 29 whole matches between friends, by mouse and by touch, with supplies and without, and with Undo,
  hints, snaps and reloads. On about 2,200 boards, every width, cost, figure, list, convoy and total
  agreed with a separate model of the rules, and so did each winner.
- About 2,200 random clicks and keys in two tabs, with new matches against each level in either
  role. Nothing panicked, the tabs agreed, and no figure showed on the computer's turn.
- 277 random boards on six screens, from 320 to 900 pixels wide. No tag hid a width, a cost or a
  figure. A cost's corner just touches a width of two digits.
- Full storage, damaged saves, odd chart numbers, double clicks and a held Enter.
- In tests that weren't kept, on all 9,999 charts: the amber line crossed just the bottleneck in two
  winters on each, and neither it nor the ships' routes panicked in three more.

No real phone, screen reader or other browser was tried.

### For the owner to decide

None of these breaks SPEC.md or README.md, but each could hurt a player. They were all seen between
friends, with supplies.

1. **The frost's hint can waste the night before a convoy.** On chart 165, play Harbor–Cod,
   Hare–Loon, Cod–Fox, Mink–Sea and Narwhal–Sea. On night 3 the hint is "Lock Bear–Cod for good. The
   convoy stays at 10." A snap on Gull–Krill or Mink–Narwhal would hold day 4's convoy to 8,
   whatever the captain did. README.md names this gap: if the icebreaker guards the whole
   bottleneck, the computer weighs only the six narrowest channels. The figures now make it plain
   to see, since the hint passes over every channel that has one.
2. **A double click or tap by the frost makes the captain's move too.** On chart 10, sail
   Harbor–Auk, and double-click Mink–Sea. It narrows to 3, and then the captain sails it for 4 of
   their 6 sacks. Undo gives them back.
3. **The number that rises after a move looks like a figure.** On chart 10, play Harbor–Auk and
   Mink–Sea. For two seconds Mink–Sea has a white "−1" above it, which is its change in width, and a
   violet "+3" below. Neither the key nor "How to play" explains the white one.
4. **A new match replaces an unfinished one for good, with no warning.** N and then Enter is enough.
   Undo doesn't bring the old one back.

## 2027-01-08, of 3b1312f

**Two bugs were found,** both in how the page shows the game. This review looked where the last one
didn't, on the released page in Chromium unless it says otherwise:

- A restart of the browser's GPU process, storage that's blocked or cleared, and Back to a page
  whose match had moved on in another tab.
- Windows from 280 pixels wide, larger default fonts, a phone on its side, and forced colors.
- What a screen reader is given, commands with Ctrl or Caps Lock, chart numbers in five languages,
  and double clicks on "Swap roles" and "Cast off".
- 256 hints, of which the slowest took 0.1 s, or 0.3 s with the processor slowed four times.
- In tests that weren't kept: every pair of levels on 120 more charts. With supplies, each level did
  better than the one below, in both roles and against every level. And on 770 boards where the
  frost could ice the winter in at once, the hint always did.

No real phone, screen reader or other browser was tried.

### Bugs

1. **Once the browser has reset its graphics, the chart loses its islands and keeps old highlights.**
   - *Input:* between friends, with supplies, open chart 14. Restart the GPU process, as a browser
     does after a driver's fault. Then sail Cod–Gull, wait a few seconds, and press Undo. I sent the
     DevTools command `Browser.crashGpuProcess` to a headless Chromium that was started with
     `--enable-gpu --use-angle=swiftshader --enable-unsafe-swiftshader --ignore-gpu-blocklist
     --enable-gpu-rasterization`, so that its canvas was accelerated.
   - *Right:* day 1's chart again. Just Cod–Gull, Harbor–Auk, Harbor–Bear and Bear–Cod are edged in
     violet, since README.md keeps that for moves that change the convoy. The amber line crosses
     those four alone, since SPEC.md has its widths add up to the convoy of 11.
   - *Seen:* the islands, the shores and the open sea are gone, and old frames show through new
     ones. Eight channels that have no figure are still edged in violet, such as Dunlin–Hare and
     Loon–Sea. A dimmer branch of the amber line still crosses Harbor–Cod, which is 7 wide. The
     night's blue and streaks of snow stay by day. The numbers and the lists are right. Further
     moves don't clear it, but resizing the window does.
2. **In a narrow window, the chart jumps when a number is pointed at, and a click misses it or makes
   another move.**
   - *Input:* with a mouse, set the browser's font size to Large (20 pixels), in a window that's 360
     by 800. That's as wide as 1,440 pixels at 400% zoom. On day 1 of chart 1, between friends and
     with supplies, point at the middle of Auk–Eider's number, and click.
   - *Right:* the chart stays still, and Auk–Eider is sailed. README.md says "Point at a channel to
     see what your move would do, and click to make it."
   - *Seen:* "Dunlin–Eider widened to 7, for 2 sacks". Of the 27 numbers, 16 more did nothing when
     clicked. With the pointer at rest on Harbor–Auk, the chart shakes up and down by 25 pixels,
     several times a second. Just which clicks go wrong varies with their timing.
   - With the usual font, it happens at 288 pixels wide, where a click on Harbor–Auk sailed Auk–Bear
     for a sack, but not at 300 or more. With fonts of up to 24 pixels, it didn't happen at 450 or
     more. Taps all made the right move.

### For the owner to decide

1. **A screen reader isn't told what the computer did.** On chart 1 against the deckhand, sail
   Harbor–Auk. The status says "Studying the bottleneck…" and then "Your move, as captain", but not
   that Eider–Ivory was locked. The player has to look for that in the log, after every move.
2. **With forced colors, as in a high-contrast theme, "Pick a blue number" can't be followed.** On
   chart 10, sail Harbor–Auk. Every number is black on white, and the three that the icebreaker
   guards are only a little smaller than the others.
3. **Undo announces an older move as if it were new.** On chart 1 between friends, play Harbor–Auk,
   Eider–Ivory and Auk–Dunlin, and press Undo. "Locked" rises over Eider–Ivory, which hasn't changed.
