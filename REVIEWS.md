# Reviews

## 2027-01-08, of dfc0709

**No bug was found.** These were tried, on the built page in Chromium unless they say otherwise:

- 29 whole matches between friends, by mouse and by touch, with supplies and without, and with Undo,
  hints, snaps and reloads. On about 2,200 boards, every width, cost, figure, list, convoy and total
  agreed with a separate model of the rules, and so did each winner.
- About 2,200 random clicks and keys in two tabs, with new matches against each level in either
  role. Nothing panicked, the tabs agreed, and no figure showed on the computer's turn.
- 277 random boards on six screens, from 320 to 900 pixels wide. No tag hid a width, a cost or a
  figure. A cost's corner just touches a width of two digits.
- Full storage, damaged saves, odd chart numbers, double clicks and a held Enter.
- In tests that weren't kept, on all 9,999 charts: the amber line crossed just the bottleneck in two
  winters on each, and neither it nor the ships' routes panicked in three more.

No real phone, screen reader or other browser was tried.

### For the owner to decide

None of these breaks SPEC.md or README.md, but each could hurt a player. They were all seen between
friends, with supplies.

1. **The frost's hint can waste the night before a convoy.** On chart 165, play Harbor–Cod,
   Hare–Loon, Cod–Fox, Mink–Sea and Narwhal–Sea. On night 3 the hint is "Lock Bear–Cod for good. The
   convoy stays at 10." A snap on Gull–Krill or Mink–Narwhal would hold day 4's convoy to 8,
   whatever the captain did. README.md names this gap: if the icebreaker guards the whole
   bottleneck, the computer weighs only the six narrowest channels. The figures now make it plain
   to see, since the hint passes over every channel that has one.
2. **A double click or tap by the frost makes the captain's move too.** On chart 10, sail
   Harbor–Auk, and double-click Mink–Sea. It narrows to 3, and then the captain sails it for 4 of
   their 6 sacks. Undo gives them back.
3. **The number that rises after a move looks like a figure.** On chart 10, play Harbor–Auk and
   Mink–Sea. For two seconds Mink–Sea has a white "−1" above it, which is its change in width, and a
   violet "+3" below. Neither the key nor "How to play" explains the white one.
4. **A new match replaces an unfinished one for good, with no warning.** N and then Enter is enough.
   Undo doesn't bring the old one back.
