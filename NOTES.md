# Notes

## Open questions about the spec
None.

## Rules that must always hold
1. I get exactly the place that I'd have got if we had all chosen in strict turn order, from the
   wishes that were accepted.
2. My canvas is wholly on its wall, and never overlaps another or comes closer than the gap.
3. My turn is used once. After that, neither it nor the answer that it used ever changes.
4. An answer that races with the deadline either counts, or is refused and I'm told so.
5. Before my deadline, my turn is only used on a wish of mine with my own canvas, or because I passed.
6. Final wishes stay final, and my canvas goes nowhere else.
7. What I was told is saved stays saved, through a crash, a power cut or somebody else's command.
8. What's saved is what I typed, for the turn that I named. If it's refused, the reason is true, and
   my earlier answer is as it was.
9. Every show that the program has saved, in this version or an earlier one, still opens, with the
   same turns and the same plan.
10. The plan has my canvas once, at its place, and what it calls free has room.
11. If I've given my size, my wishes only become final when each of them could hold my canvas on an
    empty wall.

## Other rules
- Lengths are whole centimetres, up to 1,000,000,000, and a show has up to 1,000 rounds.
- The gap is between canvases on one wall. A canvas may touch the end of a wall or of a wish.
- Anyone who can write to the folder may answer for any painter.
- Each turn has its own deadline, which is fixed at `init`.
- The fallback is the painter's wishes, and then the first free space unless they're final. It uses
  the standard canvas if they gave no size.
- A complete saved answer may be used before its own deadline.
- An answer counts by the time at which it gets the folder's lock. At the deadline itself, it's late.
- A clock that's set back reopens nothing. One that's set forward closes turns for good.
- "Final" fixes the stretches and not the size, which stays open until the turn is used.
- An answer that would make wishes final is refused if the turn has a size, and any of them is
  narrower than that or on a lower wall. The size is the answer's, or else the turn's, and never the
  standard canvas. An exact fit holds, and the gap and other canvases play no part.
- That refusal names the first such wish, as `status` prints it. Any other reason comes before it.
- Otherwise a wish that's too small is accepted: if it isn't final, if the turn has no size yet, or
  if it was final already. A saved show may have such wishes.
- A canvas that fits on no wall at all is refused, as is a first deadline that has already passed.
- New wishes replace the old ones, and keep the canvas size unless they give another.
- Nothing of a refused answer is saved, not even its size, but it still advances the turns. A bad
  command line or a second `init` doesn't.
- A file that's swapped for a backup is trusted.
- Looking at a show needs no right to write and no room on the disk, unless a turn is due its
  fallback. Then the command ends with 3, since it never reports what it couldn't save.
- Names are matched without regard to case, and can't hold a colon or start with a dash.
- In the plan, a free stretch leaves out the gaps at its ends. Until the plan is final, a waiting
  turn may still take it.
- Deadlines are shown in the reader's own time zone.
