# Notes

## Rules that must always hold
1. I get exactly the place that I'd have got if we had all chosen in strict turn order, from the
   wishes that were accepted.
2. My canvas is wholly on its wall, and never overlaps another or comes closer than the gap.
3. My turn is used once. After that, neither it nor the answer that it used ever changes.
4. An answer that races with the deadline either counts, or is refused and I'm told so.
5. Before my deadline, my turn is only used on a wish of mine with my own canvas, on the nearest
   place of a work that I marked `--or-nearest`, or because I passed.
6. Final wishes stay final, and my canvas goes nowhere else.
7. What I was told is saved stays saved, through a crash, a power cut or somebody else's command.
8. What's saved is what I typed, for the turn or the work that I named. If it's refused, the reason
   is true, and my earlier answer, my list and my deadline are as they were.
9. Every show that the program has saved, in this version or an earlier one, still opens, with the
   same turns and the same plan, and can take works.
10. The plan has my canvas once, at its place, and what it calls free has room.
11. If I've given my size, my wishes only become final when each of them could hold my canvas on an
    empty wall.
12. Each of my works hangs at most once, at its own size, and never once I've withdrawn it.
13. A turn that uses my list gets the work and the place that strict turn order gives, from my list
    as it stood when the turn was used. No later change to the list alters a used turn.
14. Once I'm told of my new deadline, my turn doesn't get the fallback before it.
15. Extending my turn moves no other turn's deadline.
16. Giving only a size never takes my turn off a list that still has a work to hang.
17. What I'm told of a turn, its deadline and what it's waiting for, is true.

## Other rules
- Lengths are whole centimetres, up to 1,000,000,000, and a show has up to 1,000 rounds.
- The gap is between canvases on one wall. A canvas may touch the end of a wall or of a wish.
- Anyone who can write to both the folder and its turns.json may answer for any painter, or extend
  any turn. `init` shares the file with a set-group-ID folder's group, if that may write to the
  folder. An existing file's mode is never changed, and README.md says how to mend an older one.
- Each turn has its own deadline, which is set at `init`. Only `extend` moves it, and only later.
- An extension may go up to a later turn's deadline. It may go past it if that turn is used, or if
  both turns' wishes are final and lie at least the gap apart. Otherwise it's refused, since the
  later painters should agree to wait, and have their own turns extended first. A refusal names the
  first turn that's in the way.
- `extend` is refused for a used turn, even with the deadline that it already has. A refused
  extension still advances the turns.
- A deadline after the year 9999, in UTC, is a bad command line.
- Unless a turn uses the list, the fallback is the painter's wishes, and then the first free space
  unless they're final. It uses the standard canvas if they gave no size.
- A complete saved answer, or a listed work, may be used before its turn's deadline.
- An answer, a change to a list or an extension counts by the time at which it gets the folder's
  lock. At the deadline itself, it's late.
- A clock that's set back reopens nothing. One that's set forward closes turns for good.
- "Final" fixes the stretches and not the size, which stays open until the turn is used.
- An answer that would make wishes final is refused if the turn has a size, and any of them is
  narrower than that or on a lower wall. The size is the answer's, or else the turn's, and never the
  standard canvas. An exact fit holds, and the gap and other canvases play no part.
- That refusal names the first such wish, as `status` prints it. Any other reason comes before it.
- Otherwise a wish that's too small is accepted: if it isn't final, if the turn has no size yet, or
  if it was final already. A saved show may have such wishes.
- A canvas that fits on no wall at all is refused, as is a first deadline that has already passed.
- New wishes replace the old ones, and keep the canvas size unless they give another.
- Nothing of a refused answer is saved, not even its size, but it still advances the turns. A bad
  command line or a second `init` doesn't.
- A file that's swapped for a backup is trusted.
- Looking at a show needs no right to write and no room on the disk, unless a turn is due its
  fallback. Then the command ends with 3, since it never reports what it couldn't save.
- `watch` ends with 3, and says to start it again, if its path no longer leads to the folder that it
  began with. It does so too if that folder is moved and put back, or loses its turns.json. It
  prints nothing from another folder, and goes on if a new link leads to the same one.
- Names are matched without regard to case, and can't hold a colon or start with a dash.
- Titles follow the same rules, but may hold a colon. `work` with any other title is a bad command
  line. Replacing a work takes the title's new spelling.
- A work that hangs stays on the list. A title that's withdrawn and listed again goes to the end.
- Withdrawing the only work empties the list, so the painter's turns with no answer get the standard
  canvas at their deadlines again.
- A turn's own answer can't be taken back, so that turn never uses the list again. That includes a
  size that was given while the list had nothing to hang, or that an earlier version accepted.
- `canvas` is refused for each of a painter's turns that uses the list, even if there are fewer
  works left than turns. Any other reason comes first, once passed deadlines are applied.
- A work's wishes may be too small for it, since they're never final.
- A nearest place is in whole centimetres, like any other.
- A painter with no turn left for the list can't add or replace a work, but can still withdraw one.
- A refused change to a list still advances the turns.
- In the plan, a free stretch leaves out the gaps at its ends. Until the plan is final, a waiting
  turn may still take it.
- Deadlines are shown in the reader's own time zone, with any fraction of a second in full and no
  trailing zeros. They're kept to the microsecond, and finer digits are dropped as they're read.
