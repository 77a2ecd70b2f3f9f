# Notes

## Rules that must always hold
1. My turn is used once. It gets exactly the work and the place that it would have got if we had all
   chosen in strict turn order, from the accepted answers and from my list as it stood then. After
   that, neither the turn nor the answer that it used ever changes, whatever I do to my list.
2. My canvas is wholly on its wall, and never overlaps another or comes closer than the gap.
3. Before my deadline, or a new one that I've been told of, my turn gets no fallback. It's only used
   on a wish of mine with my own canvas, on the nearest place of a work that I marked
   `--or-nearest`, or because I passed.
4. What I send either counts, or is refused and I'm told so, even if it races with the deadline. If
   it counts, what's saved is what I typed, for just the turn or the work that I named, so extending
   my turn moves no other deadline. If it's refused, my answer, list and deadline are as they were.
5. Final wishes stay final, and my canvas goes nowhere else. If I've given my size, my wishes only
   become final when each of them could hold my canvas on an empty wall.
6. Each of my works hangs at most once, at its own size, and never once I've withdrawn it. Giving
   only a size never takes my turn off a list that still has a work to hang.
7. What I was told is saved stays saved, through a crash, a power cut or somebody else's command.
   A show that any earlier version saved opens with the same turns and plan, and can take works.
8. What I'm told is true: the reason for a refusal, and a turn's result, its deadline and what it's
   waiting for. The plan has my canvas once, at its place, and what it calls free has room.

## Other rules
**The show**
- Lengths and places are whole centimetres, up to 1,000,000,000. A show has up to 1,000 rounds.
- The gap is between canvases on one wall. A canvas may touch the end of a wall or of a wish.
- A name can't hold a colon or start with a dash. A title follows the same rules, but may hold a
  colon, and `work` with any other title is a bad command line.
- A canvas that fits on no wall at all is refused.
- In the plan, a free stretch leaves out the gaps at its ends. Until the plan is final, a waiting
  turn may still take it.

**Answers and lists**
- Wishes that become final are checked against the answer's size, or else the turn's, and never the
  standard canvas. An exact fit holds, and the gap and other canvases play no part. A refusal names
  the wish as `status` prints it.
- Any other wish may be too small: one that isn't final, one that was final already, or a work's.
- A turn's own answer can't be taken back, so that turn never uses the list again. That includes a
  size that was given while the list had nothing to hang.
- `canvas` is refused for each of a painter's turns that uses the list, even if there are fewer
  works left than turns.
- Replacing a work takes the title's new spelling. A title that's withdrawn and listed again goes to
  the end.
- A painter with no turn left for the list can still withdraw a work.

**Deadlines**
- A first deadline that has already passed is a bad command line, and so is any deadline after the
  year 9999, in UTC.
- `extend` is refused for a used turn, even with the deadline that it already has. If later turns
  are in its way, the refusal names the first.
- A clock that's set back reopens nothing. One that's set forward closes turns for good.
- Deadlines are shown in the reader's own time zone, with any fraction of a second in full and no
  trailing zeros. They're kept to the microsecond, and finer digits are dropped as they're read.

**The folder**
- Anyone who can write to both the folder and its turns.json may act for any painter.
- A refused command still advances the turns, but a bad command line or a second `init` doesn't.
- Looking at a show needs no right to write and no room on the disk, unless a turn is due its
  fallback. Then the command ends with 3, since it never reports what it couldn't save.
- `watch` also ends with 3 if its folder is moved and put back, or loses its turns.json. It prints
  nothing from another folder, and goes on if a new link leads to the same one.
