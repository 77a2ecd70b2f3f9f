# Notes

## Open questions about the spec
- **What is final about "final wishes"?** Here it's the list of stretches: the canvas goes in one of
  them or nowhere. The canvas size stays open until the turn is used. If the size were fixed too,
  such a turn would have nothing left to wait for, and no later turn could ever finish early.
- **What is the fallback?** The spec only says that it's stated. Here it's the painter's wishes
  first, and then the first free space in the gallery, with the show's standard canvas if they gave
  no size. A painter whose wishes are final is never put anywhere else, and may get no space.
- **When is a deadline?** Here each turn has its own, fixed when the show is set up, so that it
  doesn't depend on when somebody happens to run the program.
- **Who may answer for a painter?** Here, anyone who can write to the folder.
- **Should time spent waiting for the folder count against a painter?** Here it does. A command
  that's suspended while it has the lock, or `flock` run by anyone who can read the folder, holds up
  every answer, and one sent in time is then refused as late. The alternative is to leave each
  answer in a file of its own with its time, which means trusting that time.
- **Should final wishes be accepted if the canvas given with them can't fit?** Here they are, since
  the size may still change. So a slip such as `north:0-30` for `north:0-300` can't be taken back,
  and the painter needs a smaller canvas or gets no space. The alternative is to refuse them.
- **What if the file is swapped for a backup or another show?** Here that's trusted. A `watch` that's
  running doesn't print a turn again, even if its place is now different. It could stop instead.

## Rules that must always hold
1. I get exactly the place that I'd have got if we had all chosen in strict turn order, from the
   wishes that were accepted.
2. My canvas is wholly on its wall, and never overlaps another or comes closer than the gap.
3. My turn is used once. After that, neither it nor the answer that it used ever changes.
4. An answer that races with the deadline either counts, or is refused and I'm told so.
5. Before my deadline, my turn is only used on a wish of mine with my own canvas, or because I passed.
6. Final wishes stay final, and my canvas goes nowhere else.
7. What I was told is saved stays saved, through a crash, a power cut or somebody else's command.
8. What's saved is what I typed, for the turn that I named. If it's refused, the reason is true.
9. The program can always read a show that it saved.
10. The plan has my canvas once, at its place, and what it calls free has room.

## Other rules
- Lengths are whole centimetres, up to 1,000,000,000, and a show has up to 1,000 rounds.
- The gap is between canvases on one wall. A canvas may touch the end of a wall or of a wish.
- An answer counts by the time at which it gets the folder's lock. At the deadline itself, it's late.
- A clock that's set back reopens nothing. One that's set forward closes turns for good.
- A wish that's too small for the canvas is accepted, since the size may still change.
- A canvas that fits on no wall at all is refused, as is a first deadline that has already passed.
- New wishes replace the old ones, and keep the canvas size unless they give another.
- A refused answer still advances the turns. A bad command line or a second `init` doesn't.
- Looking at a show needs no right to write and no room on the disk, unless a turn is due its
  fallback. Then the command ends with 3, since it never reports what it couldn't save.
- Names are matched without regard to case, and can't hold a colon or start with a dash.
- In the plan, a free stretch leaves out the gaps at its ends. Until the plan is final, a waiting
  turn may still take it.
- Deadlines are shown in the reader's own time zone.
