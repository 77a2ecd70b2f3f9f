# walls

`walls` lets the painters in a cooperative take turns choosing wall space for a show, with the order
reversing each round. Nobody has to be there for their turn. Each painter leaves wishes in a shared
folder, and whoever runs a command next moves the turns on as far as they can go. The result is a
hanging plan, which is the one that they'd have got by choosing strictly in turn.

It's a command for Linux, and needs no server. Build it with `stet build`, and put `tmp/main` on
your PATH as `walls`.

## A show from start to finish
Every command begins with the show's folder, which here is `spring`. Lengths are in centimetres, and
places are measured from a wall's left end. Deadlines are printed in your own time zone, so the
example sets that first. The organizer starts the show with its walls, painters and deadlines.

```console
$ export TZ=UTC
$ walls spring init --wall north:600x300 --wall south:400x250 \
    --painter Ann --painter Bob --painter Cy --rounds 2 --gap 10 --standard-canvas 80x60 \
    --first-deadline 2099-03-01T18:00:00Z --turn-time 24h
Walls: north:600x300, south:400x250. Gap: 10. All in centimetres.
At its deadline, a turn gets its first wish that has room, or else the first free space.
Final wishes get no other space. A turn with no size gets the standard canvas, 80x60.

Round  Painter  Deadline                 State
1      Ann      2099-03-01 18:00:00 UTC  waiting for wishes
1      Bob      2099-03-02 18:00:00 UTC  waiting for wishes
1      Cy       2099-03-03 18:00:00 UTC  waiting for wishes
2      Cy       2099-03-04 18:00:00 UTC  waiting for wishes
2      Bob      2099-03-05 18:00:00 UTC  waiting for wishes
2      Ann      2099-03-06 18:00:00 UTC  waiting for wishes
```

The painters answer in any order, and the number after a name is the round. Ann hasn't measured her
canvas yet, but her wish is final, so Bob can hang on the other wall at once. Cy wants part of the
same stretch as Ann, and has to wait until she gives her size.

```console
$ walls spring wish Ann 1 north:0-300 --final
Ann, round 1: waiting for a canvas size; final wishes north:0-300
$ walls spring wish Bob 1 south --canvas 120x90
Bob, round 1: hangs at south:0-120 (wish 1)
$ walls spring wish Cy 1 north:100-400 south --canvas 150x100
Cy, round 1: waiting for an earlier turn; canvas 150x100; wishes north:100-400 south:0-400
$ walls spring canvas Ann 1 200x140
Ann, round 1: hangs at north:0-200 (wish 1)
```

That has let Cy's canvas hang too. For the second round, Ann lists a work instead of answering. Cy
takes more time and then passes, and Bob's answer lets the last two turns be used.

```console
$ walls spring work Ann Harbour 120x90 north:0-300 --or-nearest
Harbour, 120x90: not hung; wishes north:0-300; or nearest
$ walls spring extend Cy 2 2099-03-05T09:00:00Z
Cy, round 2: deadline 2099-03-05 09:00:00 UTC
$ walls spring pass Cy 2
Cy, round 2: passed
$ walls spring wish Bob 2 south --canvas 100x80
Bob, round 2: hangs at south:130-230 (wish 1)
$ walls spring plan
Final hanging plan, in centimetres from each wall's left end.

north, 600x300
    0-200  200x140  Ann, round 1
  210-360  150x100  Cy, round 1
  370-490  120x90   Ann, round 2: Harbour
  500-600  free

south, 400x250
    0-120  120x90  Bob, round 1
  130-230  100x80  Bob, round 2
  240-400  free

Not hung
  Cy, round 2: passed
```

There are four more commands, and `walls --help` describes them all.
- `status` prints the table of turns again, with what each one got or is waiting for.
- `watch` prints each turn as it's used, until the plan is final.
- `works Ann` prints Ann's list, and says where each work hangs.
- `withdraw Ann Harbour` would take that work off her list, if it didn't hang yet.

## How a turn is decided
A turn hangs one canvas. A painter gives it an answer with `wish`, `canvas` or `pass`. A wish is a
whole wall or a stretch of one, and wishes go best first.

- **In turn,** the canvas goes as far left as it can in the first wish that has room. If there's no
  size yet, or no wish has room, the turn waits. Until it's used, the painter may answer again. New
  wishes replace the old ones, and keep the size unless they give another.
- **At its deadline,** a turn that's still waiting gets the fallback. That's its first wish that has
  room, or else the first free space on the walls, in the order they were listed. With no size, it
  gets the standard canvas. If there's no room, nothing is hung.
- **Final wishes** can't be changed, and the canvas goes nowhere else, even at the deadline. The
  painter can still give a size, or pass. If the turn has a size, making wishes final is refused
  when any of them is narrower than the canvas, or on a wall that's lower. **Final wishes that are
  given before a size can't be checked, or corrected later,** so give the size first if you can.
- **A turn can finish early.** It doesn't wait for earlier ones if their wishes are all final, and
  lie at least the gap away from the place that it would get. So any saved answer may be acted on at
  once.

## One list for the whole show
`work` adds a titled work, with its size and wishes, to the end of a painter's list. Repeating a
title replaces that work in its position. A work that hangs can't be replaced or withdrawn, and
**it may hang as soon as it's listed,** so list the best one first.

A turn uses the list if the list isn't empty, and the turn has no answer of its own by `wish`,
`canvas` or `pass`. `work` is refused if each of the painter's turns is used or has its own answer.

`canvas` is refused for a turn that uses the list, while any work on it doesn't hang. Change a
work's size with `work`, or leave the list with `wish`.

- **In turn,** it takes the first unhung work that can hang: as far left as possible in its first
  wish that has room, or else, with `--or-nearest`, at its nearest place. Skipped works stay for
  later turns. If no work can hang, the turn waits. It waits even when every work already hangs,
  since the painter may list another, and `status` then asks for another work or a pass.
- **The nearest place** is on the wall of the best wish whose wall has room anywhere. It's the free
  place whose centre is closest to that wish's, and the left one on a tie. If none of those walls
  has room, it's the first free space.
- **At its deadline,** if no work can hang, the turn takes the first unhung work that has a nearest
  place, or else hangs nothing. It never gets the standard canvas.
- **A work's wishes are never final,** so the turn holds up later ones while it waits. It may itself
  finish early, like any other.

**Withdrawing the only work brings back the standard canvas,** so a painter who wants nothing hung
should pass.

Titles and names are matched without regard to case, by Unicode's default rules. So a work called
`Masse` replaces one called `Maße`, while `IŞIK` isn't the same title as `Işık`.

## More time for one turn
`extend PAINTER ROUND DEADLINE` gives a turn a later deadline, written as for `--first-deadline`.
From then on that's the turn's deadline for answers, for the list and for the fallback, and `status`
and `watch` go by it. No other deadline moves. The turn keeps its answer, and may still be used
before its deadline. It can be extended again, and the deadline that it already has changes nothing.

It's refused if the turn is used or its deadline has passed, or if the new deadline is earlier.

**It's also refused if it goes past the deadline of a later turn that's still waiting,** unless both
turns' wishes are final and lie at least the gap apart. That turn might have to wait for this one,
and so couldn't get its fallback on time. To wait longer for someone, agree it with the later
painters and extend their turns first, from the last one back.

**An extension can't be taken back,** even if its year was mistyped. An answer or a pass can still
end the turn.

## What holds for every request
Answers, commands on a list and extensions are all *requests*.

A request counts from when it gets the folder's lock, and not from when you send it. A suspended
command, or anything else that holds the lock, can make it late, and at the deadline itself it's too
late. Deadlines that have passed are applied before the request is considered.

The exit code is 0 for success, 1 if a request or a second `init` was refused, 2 for a bad command
line, and 3 for trouble with the folder or the output. After 3 or a crash, a request may or may not
have been saved. Look at `status` or `works`, or send it again, which can't use a second turn.

Once a work has been listed or a turn extended, earlier versions of the program call the show
damaged, and leave it alone. So everyone should have this version first, and start `watch` again.

## Sharing the folder
To share the folder among several accounts, give it their group and mode 2775 before `init`. Keep it
on a local disk, since a folder's lock may not reach other machines.

A painter needs the right to write both the folder and its turns.json. If the folder is set-group-ID
and its group may write to it, `init` lets that group read and write the file, whatever the umask.
Nobody else gains any access by this, even with an access control list, and no later command changes
the mode.

If painters are told that "access is denied" in an older show, or in a folder that was shared after
`init`, the file's owner can mend it:

    chgrp --reference=spring spring/turns.json
    chmod g+rw spring/turns.json

If you swap the folder's turns.json for a backup, it's trusted. Start `watch` again afterwards.

`watch` follows one folder. If its path comes to lead to another, or to none, it ends with 3 within
five seconds, and tells you to start it again. While it's idle it holds no lock.

## What's proved, and what's tested
`stet prove` checks the proofs, and `stet test --scripts` runs the tests.

### Proved, for every show and for any requests in any order
**Turns**
- The first round goes as the painters were listed, and each later round reverses the one before.
  When `init` starts a show, the deadlines begin at the one given and are the turn time apart.
- Each used turn has exactly the place that strict turn order gives it, from the accepted answers
  and from each list as it stood when its turn was used. Finishing early never changes the plan.
- Each canvas is wholly on its wall, and at least the gap away from every other.
- A used turn and its answer never change. An answer at or after the deadline is refused.
- No turn gets the fallback before its deadline.
- Whenever the turns are advanced, each one whose deadline has come is used, and so is each that the
  rules above let be used sooner. A waiting turn does lack what it's said to be waiting for.
- Final wishes can only be given up, and the canvas hangs inside one of them or nowhere.

**Every request**
- An accepted request is saved as it was typed, for the turn or the list that was named. No other
  answer, work or deadline changes.
- A refused request, or `works`, leaves every answer, list and deadline as it was.
- The reason for each refusal is true, once passed deadlines are applied.
- A request exits with 0 only after it's saved, and with 1 just when it's refused.

**Answers**
- An answer keeps the turn's earlier size, unless it gives another or is a pass.
- If a turn has a size, its wishes only become final when each could hold that canvas on an empty
  wall. A refusal for this is about the first wish that can't, and comes only if there's no other
  reason.
- A valid answer is accepted if its turn is still waiting and its deadline hasn't come. But another
  turn's passed deadline can free this one to hang on its saved answer or its list, and a new answer
  is then too late.

**Lists**
- A turn that uses the list gets the work and the place that the rules above give in strict turn
  order, and never the standard canvas. No other turn takes a work.
- A waiting turn that uses the list sees it as it now stands. No change reaches a turn that's used,
  or one whose deadline has passed.
- A waiting turn that uses the list is said to have run out just when every work on it hangs.
- Each work hangs at most once, in its own painter's turn and at its own size. A work that hangs is
  still on the list as it was, so a withdrawn one never hangs.
- A work is saved in its title's position, or else at the end. A withdrawal removes just that title.
- A size alone never takes a turn off a list that has a work that doesn't hang. It's only refused
  for this if there's no other reason.

**Extensions**
- A turn that's extended is still waiting, and its old deadline hadn't come.
- Nothing else moves a deadline, and none ever gets earlier. All that's said above of a turn's
  deadline holds for the new one, so the turn gets no fallback before it.
- No extension leaves another turn waiting past its own deadline.
- An extension is only refused for an unknown painter or round, or by the rules under "More time for
  one turn". The rule about later turns is cautious: the turn that a refusal names may never really
  have had to wait.
- The deadline that a waiting turn already has is accepted, and changes nothing.

**The folder**
- To advance the turns, a command first takes the folder's lock, then reads the clock and the file,
  and keeps the lock until it has saved.
- Whatever is saved reads back as the same show, answers, lists, deadlines and turns, and is never
  called damaged.
- The file is only replaced when an answer, a list, a deadline or a turn has changed.

**The plan**
- A wall's rows go from left to right, and have each of its canvases once, at its own place.
- A free stretch has room for a canvas of its whole width, and there's no room outside those.

### Where the proofs stop
The proofs begin with the options that Stet's command-line library returns. Reading a wall, a wish
or a size is proved for text that's written as the program prints it. The proofs end at the calls
that lock, read and save the file, and at the plan's rows before those become text. They take the
clock as given, and which names or titles count as the same. They say nothing of a run that crashes.

### Only tested
- Only tests check which argument fills which option, which titles are allowed, and that a bad
  command line or a second `init` is refused.
- All printed text is only tested, including the words of a refusal. The plan is compared with a
  plain model's after generated answers, and so are the lists and their turns' states after
  generated changes and extensions. The rest is compared with examples, such as the one above.
- Tests check that a printed deadline, with any fraction of a second, is exactly the turn's.
- They check that `work` is refused if a passed deadline has only just used the painter's last turn.
- They check that a file from before final wishes were checked, or before there were lists or
  extensions, still opens and runs as it did. It can take works and extensions, and until then it's
  saved in the same form.
- They check that `status`, `plan`, `works` and `watch` advance the turns, that `watch` wakes for a
  change or a deadline, even a new one, and that it ends when its path leads elsewhere.
- They check the access that `init` gives to the file, even across a crash, and that later commands
  keep it.
- They check that commands at the same time act one after the other, even across a deadline, and
  that a kill, a power cut or a failing disk loses nothing that was reported. They only use one
  account.

### Checked on every run
The saved turns are worked out again from the saved answers and lists, and a file that disagrees is
refused. For this, the file keeps works that were replaced or withdrawn. A file is also refused if
it repeats a name or a painter's title, has a standard canvas that fits on no wall, or has an
extension that's no later than the turn's original deadline or that could hold up a later turn.

**Other edits by hand can go unnoticed.** If someone moves the first deadline earlier in the file,
or shortens or removes an extension, the program goes by the edited deadlines.

## Speed
The time grows with the number of walls, and with the square of the number of canvases. It's about
0.02 s for 500 canvases on 20 walls, and under a second for 5,000 on 100. For 50,000 it's from ten
seconds to minutes, and other commands wait meanwhile. A `watch` that's working out such a show
only notices afterwards that its folder has gone. Works that turns have to skip add to the time:
it's about a second if 5,000 turns each skip 20, and two or three if 1,000 each skip 1,000.
Each extension adds a pass over the later turns: about 7 s in all if 50,000 turns are all extended.

## Where the code is
src/main.stet reads the command line, and src/folder.stet loads and saves the show around each
request. src/request.stet finds the names that were typed, src/draft.stet and its parts in
src/draft/ decide the turns, and src/report.stet words the results. The tests in src/commands/ run
whole commands, and the scripts in test/ run the built program.
