# walls

Painters in a cooperative take turns choosing wall space, and the order reverses each round. Nobody
has to be there for their turn: each leaves wishes in a shared folder, and whoever runs a command
next moves the turns on as far as they can go. No server runs. It's for Linux.

Build it with `stet build`, and put `tmp/main` on your PATH as `walls`.

    walls spring init --wall north:600x300 --wall south:400x250 \
      --painter Ann --painter Bob --painter Cy --rounds 2 --gap 10 --standard-canvas 80x60 \
      --first-deadline 2099-03-01T18:00:00+01:00 --turn-time 24h

    walls spring wish Ann 1 north:0-300 --final      # here or nowhere; the size comes later
    walls spring wish Bob 1 south --canvas 120x90    # hangs at once, since Ann can't interfere
    walls spring wish Cy 1 north:100-400 south --canvas 150x100    # has to wait for Ann
    walls spring canvas Ann 1 200x140                # Ann hangs, and then Cy
    walls spring pass Cy 2
    walls spring status                              # each turn, and what it's waiting for
    walls spring plan                                # each wall, with what's still free
    walls spring watch                               # follows the turns until the plan is final

## How a turn is decided
A turn hangs one canvas. Lengths are in centimetres, from the wall's left end. The number after a
painter's name is the round. A wish is a whole wall or a stretch of one, and wishes go best first.

- **In turn.** The canvas goes as far left as it can in the first wish that has room. If there's no
  size yet, or no wish has room, the turn waits. Until it's used, the painter may answer again.
- **The fallback.** At its deadline, a turn that's still waiting gets its first wish that has room,
  or else the first free space on the walls, in the order they were listed. With no size, it gets
  the standard canvas. If there's no room, nothing is hung.
- **Final wishes** can't be changed, and the canvas goes nowhere else, even at the deadline. The
  painter can still give a size, or pass. If the turn has a size, making wishes final is refused
  when any of them is narrower than the canvas, or on a wall that's lower. **Final wishes that are
  given before a size can't be checked, or corrected later,** so give the size first if you can.
- **Early.** A turn doesn't wait for earlier ones if their wishes are all final, and lie at least
  the gap away from the place that it would get. So any saved answer may be acted on at once.

The exit code is 0 for success, 1 if the answer or a second `init` was refused, 2 for a bad command
line, and 3 for trouble with the folder or the output. After 3 or a crash, an answer may or may not
have been saved: look at `status`, or send it again, which can't use a second turn.

An answer counts from when it gets the folder's lock, and not from when you send it. A suspended
command, or anything else that holds the lock, can make your answer late.

If you swap the folder's turns.json for a backup, it's trusted. Start `watch` again afterwards.

To share the folder among several accounts, give it their group and mode 2775, and run `init` with
umask 002. Keep it on a local disk, since a folder's lock may not reach other machines.

## What's proved, and what's tested
### Proved, for every show and for any answers in any order
**Turns**
- The first round goes as the painters were listed, and each later one is the last one backwards.
  In a show that `init` starts, the deadlines begin at the one given and are the turn time apart.
- Each used turn has exactly the place that strict turn order gives it from the accepted answers, so
  the final plan doesn't depend on timing.
- Each canvas is wholly on its wall, and at least the gap away from every other.
- A used turn and its answer never change. An answer at or after the deadline is refused.
- No turn gets the fallback before its deadline, and none is left waiting past it, or when the rules
  above let it be used. What a waiting turn is said to lack, it does lack.
- Final wishes can only be given up, and the canvas hangs inside one of them or nowhere.

**Answers**
- An accepted answer is saved for the painter and round that were named, with those wishes in that
  order, the final mark, and the size that was given or else the earlier one. No other answer
  changes.
- If a turn has a size, its wishes only become final when each could hold that canvas on an empty
  wall. A refusal for this is about the first wish that can't, and comes only if there's no other
  reason.
- A refused answer leaves every saved answer as it was.
- The reason for each refusal of an answer is true, and a valid answer for a waiting turn is never
  refused before its deadline. But if the turn already has wishes and a size, then an earlier turn's
  deadline may use it on those first, and the new answer is refused for that reason.
- An answer exits with 0 only after it's saved, and with 1 just when it's refused.

**The folder**
- The clock and the file are read after the folder's exclusive lock is taken, and that same lock is
  still held at the save. (The file can only be saved through the value that owns the lock.)
- Whatever is saved reads back as the same show, answers and turns, and is never called damaged.
- The file is only replaced when an answer or a turn has changed.

**The plan**
- A wall's rows go from left to right, and have each of its canvases once, at its own place.
- A free stretch has room for a canvas of its whole width, and there's no room outside those.

### Where the proofs stop
They begin with the options that Stet's command-line library returns. Reading a wall, a wish or a
size is proved for text that's written as the program prints it. They end at the calls that lock,
read and save the file, and at the plan's rows before those become text. They take the clock as
given, and which names count as the same. They say nothing of a run that crashes.

### Only tested
- Which argument fills which option, and that a bad command line or a second `init` is refused.
- All printed text. The plan is compared with a plain model's after generated answers, and the rest
  with examples.
- That a file from before final wishes were checked still opens, and runs as it did.
- That `status`, `plan` and `watch` advance the turns, and when `watch` wakes.
- That commands at the same time act one after the other, even across a deadline, and that a kill, a
  power cut or a failing disk loses nothing that was reported. It's tested with one account only.

### Checked on every run
The saved turns are worked out again from the saved answers, and a file that disagrees is refused.
So is one that was edited to repeat a name, or to have a standard canvas that fits on no wall.
The time grows with the number of walls, and with the square of the number of canvases. It's about
0.02 s for 500 canvases on 20 walls, and under a second for 5,000 on 100. For 50,000 it's from ten
seconds to minutes, and other commands wait meanwhile.
