# Reviews

The ticket "Five faults in lists, sharing and reports" has since settled points 1, 3, 4 and 5 of the
review at adc9c6f, and points 1 and 3 of the one at 2437880.

## 2027-01-09, at adc9c6f (a second look, where the review below didn't go)
**No bug found.**

### Tried, on the built program
- Setting the clock, as the program alone saw it: a microsecond before a deadline and exactly at it,
  back to 1970, and forward under a running `watch`, which caught up within a minute.
- 1,000 random shows with a clock that jumps both ways, a third of them with lengths of up to
  1,000,000,000. `status`, `plan`, `works` and `watch` agreed with each other. No used turn changed,
  no fallback came before its deadline, and no deadline moved unasked.
- 4,630 runs of `init`, `wish`, `pass`, `work`, `withdraw`, `extend` and `plan`, each with one
  system call failed or the program killed there. The file was always the old one or the new, exit
  codes 0 and 1 were true, and sending the command again finished the job and left no stray file.
- A read-only show. `watch` with unreadable, deep and busy subfolders, with its output in the
  folder, with the folder removed or swapped, and under signals.
- Answering while up to 12 `watch`es were kept busy by another file's writes. It took at most 0.03 s
  with 500 turns, and up to 5 s with 5,000 turns and three `watch`es.
- 20 settings of TZ, fractions of a second, names in other scripts or spelled like commands, and
  README.md's example. With 200 painters and 1,600 works of ten wishes, no command took over 0.2 s.

Not tried: a second account, or a real power cut.

### For the owner to decide
These are in addition to the eight below, and start from the same show.

1. **A list that has run out holds everyone up.** With two rounds, run `work Cy Dunes 50x50 south`,
   and pass Ann's and Bob's first turns. Dunes hangs. Cy's second turn is then "waiting for a work
   that has room", though no work is left, and later canvases wait until its deadline unless Cy
   acts. The ticket for lists asks for this, but nothing tells Cy to pass.
2. **"Without regard to case" doesn't hold for Turkish, and joins some German words.** With a
   painter Yıldız, `pass YILDIZ 1` says that there's no such painter. With two rounds,
   `work Cy Işık 50x50 south` and then the same with `IŞIK` lists two works, and both hang. The
   other way round, a work `Masse` replaces `Maße` with no warning. These are Unicode's default
   rules, and NOTES.md doesn't mention them.
3. **`watch` falls silent if its path comes to lead to another folder.** Watch through a link, copy
   the folder, point the link at the copy, and pass all three turns. `plan` is final, but `watch`
   prints nothing until Ann's deadline. Replacing a folder above the show silences it too. README.md
   only says to start `watch` again after swapping turns.json.
4. **The right to write to the folder isn't enough to answer,** though NOTES.md says that it is. If
   turns.json is read-only, `pass Bob 1` exits with 3, and so does `status` once a fallback is due.
   README.md says to run `init` with umask 002, but `init` gives no warning if that's forgotten.
5. **A deadline with a fraction of a second is shown without it.** After
   `--first-deadline 2099-03-01T18:00:00.5Z`, `status` shows 18:00:00, and extending Ann to that
   very time is refused as "earlier than the deadline that the turn has now".

## 2027-01-09, at 2437880 (after `extend`)
**No bug found.** One sentence of README.md was wrong: it said that a file edited to shorten a
turn's first deadline is refused. An earlier `first_deadline`, or an extension that's been cut back,
is in fact trusted.

### Tried, on the built program
- The 24 given cases, and 1,000 random shows of 45 commands each against a separate brute-force
  model. They mixed answers, lists, extensions and passing deadlines (by moving the file's dates
  back). Every exit code, deadline and place agreed, and each final plan was that of strict order.
- Two running `watch`es across live deadlines, with one turn extended past a later one's.
- 1,000 extensions, eight at a time, with kills aimed at half of them. None that was reported got
  lost.
- Odd times, zones, rounds, names and titles. A file that's cut short, swapped or linked, a folder
  that's linked, moved or inside another show, and output that's full or closed.
- 120 shows saved by two earlier versions: `status` and `plan` print the same.
- `plan` takes 0.14 s for 5,000 canvases and 47 s for 50,000, within what README.md says.

Not tried: a second account, a real power cut, or setting the clock.

### For the owner to decide
These follow README.md or NOTES.md, but could hurt a painter. Each starts from a new show with the
walls north:600x300 and south:400x250, and one round for Ann, Bob and Cy, whose deadlines are at
18:00 UTC on 1, 2 and 3 March 2099.

1. **An ill painter can't be given a week without moving the others' deadlines.**
   `extend Ann 1 2099-03-08T18:00:00Z` exits with 1: "Bob, round 1 might have to wait past its own
   deadline". The ticket lists no such refusal, and wants the other deadlines to stay. The advised
   way round is to extend Cy and then Bob, which moves both for good. With `--turn-time 0s`, even
   one more second is refused. Should later turns wait instead? This is NOTES.md's open question.

   It's also refused where the later turn could never have to wait. Hang Ann at north:0-200, and
   give Bob the final wish `north` and Cy the final wish `north:0-100`, which Ann's canvas covers.
   Extending Bob to 8 March is refused because Cy "might have to wait".
2. **A mistyped extension can't be corrected.** `extend Cy 1 2909-03-04T18:00:00Z` is accepted, and
   2099 is then refused as earlier. The plan stays open until someone answers or passes for Cy.
   Anyone who can write to the folder can do this, or answer, for any painter.
3. **Giving a size takes a turn off the list for good, with no warning.** After
   `work Bob Harbour 120x90 south` and `canvas Bob 1 120x90`, listing Harbour again is refused. At
   the deadline Bob gets north:90-210, though south is empty, and `works` calls Harbour not hung.
4. **Withdrawing the only work brings back the standard canvas.** After `work Cy Dunes 100x80 south`
   and `withdraw Cy Dunes`, which prints nothing, Cy's deadline takes 80 cm of north for a canvas
   that Cy never offered.
5. **A final wish that's mistyped before a size is given loses the turn.** After
   `wish Ann 1 north:0-30 --final` and `canvas Ann 1 100x80`, new wishes are refused, and Ann gets
   "no room by the deadline".
6. **Whoever holds the folder's lock can make an extension late.** In a show whose first deadline
   was three seconds off, with `flock -s FOLDER sleep 4` running, an `extend` sent in time was
   refused and Ann got the fallback.
7. **Restoring a backup silently undoes an extension** that the painter was told of. Copy turns.json
   away, extend Cy, and copy it back: `status` shows 3 March again.
8. **One extension shuts out anyone on the previous version.** After
   `extend Ann 1 2099-03-02T18:00:00Z`, that version's `pass Bob 1` exits with 3 and calls the show
   damaged. Bob's deadline still runs.
