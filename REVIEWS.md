# Reviews

## 2027-01-09, at 2437880 (after `extend`)
**No bug found.** One sentence of README.md was wrong: it said that a file edited to shorten a
turn's first deadline is refused. An earlier `first_deadline`, or an extension that's been cut back,
is in fact trusted.

### Tried, on the built program
- The 24 given cases, and 1,000 random shows of 45 commands each against a separate brute-force
  model. They mixed answers, lists, extensions and passing deadlines (by moving the file's dates
  back). Every exit code, deadline and place agreed, and each final plan was that of strict order.
- Two running `watch`es across live deadlines, with one turn extended past a later one's.
- 1,000 extensions, eight at a time, with kills aimed at half of them. None that was reported got
  lost.
- Odd times, zones, rounds, names and titles. A file that's cut short, swapped or linked, a folder
  that's linked, moved or inside another show, and output that's full or closed.
- 120 shows saved by two earlier versions: `status` and `plan` print the same.
- `plan` takes 0.14 s for 5,000 canvases and 47 s for 50,000, within what README.md says.

Not tried: a second account, a real power cut, or setting the clock.

### For the owner to decide
These follow README.md or NOTES.md, but could hurt a painter. Each starts from a new show with the
walls north:600x300 and south:400x250, and one round for Ann, Bob and Cy, whose deadlines are at
18:00 UTC on 1, 2 and 3 March 2099.

1. **An ill painter can't be given a week without moving the others' deadlines.**
   `extend Ann 1 2099-03-08T18:00:00Z` exits with 1: "Bob, round 1 might have to wait past its own
   deadline". The ticket lists no such refusal, and wants the other deadlines to stay. The advised
   way round is to extend Cy and then Bob, which moves both for good. With `--turn-time 0s`, even
   one more second is refused. Should later turns wait instead? This is NOTES.md's open question.

   It's also refused where the later turn could never have to wait. Hang Ann at north:0-200, and
   give Bob the final wish `north` and Cy the final wish `north:0-100`, which Ann's canvas covers.
   Extending Bob to 8 March is refused because Cy "might have to wait".
2. **A mistyped extension can't be corrected.** `extend Cy 1 2909-03-04T18:00:00Z` is accepted, and
   2099 is then refused as earlier. The plan stays open until someone answers or passes for Cy.
   Anyone who can write to the folder can do this, or answer, for any painter.
3. **Giving a size takes a turn off the list for good, with no warning.** After
   `work Bob Harbour 120x90 south` and `canvas Bob 1 120x90`, listing Harbour again is refused. At
   the deadline Bob gets north:90-210, though south is empty, and `works` calls Harbour not hung.
4. **Withdrawing the only work brings back the standard canvas.** After `work Cy Dunes 100x80 south`
   and `withdraw Cy Dunes`, which prints nothing, Cy's deadline takes 80 cm of north for a canvas
   that Cy never offered.
5. **A final wish that's mistyped before a size is given loses the turn.** After
   `wish Ann 1 north:0-30 --final` and `canvas Ann 1 100x80`, new wishes are refused, and Ann gets
   "no room by the deadline".
6. **Whoever holds the folder's lock can make an extension late.** In a show whose first deadline
   was three seconds off, with `flock -s FOLDER sleep 4` running, an `extend` sent in time was
   refused and Ann got the fallback.
7. **Restoring a backup silently undoes an extension** that the painter was told of. Copy turns.json
   away, extend Cy, and copy it back: `status` shows 3 March again.
8. **One extension shuts out anyone on the previous version.** After
   `extend Ann 1 2099-03-02T18:00:00Z`, that version's `pass Bob 1` exits with 3 and calls the show
   damaged. Bob's deadline still runs.
