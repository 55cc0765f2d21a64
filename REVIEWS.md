# Reviews

## 2027-01-09, at 8dda747
One small bug was found. There was no panic, no hang and no wrong letter.

### Bug: `undo` denies a declaration when its place is typed as the game prints it
On coast 1:

    same A5 B1
    undo Granny's Nose (A5)
    chart

- **The right answer** is that of `undo A5`: "Undone: Granny's Nose (A5) and Cape Punctual (B1) are
  apart again." The line names one place, and the help says that an undo with one place takes back
  "all that name it". This is how the chart, the guide and the letters print a place, and `ask`,
  `same` and an `undo` of two places all accept it.
- **The program** says "You've declared no such identification. For those you have, try: chart", and
  undoes nothing. The chart then ends with "Declared: A5=B1". `undo A5 A5` does the same, and so
  does `undo League 84 (L84)` after `send` and `same A12 L84`.

### For the owner to decide
NOTES.md gives both of these as rules, so they aren't counted as bugs.
- **An undo drops answers that the player has read.** On coast 1, `same A5 B1` prints A5's squalls.
  After `undo`, `hear` and the guide no longer have them, and the captain who's hurt there writes
  "Your guide has no word of that". The undo's reply doesn't mention this, and a second `same A5 B1`
  doesn't print the answers again. The ticket says that they "count like any others", but SPEC.md
  has an undo restore both accounts exactly. Should they stay? This is NOTES.md's open question.
- **Two ways of writing "isn't" join the places.** `same A5 =/= C2` and `same A2 <> C1` are noted as
  identifications, though `!=` is refused. The reply says so, and `undo` mends it.

### What was tried
- On each of coasts 0 to 4999, a game was won with the true joins, and a random game of about 120
  moves was compared with a separate model. That covered about 110,000 accepted `same` lines and the
  answers that they print, 31,000 refusals, undos, the chart's entries and leagues, the guide's
  warnings and water, and 70,000 voyages' outcomes, excuses and additions to the log. All agreed.
- The ticket's 5 cases and the 12 that it changed match byte for byte.
- By hand: a place named twice, names pasted from replies, a refusal late in a line, joining again
  after an undo, an undo after a refusal, and crews still at sea.
- Odd input: CR LF, NUL, a byte order mark, an escape code, no last newline, a 200 MB line, a `same`
  of 100,000 full names, the game's own output, unreadable input, a full output device, replies read
  a line at a time, and the least and greatest coast numbers.
