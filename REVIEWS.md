# Reviews
The bugs below have since been fixed, and the questions settled. README.md and NOTES.md say what
holds today.

## 2027-01-09, at e73b9b0
This looked where the review below didn't, and found one more small bug. The code hasn't changed, so
that review's bug and questions are still open.

### Bug: a crew that's still at sea answers a question about a place
On coast 1, as the first line:

    ask D about A5

- **The right answer** is "The Grampus is still at sea.", as for `hear D` and `ask D about water`.
  By SPEC.md the mapmaker never leaves port and questions returning crews, and the Grampus comes
  home only after the first voyage.
- **The program** says "Nobody on the Grampus has heard of Granny's Nose.", as if they'd been asked.
  `ask F about Cape Wager` does the same for the Patience. `ask D about D1` says "Ask a crew about
  one of its places", which is what the line did. None of these changes the game.

### More of the open bug about a place typed as it's printed
`ask` and `same` accept that form, but their replies take it for two places. On coast 1:
- `ask Granny's Nose (A5)` prints the answer twice, where once is right.
- `same Granny's Nose (A5) and Cape Punctual (B1)` joins them, but has two lines too many. It begins
  "You already have Granny's Nose (A5) and Granny's Nose (A5) as one place", and just after "Noted"
  it says that I already have the new pair.

### For the owner to decide
- **Pairs in the chart's own form are read as one list.** The chart prints "Declared: A5=B1, A5=C2,
  C2=D1". On coast 1, after `send` and those three joins, `undo A5=B1, C2=D1` takes back A5=C2 as
  well. And `same A2=C1, A5=B1`, which is two true pairs, is refused for joining A2 to A5. Both
  follow the rules for several places, and the replies say what was done. Should these be pairs?
- **The fishers claim more than they tell.** They say "I know every stone of it as far as we fish",
  but leave out one place on their stretch. On 61 of coasts 0 to 1999, another crew tells of that
  place, between two of theirs. On coast 5 it's Squire's Pocket (E3), between A13 and A14, so a
  player who believes them looks for a match that isn't there. Should the boast be softer?

### What was tried
- All 1,000,000 coasts that a game can get at random, through a caller that isn't committed. On each,
  the true joins were accepted and gave a faultless voyage, the cape had seven names, no name was
  used twice, and places of one kind with one shore or wildlife were more than eight places apart.
- The tests' automatic player, on coasts 0 to 199,999. It won them all, in five voyages at most.
- On 40 coasts, every ordered pair of known places, asked by code, by name with nothing between the
  names, and with odd case, spacing and punctuation. All three agreed, on about 213,000 pairs.
- On 150 coasts, 120 voyages by wrong guides, which logged up to 22 places, and then a `same` of every
  pair in a random order. Nothing panicked, `chart`, `guide` and `send` took about 3 ms each at
  worst, and no line was wider than 78 characters.
- A real terminal, with arrow keys, backspace, Ctrl-C, and Ctrl-D on an empty and a half-typed line.
  Also non-blocking input that's split inside a character, UTF-16, and lines with stray symbols.
- Good and bad forms of `--coast`, replaying a random coast by its number, and README.md's example.

## 2027-01-09, at 8dda747
One small bug was found. There was no panic, no hang and no wrong letter.

### Bug: `undo` denies a declaration when its place is typed as the game prints it
On coast 1:

    same A5 B1
    undo Granny's Nose (A5)
    chart

- **The right answer** is that of `undo A5`: "Undone: Granny's Nose (A5) and Cape Punctual (B1) are
  apart again." The line names one place, and the help says that an undo with one place takes back
  "all that name it". This is how the chart, the guide and the letters print a place, and `ask`,
  `same` and an `undo` of two places all accept it.
- **The program** says "You've declared no such identification. For those you have, try: chart", and
  undoes nothing. The chart then ends with "Declared: A5=B1". `undo A5 A5` does the same, and so
  does `undo League 84 (L84)` after `send` and `same A12 L84`.

### For the owner to decide
NOTES.md gives both of these as rules, so they aren't counted as bugs.
- **An undo drops answers that the player has read.** On coast 1, `same A5 B1` prints A5's squalls.
  After `undo`, `hear` and the guide no longer have them, and the captain who's hurt there writes
  "Your guide has no word of that". The undo's reply doesn't mention this, and a second `same A5 B1`
  doesn't print the answers again. The ticket says that they "count like any others", but SPEC.md
  has an undo restore both accounts exactly. Should they stay? This is NOTES.md's open question.
- **Two ways of writing "isn't" join the places.** `same A5 =/= C2` and `same A2 <> C1` are noted as
  identifications, though `!=` is refused. The reply says so, and `undo` mends it.

### What was tried
- On each of coasts 0 to 4999, a game was won with the true joins, and a random game of about 120
  moves was compared with a separate model. That covered about 110,000 accepted `same` lines and the
  answers that they print, 31,000 refusals, undos, the chart's entries and leagues, the guide's
  warnings and water, and 70,000 voyages' outcomes, excuses and additions to the log. All agreed.
- The ticket's 5 cases and the 12 that it changed match byte for byte.
- By hand: a place named twice, names pasted from replies, a refusal late in a line, joining again
  after an undo, an undo after a refusal, and crews still at sea.
- Odd input: CR LF, NUL, a byte order mark, an escape code, no last newline, a 200 MB line, a `same`
  of 100,000 full names, the game's own output, unreadable input, a full output device, replies read
  a line at a time, and the least and greatest coast numbers.
