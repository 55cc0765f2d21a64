# Notes

## Open questions
None.

## Rules that must always hold
Some test files cite these by number.

1. Sailors describe only places that they passed, in their true order and at their own level of
   detail, and what they say of a place is true.
2. My chart never has a place both before and after another. An identification that would do that
   is refused, and changes nothing.
3. A refusal gives a real reason, made of what the crews said, the log and what I declared. No
   identification is refused that could be true along with my others.
4. Undoing an identification, with a crew or with the log, restores both accounts exactly, and
   leaves the chart and the guide as if I'd never made it. So the answers that `same` got don't
   outlast it, and those that I got by `ask` do. It leaves my other identifications alone, even
   those that still make its two places one, and the reply then shows how they do.
5. The guide says only what I was told and what I decided, and keeps the order of every crew and of
   the log. It has every place told by a crew in port. It and `hear` have all that a crew knows of a
   place while it's joined to another, and otherwise only what I got by `ask`. An entry with a
   logged place is at exactly its leagues, even if it's wrongly joined.
6. The letters are true to the real shore. A right guide gets the ship through, and a wrong one is
   never called perfect. Nor is one whose order or leagues are wrong.
7. Every coast can be won from what the sailors say. Each danger and spring is known to some crew,
   and so is its landmark, though those crews may still be at sea for the first two voyages.
8. A letter excuses a mishap just when the crews in port and the log, as they were when the ship
   sailed, couldn't have told me how to avoid it, whatever I had asked or joined. So an injury is
   excused if none knew of the danger, or else if none knew the place's landmark, even where wrong
   advice was followed. Thirst is excused if they knew, between them, the water and the landmark of
   no spring on that half of the way. A ship that turns back with every mishap excused doesn't blame
   the guide, whatever else is wrong with it.
9. The log has only places that my ships passed, truly and in their true order, and gives away
   nothing about the others. A code that isn't logged yet is answered like any unknown code.
10. `same` asks about no place that the line doesn't name.
11. A line means the same whether I give a place by its code, by its name or as the game prints it.
    A place counts once, where the line first names it, however often it's repeated. So `undo A2 A2`
    is `undo A2`, and `same A3 A3` is told to name two places. A name beside another place's code is
    two places.
12. A line that's refused for having several pairs changes nothing, and asks nothing.
13. A crew that's still at sea answers no question, and its places are unknown. `hear` and `ask` get
    "The Grampus is still at sea.", with its own ship, whatever words follow "about". With none
    there, the reply says how to ask.

## Other rules

### The game
- A game can't be lost, and questions aren't rationed. `reveal` ends it, and so does the end of the
  input, with exit code 0.
- There are no saved games. The same coast number and the same lines give the same game.
- Every account is of the voyage out from the home port, so "before" always means "nearer home".
- Days count from the home port, round up to a quarter, and vary with the wind. The chart's leagues
  are estimates from the days and the identifications. The letters' leagues are true.
- Two places of one kind may share a shore or wildlife only if they're more than eight places apart.

### Reading a line
- Names and commands ignore case, punctuation and the word "the", apart from the signs below. Each
  of those counts in its full-width form too.
- `send`, `undo`, `reveal` or `quit`, with no other word and a question mark anywhere, prints the
  help and changes nothing.
- A `same` with `!=` or `≠` anywhere in it changes nothing, and points to `undo`. No other way of
  writing "isn't" counts, such as `<>`, `=/=` or `! =`.
- Those two replies come first, then the one for an unknown place, and then "Give one pair at a
  time" (see README.md). In an `undo`, the `=` of `!=` counts as an equals sign, and `≠` doesn't.

### Joining places
- An identification is refused only for its order. Joining a bay to an island is allowed.
- `same` with several places ties only the first to each of the others. So after `same A5 B1 C2`,
  `undo A5` parts all three, and `undo B1 C2` finds nothing to undo.
- An exact repeat of an identification isn't recorded, and asks nothing. Nor does a refused line.
- After its usual lines, an accepted `same` prints what `ask` would for each place in the
  identifications that it has just noted, in the order typed, with no blank lines.
- It leaves out logged places, and any of which I've been told all that the crew knows, by place,
  topic by topic or by an earlier `same`, even one that I've undone. If I've been told only part, it
  prints the whole answer. A topic's list tells of the places that it passes over too.
- Where accounts differ, the guide gives each version once, from the first to tell it.

### The voyage
- A captain heeds everything in each entry that gives a place's kind and landmark. So "a river or a
  headland" with a tower is taken for either that has a tower. Advice that was about another place
  still works if it happens to fit, and the letter then says that the one was taken for the other.
- An entry that has two places in it is reported once, at the place that most of it is about.
- A captain who has no other complaint names each two neighboring entries that are backward, and
  then the entry whose leagues are farthest off, or the earliest on a tie.
- `letters` repeats the letters as they first came.

### The captains' log
- A place where the ship went ashore for water is logged even if it was dry.
- `send` lists the additions after the letters, unless there are none or the game is won. `letters`
  doesn't repeat them.
- The log is `L` or `log`, and is asked as a crew is. Any topic gets every row, and a logged place
  gets its own.
- Once it's joined, a logged place is on the chart, and counts on a voyage as a crew's would. It
  comes last in its entry, and gives its kind and landmark unasked. It's not in "Others call it".
- Each crew in that entry is reckoned from the log's leagues. An estimate that would break an order
  moves just far enough to keep it, so several entries may show the same leagues.
- `crews`, `reveal` and the ending's seven names leave the log out.
