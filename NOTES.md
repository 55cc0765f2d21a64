# Notes

## Open questions
None.

## Rules that must always hold
1. Sailors describe only places that they passed, in their true order and at their own level of
   detail, and what they say of a place is true.
2. My chart never has a place both before and after another. An identification that would do that
   is refused, and changes nothing.
3. A refusal gives a real reason, made of what the crews said, the log and what I declared. No
   identification is refused that could be true along with my others.
4. Undoing an identification restores both accounts exactly, and leaves my other identifications
   alone. Undoing one with the log leaves the chart and the guide as if I'd never made it.
5. The guide says only what I was told and what I decided, and keeps the order of every crew and of
   the log. An entry with a logged place is at exactly its leagues.
6. The letters are true to the real shore. A right guide gets the ship through, and a wrong one is
   never called perfect. Nor is one whose order or leagues are wrong.
7. Every coast can be won from what the sailors say.
8. A letter excuses a mishap just when the crews that I had met, and the log as it was when the ship
   sailed, couldn't have told me how to avoid it.
9. The log has only places that my ships passed, truly and in their true order, and gives away
   nothing about the others.
10. For a place that's joined to another, the guide has all that its crew knows of it.
11. `same` asks about no place that the line doesn't name.
12. A line means the same whether I give a place by its code, by its name or as the game prints it.
13. A line that's refused for having several pairs changes nothing.
14. A crew that's still at sea answers no question.

## Other rules
- Every account is of the voyage out from the home port, so "before" always means "nearer home".
- A game is won when a ship gets through unharmed with a right guide that draws on all seven crews.
  It can't be lost, and questions aren't rationed.
- There are no saved games. The same coast number and the same lines give the same game.
- An identification is refused only for its order. Joining a bay to an island is allowed, and the
  guide shows where the accounts differ.
- In `ask`, `same` and `undo`, a place counts once, where the line first names it, however often and
  in whatever form it's repeated. So `undo A2 A2` is `undo A2`, and `same A3 A3` is told to name two
  places. A name beside another place's code is two places.
- `same` with several places ties only the first to each of the others. So after `same A5 B1 C2`,
  `undo A5` parts all three, and `undo B1 C2` finds nothing to undo. If one is refused, none is
  made.
- An undo never drops another declaration, even to part its two places.
- An identification that only follows from others is recorded too, and outlasts them. So two places
  may still be one after an undo, and the reply then shows how. An exact repeat isn't recorded.
- Names and commands ignore case, punctuation and the word "the". But `send`, `undo`, `reveal` or
  `quit`, with no other word and a question mark anywhere, prints the help and changes nothing. A
  full-width question mark counts too. `undo A5?` undoes.
- A `same` line with `!=` or `≠` anywhere in it, full-width or not, changes nothing, and points to
  `undo`. No other sign is refused by itself, so `same A5=B1` joins, and so do `<>`, `=/=` and
  `! =`.
- A line with several pairs (see README.md) is refused with "Give one pair at a time", and asks
  nothing. But an unknown place, a `same` with a not-equal sign and a bare `undo` with a question
  mark get their own replies first. The `=` of `!=` counts in an `undo`, and `≠` doesn't.
- `hear` and any question to a crew at sea get "The Grampus is still at sea.", with its own ship,
  whatever words follow "about". With none there, the reply says how to ask. Its places are unknown
  until it's home.
- Asking about a place gets all that the crew knows of it.
- After its usual lines, an accepted `same` prints what `ask` would for each place in the
  identifications that it has just noted, once each, in the order typed, with no blank lines. A
  refused line asks nothing, and nor does a pair that I already have.
- It leaves out logged places, and any of which I've been told all that the crew knows, by place,
  topic by topic or by an earlier `same`, even one that I've undone. If I've been told only part, it
  prints the whole answer. A topic's list tells of the places that it passes over too.
- The answers that `same` got don't outlast an undo, since an undo restores both accounts exactly.
  Once a place is joined to nothing, `hear`, the guide and the captains have only what I got of it
  by `ask`. Joining it again doesn't print them again.
- The guide has every place told by a crew in port. It and `hear` have all the details of a place
  while it's joined, and otherwise only those that I got by `ask`.
- Days count from the home port, round up to a quarter, and vary with the wind. The chart's leagues
  are estimates from the days and the identifications, except in an entry with a logged place. The
  letters' and the log's leagues are true.
- Two places of one kind never share a landmark. They may share a shore or wildlife only if they're
  more than eight places apart.
- A captain knows a place only by its kind and landmark, and then heeds everything in each entry
  that gives both. So "a river or a headland" with a tower is taken for either that has a tower.
  Advice that was about another place still works if it happens to fit, and the letter then says
  that the one place was taken for the other.
- A mishap is a danger that's met without the right advice, or with wrong advice beside it, or going
  from home to the cape, or from the cape to the far port, without water. At four, the ship turns
  back, and the letters say nothing of the coast beyond. But at the last place it has arrived,
  however many it has had.
- An excuse goes by what the crews in port when the ship sailed could tell, asked or not. A landmark
  that was in the log by then counts as known, joined or not. An injury is excused if none knew of
  the danger, or else if none knew the place's landmark, even where wrong advice was followed.
  Thirst is excused if they knew, between them, the water and the landmark of no spring on that half
  of the way. A ship that turns back with every mishap excused doesn't blame the guide, whatever
  else is wrong with it. `letters` repeats the letters as they first came.
- An entry that has two places in it is reported once, at the place that most of it is about.
- Neither the guide's leagues nor the order that the accounts leave open stops a win, so no logged
  place has to be joined. But a captain who has no other complaint names each two neighboring
  entries that are backward, and then the entry whose leagues are farthest off, or the earliest on a
  tie.
- Every danger and spring is known to some crew, and its landmark to some crew, though those may
  still be at sea for the first two voyages.
- `reveal` ends the game. So does the end of the input, with exit code 0.

### The captains' log
- A voyage logs each place where the ship met or feared a danger or went ashore for water, even in
  vain, and the one whose leagues the captain corrected. Thirst, a muddle, a repeat and a corrected
  order log nothing. A place is logged once, for good, with its kind, landmark and leagues alone.
- `send` lists the additions after the letters, unless there are none or the game is won. `letters`
  doesn't repeat them.
- The log is `L` or `log`, and is asked as a crew is. Any topic gets every row, and a logged place
  gets its own. A code that isn't logged yet is answered like any unknown code.
- `same` and `undo` take logged places as any other, and the log's order binds like a crew's.
- A logged place is off the chart and out of the guide until it's joined to a crew's. Then it comes
  last in that entry, and gives its kind and landmark unasked. It's not in "Others call it". Where
  accounts differ, each version is given once, from the first to tell it, so the log is named only
  if no crew in the entry gave its landmark.
- An entry with a logged place stands at those leagues, even if it's wrongly joined, and each crew
  in it is reckoned from there. An estimate that would break an order moves just far enough to keep
  it, so several entries may show the same leagues.
- On a voyage, a joined logged place counts like a crew's story. `crews`, `reveal` and the ending's
  seven names leave the log out.
