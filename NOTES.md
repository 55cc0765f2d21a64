# Notes

## Open questions
- The spec doesn't say which way the crews sailed. Every account is of the voyage out from the home
  port, so "before" always means "nearer home".
- It doesn't say how a game ends. It's won when a captain gets through unharmed and finds no fault
  in a guide that draws on all seven crews. It can't be lost, and questions aren't rationed.
- It doesn't ask for saved games, so there are none. The same coast number and the same lines give
  the same game.

## Rules that must always hold
1. Sailors describe only places that they passed, in their true order and at their own level of
   detail, and what they say of a place is true.
2. My chart never has a place both before and after another. An identification that would do that
   is refused, and changes nothing.
3. A refusal gives a real reason, made of what the crews said and what I declared. No
   identification is refused that could be true along with my others.
4. Undoing an identification restores both accounts exactly, and leaves my other identifications
   alone.
5. The guide says only what I was told and what I decided, and keeps every crew's order.
6. The letters are true to the real shore. A right guide gets the ship through, and a wrong one is
   never called perfect.
7. Every coast can be won from what the sailors say.
