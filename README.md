# Seven Names for One Cape

A puzzle for the terminal. You're a mapmaker who has never left port. Seven crews have sailed the
same generated coast, and each has its own names, its own words for what it saw and its own idea of
a day's sail. Question them, declare which of their places are the same, and send a captain out with
the guide that results. The letters tell how it fared against the real shore.

## Playing
Build it with `stet build`, and run `tmp/main`. Add `--coast 1` to choose a coast and not get a
random one. These lines are a start on coast 1:

    hear B
    hear A
    ask A5 B1
    same Granny's Nose and Cape Punctual
    same A2 B2
    guide
    send

The fishers' "rock white as a gull" is the clipper's "cliffs of chalk", so the first `same` joins
their warning of squalls to a landmark that a stranger can find. The second is refused:

    Refused: Donkey Nose (A2) and Cape Wager (B2) can't be one place.
      - The Marigold passed Donkey Nose (A2) before Granny's Nose (A5).
      - You say that Granny's Nose (A5) is Cape Punctual (B1).
      - The Petrel passed Cape Punctual (B1) before Cape Wager (B2).
    That would put one place both before and after the other. Nothing is changed.

`ask A about dangers` covers a crew's whole voyage, `chart` lines up all the places, `undo` takes a
declaration back, and `help` lists the rest. More crews come home after each of the first two
voyages. You win when a ship gets through unharmed, with a guide that has all seven crews' places,
each of them once.

## What's proved
- Each crew's account has only places on the stretch that it sailed, in their true order. It answers
  a question just when it notices that kind of thing, and answers from the place that it saw.
- The chart never has a place both before and after another, whatever is declared or undone.
- A refused identification leaves the chart as it was. The refusal holds a real chain of accounts
  and declarations that rules it out, so nothing that could be true is refused as out of order.
- Undoing an identification removes that one from the chart, and changes no other, nor any account's
  order.
- The chart groups stories as one place just as the identifications require, and the positions that
  it gives them agree with every crew's order.
- At a danger, the ship is hurt just when the advice that the captain heeds is missing or wrong.

## What's only tested
- How much each crew remembers and notices, and the wording of every reply, including a refusal's
  reason.
- Reading commands, handing the accounts to the chart, choosing what `undo` takes back, and that one
  refusal cancels its whole line.
- That every page reads, after an undo, as if the identification had never been made.
- Composing the guide from the chart, which advice the captain heeds, and the rest of the voyage:
  a right guide gets through, a wrong one is never faultless, and the letters are true.
- That a coast can be won. A simple automatic player, which sees only what the crews and captains
  say, wins on the generated coasts that the tests try.
- That the program always answers, and doesn't panic. Indexes and arithmetic that the compiler
  doesn't prove safe are checked at run time.
