# Seven Names for One Cape

This is a puzzle game for the terminal. You're a mapmaker who has never left port, and the town
wants a sailing guide to a coast that you've never seen. Seven crews have sailed it, but each has
its own names, its own words for what it saw and its own idea of a day's sail. You question them,
decide which of their stories are about the same place, and send a captain out with the guide that
results. The captain's letters tell you how it fared against the real shore.

## How to play
Build the game with `stet build`, run `tmp/main`, and type one command on each line. You get a
random coast, unless you choose one with an option such as `--coast 1`.

You win when a ship gets through unharmed with a guide that has all seven crews' places, each of
them once. The captain may still correct its leagues and its order. Three crews are in port at
first, and more come home after each of the first two voyages, so you need three to win.

A captain knows a place only by its kind and its landmark, and no crew notices both landmarks and
dangers. So you have to join one crew's warning to another's landmark. The ship also needs a spring
that it can find on each side of the great cape.

| Type | To |
|-|-|
| `hear B` | Read a crew's account of its voyage. |
| `ask A5` | Learn all that a crew knows of one of its places. |
| `ask A about shores` | Ask a crew about shores, landmarks, wildlife, dangers or water. |
| `same A5 B1` | Declare that two places, or more, are one. The crews then tell you about them. |
| `undo` | Take back your latest declaration, and the details that only it gave to your guide. |
| `chart` | See all the places in order, as you now have them. |
| `guide` | Read the guide that your decisions make. |
| `send` | Send a captain out with it, and read the letters. |
| `help` | List these and the other commands. |

You can give a place by its code, by its name or as the game prints it, as in
`undo Granny's Nose (A5)`.

### An example
After `stet build`, this command plays four lines on coast 1:

```sh
printf 'hear B\nsame A5 B1\nsame A2 B2\nquit\n' | tmp/main --coast 1
```

It prints this:

```text
SEVEN NAMES FOR ONE CAPE (coast 1)

You are the mapmaker of Harrowmouth, and have never been past the harbor wall.
The town wants a sailing guide to Port Meridian. Seven crews know something of
the way, but each has its own names for things, and its own idea of a day's
sail. Find out which of their stories are about the same places.

In port:
  A  the Marigold, a fishing boat        remembers 20 places
  B  the Petrel, a mail clipper          remembers 3 places
  C  the Diligence, a survey brig        remembers 9 places
4 more are at sea. Some will come home each time you send out a captain.

Begin with: hear B. For the other commands: help

From the Petrel, Captain Voss: "I have four minutes. One does not look at the
coast, one gets past it."
Out from Harrowmouth, in order:
  B1   Cape Punctual           headland  1 day
  B2   Cape Wager              headland  2½ days
  B3   Cape Bonus              headland  3¾ days
They can be asked about: shores, landmarks.

Noted: Granny's Nose (A5) and Cape Punctual (B1) are one place.
Granny's Nose (A5), headland, 5 days out in the Marigold:
  "We found rock white as a gull; bats, thick at dusk; sudden squalls, so
  shorten sail beforehand; no water."
Cape Punctual (B1), headland, 1 day out in the Petrel:
  "We found cliffs of chalk; a natural arch."

Refused: Donkey Nose (A2) and Cape Wager (B2) can't be one place.
  - The Marigold passed Donkey Nose (A2) before Granny's Nose (A5).
  - You say that Granny's Nose (A5) is Cape Punctual (B1).
  - The Petrel passed Cape Punctual (B1) before Cape Wager (B2).
That would put one place both before and after the other. Nothing is changed.

You cap the ink. This was coast 1.

```

The fishers' "rock white as a gull" is the clipper's "cliffs of chalk", so the first `same` is a
good guess. It joins their warning of squalls to an arch that a stranger can find. The second is
refused, because the two crews would then have passed the same places in opposite orders.

### The captains' log
The captains keep a log of the places where they met or feared a danger, went ashore for water or
corrected your leagues. `hear L` prints it, with each place's true kind, landmark and leagues. You
can join a logged place to a crew's, and undo that, as you would any other. It's in the guide only
once it's joined, and you can win without joining any.

On coast 1, a first ship is hurt at a river whose landmark no crew in port knows, and its letter
says that you couldn't have helped that. After that, `same Kettle Beck and League 84` gives Kettle
Beck the log's landmark, stands it at exactly 84 leagues, and reckons the fishers' other places from
there.

### One pair at a time
`same` and `undo` take one pair, or one list of places, at a time. A line with a comma, or two
different places, between one equals sign and the next is refused and changes nothing, so you can't
paste in `A5=B1, C2=D1` from the chart. Full-width signs count too. That's the only check for pairs,
and any other line is one list of places, such as `same A5=B1=C2` or `same A14==B2, C5`. So
`same A2 C1, A5 B1` tries to make all four one place.

## What's proved
`stet prove` proves the rules below for every input. They're about the game's data, and not about
the words that it prints. They take as given which crews are in port, which stretch each crew
sailed, what kinds of thing it notices, and which answers you've got by `ask`.

Below, a story is what one crew tells of one place, which the code calls a sighting. An entry is one
place in your guide, with all the stories that you've joined there. A mishap is being hurt by a
danger, or going thirsty.

**Your lines**
- No `ask`, `same` or `undo` counts a place twice.
- A line that's refused as it's read changes nothing.
- No line is read as hearing a crew that's at sea, or as asking it about a topic.
- Answering a line never loops forever.

**The accounts**
- Each crew's account has only places on the stretch that it sailed, in their true order, and no
  line that you type changes it.
- A crew answers a question just when it notices that kind of thing, and the answer is true of the
  place that it saw.
- No two places of one kind have the same landmark.

**The captains' log**
- A voyage adds just the places where the ship met or feared a danger or went ashore for water, and
  the one whose leagues the captain corrected. The ship passed each of them. No row is lost or
  repeated.
- The rows are in their true order, each with its place's true leagues and landmark.

**The chart**
- The chart never has a place both before and after another in the crews' accounts and the log,
  whatever is declared or undone.
- A `same` is accepted whole if it could be true along with your other identifications, and adds
  nothing that it didn't say. Each of its identifications is kept, even one that already followed
  from others. A `same` that couldn't be true changes nothing, and the refusal holds a real chain of
  accounts and declarations that rules it out. So if you've made no mistake, a true identification
  is never refused.
- A `same` asks about no place that it doesn't name. It picks each place in its new identifications
  once, unless you've already been told all that's known of it.
- An `undo` of one place takes back just the identifications that name it. An `undo` of several
  takes back just those between two of them. A bare `undo` adds nothing to the chart.

**The guide**
- The guide has each story of the crews in port, and each logged place that you've joined, in one
  entry, and has no others. It keeps the order of every crew and of the log. Stories share an entry
  just when your identifications require it.
- An entry with a logged place is at exactly that place's leagues, however wrongly it's joined.
- For a joined story, the guide has all that its crew knows. For any other, it has just what you got
  by `ask`, which a `same` never adds to. For a logged place, it has the landmark. It has no other
  details, and each is true of the place that its story was really about.
- Every detail that a join brings to the guide is one that you got by `ask`, that's in the log, or
  that a `same` picked to ask about.

**The voyage**
- A voyage is faultless just when the guide is right. A right guide has no two places as one and no
  place twice, and joins every danger, and a spring on each side of the cape, to its landmark. Its
  leagues don't count toward that, and nor does the order of places that the accounts leave open.
- The captain calls the guide perfect just when it's right, and has every story at its true leagues
  and in its true order.
- Every danger that the ship passed is reported. The ship is hurt there just when the entries that
  give that place's kind and landmark have no warning, or a wrong one.
- What's reported of dangers, springs, muddled entries and repeats is true of the real shore and of
  the guide, including how many times a place is repeated.
- The crew go thirsty just at the end of a half of the way on which the casks weren't filled.
- The ship turns back at the fourth mishap, unless that's at the last place, and reports nothing
  beyond.
- A mishap is excused just when even the best guide would have had no advice to avoid it. That's the
  guide you'd get from the crews in port and the log, with everything asked and every place rightly
  joined.

## What's only tested
Everything else is only tested, by `stet test --scripts`. Many of the tests type commands into
generated games, read the replies with a phrasebook of their own, and compare them with a plain
model that's worked out from the real coast. They check these things:

- **Lines are read correctly.** A line names the right places in the right order, and means the same
  by code, by name or as printed. The right lines are refused, including those with several pairs,
  and each command reaches the right proved code.
- **The right crews answer.** Crews come home when they should, and one that's at sea answers no
  question about a place. An `ask` records the right answers, and a `same` prints its answers in the
  order typed.
- **The words are right.** Each answer is printed beside the right place and means the right thing.
  A refusal's printed reason is true. The accounts, the chart, the guide and the log print what they
  hold.
- **An undo leaves no trace.** A bare `undo` takes back your latest line, and the reply says whether
  the two places are now apart. Every page then reads as if the identification had never been made,
  with the log or without.
- **The letters tell all that happened, and nothing else.** They use the right names, give the right
  excuse, name the right entries for correction and close in the right way. A ship's own additions
  to the log don't count toward its excuses. A ship that turns back spares you the blame just when
  every mishap is excused.
- **A win comes when it should.** The game is won just on a faultless voyage with all seven crews in
  port.
- **A coast is generated as it should be.** Each crew has the right stretch, notices the right
  things, remembers the right number of places and has its own names and days. The fishers know
  nearly every place on their stretch, and every place can be logged.
- **A coast can be won.** A right guide can be made from what the crews know. A simple automatic
  player, which has only the printed replies to go on, wins on the coasts that the tests try.
- **The chart's leagues are fair estimates.** They come from the days and your identifications, give
  way to the log only as far as they must, and give away nothing that you weren't told.
- **The log gives nothing away.** A place that isn't logged can't be named, is in no refusal and has
  no effect on any page. A logged one has no effect on the chart or the guide until it's joined.
- **The program doesn't panic.** Indexes, arithmetic and preconditions that the compiler doesn't
  prove are checked at run time.
