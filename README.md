# Seven Names for One Cape

A puzzle for the terminal. You're a mapmaker who has never left port. Seven crews have sailed the
same generated coast, and each has its own names, its own words for what it saw and its own idea of
a day's sail. Question them, declare which of their places are the same, and send a captain out with
the guide that results. The letters tell how it fared against the real shore.

## Playing
Build it with `stet build`, and run `tmp/main`. Add `--coast 1` to choose a coast and not get a
random one. These lines are a start on coast 1:

    hear B
    hear A
    ask A about shores
    ask B about shores
    same Granny's Nose and Cape Punctual
    same A2 B2
    guide
    send

The fishers' "rock white as a gull" is the clipper's "cliffs of chalk", so the first `same` joins
their warning of squalls to a landmark that a stranger can find. You needn't have asked for either,
since `same` asks about the places that it joins, and prints each answer that you haven't had in
full. The second is refused:

    Refused: Donkey Nose (A2) and Cape Wager (B2) can't be one place.
      - The Marigold passed Donkey Nose (A2) before Granny's Nose (A5).
      - You say that Granny's Nose (A5) is Cape Punctual (B1).
      - The Petrel passed Cape Punctual (B1) before Cape Wager (B2).
    That would put one place both before and after the other. Nothing is changed.

`ask A5` gets all that a crew knows of one place, `chart` lines up all the places, and `help` lists
the rest. `undo` takes a declaration back, and with it the details that only the join gave to `hear`
and the guide. What you got by `ask` stays.

Give a place by its code, by its name or as the game prints it, as in `undo Granny's Nose (A5)`.

`same` and `undo` take one pair, or one list of places, at a time. A line with a comma, or two
different places, between one equals sign and the next is refused and changes nothing, so you can't
paste in `A5=B1, C2=D1` from the chart. Full-width signs count too. That's the only check for pairs:
any other line is one list of places, such as `same A5=B1=C2` or `same A14==B2, C5`. So
`same A2 C1, A5 B1` tries to make all four one place.

More crews come home after each of the first two voyages. You win when a ship gets through unharmed,
with a guide that has all seven crews' places, each of them once. The captain may still correct its
leagues and its order. A letter also says when a mishap was one that neither the crews in port nor
the log could have helped you avoid.

The captains keep a log of the places where they met or feared a danger, went ashore for water or
corrected your leagues. `hear L` prints it, with each place's true kind, landmark and leagues. On
coast 1 the first ship is hurt at a river whose landmark no crew in port knows. After that,

    same Kettle Beck and League 84

gives Kettle Beck the log's landmark, stands it at exactly 84 leagues, and reckons the fishers'
other places from there. A logged place is in the guide only once it's joined, and you can win
without joining any.

## What's proved
The proofs are about the game's data. Reading what you type is only tested, apart from what's under
"Your lines". So are printing the replies, which crews are in port and which answers an `ask`
records.

Below, a story is what one crew tells of one place, and an entry is one place in your guide, with
all the stories that you've joined there. A mishap is being hurt by a danger, or going thirsty.

**Your lines**
- No `ask`, `same` or `undo` counts a place twice. Which places the line names, and in what order,
  is only tested.
- A line that's refused as it's read, as one with several pairs is, changes nothing. Which lines are
  refused is only tested.
- No line is read as hearing a crew that's at sea, or as asking it about a topic. That it answers no
  question about a place is only tested.

**The accounts**
- Each crew's account has only places on the stretch that it sailed, in their true order, and no
  line that you type changes it. A crew answers a question just when it notices that kind of thing,
  and the answer is true of the place that it saw. Both rest on the tables of stretches and of what
  each crew notices, which are only tested.

**The captains' log**
- A voyage adds just the places where the ship met or feared a danger or went ashore for water, and
  the one whose leagues the captain corrected. The ship passed each of them. No row is lost or
  repeated.
- Its rows are in their true order, each with its place's true leagues and landmark.

**The chart**
- It never has a place both before and after another in the crews' accounts and the log, whatever is
  declared or undone.
- A `same` is accepted whole if it could be true along with your other identifications, and adds
  nothing that it didn't say. Each of its identifications is kept, even one that already followed
  from others. A `same` that couldn't be true changes nothing, and the refusal holds a real chain of
  accounts and declarations that rules it out. So if you've made no mistake, a true identification
  is never refused.
- A `same` asks about no place that it doesn't name. It picks each place in its new identifications
  once, unless you've already been told all that's known of it. Printing their answers, in the order
  typed, is only tested.
- An `undo` of one place takes back just the identifications that name it. An `undo` of several
  takes back just those between two of them.
- A bare `undo` adds nothing to the chart. That it takes back your latest line is only tested.

**The guide**
- It has each story of the crews in port, and each logged place that you've joined, in one entry,
  and has no others. It keeps the order of every crew and of the log. Stories share an entry just
  when your identifications require it.
- An entry with a logged place is at exactly that place's leagues, however wrongly it's joined.
- For a joined story, the guide has all that its crew knows. For any other, it has just what you got
  by `ask`, which a `same` never adds to. For a logged place, it has the landmark. It has no other
  details, and each is true of the place that its story was really about.
- Every detail that a join brings to the guide is one that you got by `ask`, that's in the log, or
  that a `same` picked to ask about.

**The voyage**
- It's faultless just when the guide is right. A right guide has no two places as one and no place
  twice, and joins every danger, and a spring on each side of the cape, to its landmark. Its leagues
  don't count toward that, and nor does the order of places that the accounts leave open.
- The captain calls the guide perfect just when it's right, and has every story at its true leagues
  and in its true order. Which entries are named for correction is only tested.
- Every danger that the ship passed is reported. The ship is hurt there just when the entries that
  give that place's kind and landmark have no warning, or a wrong one. No two places of one kind
  have the same landmark.
- What's reported of dangers, springs, muddled entries and repeats is true of the real shore and
  of the guide, including how many times a place is repeated.
- The crew go thirsty just at the end of a half of the way on which the casks weren't filled.
- The ship turns back at the fourth mishap, unless that's at the last place, and reports nothing
  beyond.
- A mishap is excused just when even the best guide would have had no advice to avoid it. That's the
  guide you'd get from the crews in port and the log, with everything asked and every place rightly
  joined. Three things are only tested: which excuse is given, that a ship's own additions to the
  log don't count, and that a ship that turns back spares you the blame just when every mishap is
  excused.

Answering a line never loops forever. That doesn't rule out a panic.

## What's only tested
Most of these tests type commands into generated games, and read the replies with a phrasebook of
their own. They compare what they read with a plain model that's worked out from the real coast.
- The words: that each answer is printed beside the right place and means the right thing, that a
  refusal's printed reason is true, that an undo says whether the two places are now apart, and that
  the accounts, the chart, the guide and the log print what they hold.
- That the letters tell all that happened and nothing else, under the right names, with the right
  excuses, corrections and closing, and that the game ends just on a faultless voyage with all seven
  crews in port.
- Reading commands and handing each to the right proved code, which crews are in port, and which
  answers an `ask` records. That includes that a line means the same by code, by name or as printed.
- Generating a coast: how much each crew remembers, its names and its days, that every place can be
  logged, that the fishers know nearly every place on their stretch, and that a right guide can be
  made from what the crews know.
- The chart's estimates of leagues, how far they give way to the log, and that they give away
  nothing that you weren't told.
- That a place that isn't logged can't be named, is in no refusal and has no effect on any page, and
  that a logged one has none on the chart or the guide until it's joined.
- That every page reads, after an undo, as if the identification had never been made, with the log
  or without.
- That a coast can be won. A simple automatic player, which has only the printed replies to go on,
  wins on the generated coasts that the tests try.
- That the program doesn't panic. Indexes, arithmetic and preconditions that the compiler doesn't
  prove are checked at run time.
