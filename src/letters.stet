// The captain's letters home: one as far as the cape, and one for the rest of the way.
import ./coast { Danger, far_port }
import ./guide { Entry }
import ./prose { labeled, listed }
import ./verdict { Corrections, Excuse, Verdict, excuse }
import ./voyage { Happening, Outcome, Voyage }
import ./world { World }

const captains: [Str; 5] = [
  "Isolde Marrow", "Tobias Quill", "Hester Lund", "Amos Reed", "Cora Finch",
]

// A coast has each danger at most twice.
table escape(danger: Danger, is_again: Bool) -> Str {
  :tide_race | false => "we lay by for slack water, and crossed the race like a millpond"
  :tide_race | true  => "we anchored till the tide slept, and the mate caught our supper"
  :ledge     | false => "we stood a league out, and watched the swell break on the ledge"
  :ledge     | true  => "we gave the ledge its league, and saw the masts of one who didn't"
  :bank      | false => "we kept close in, with the sandbank roaring to seaward"
  :bank      | true  => "we slipped inside the bank, near enough to smell the grass"
  :squalls   | false => "we had two reefs in when the squall came, and lost only the cook's hat"
  :squalls   | true  => "we shortened sail under a blue sky, and the crew now think me a witch"
  :wreckers  | false => "we waited for daylight, and saw the wreckers go home with their lanterns"
  :wreckers  | true  => "we passed at noon, and waved to some very disappointed people"
}

table injury(danger: Danger) -> Str {
  :tide_race => "a tide race spun us twice around and took the boat off the deck"
  :ledge     => "we struck a sunken ledge, and have been pumping ever since"
  :bank      => "we ran on a sandbank, and threw a third of the cargo over to get off"
  :squalls   => "a squall caught us under full sail and carried away a topmast"
  :wreckers  => "we followed a wreckers' light into the surf, and left an anchor there"
}

table pardon(reason: Excuse) -> Str {
  :danger   => "No crew that you had met knew of it."
  :landmark => "No crew that you had met knew that place's landmark."
  :spring   => "No crew that you had met could have led us to a spring."
}

// `known` are the sightings that the player had, and `number` counts the voyages from 1.
pub fn write(
  world: World,
  known: [Size],
  entries: [Entry],
  voyage: Voyage,
  verdict: Verdict,
  number: Int,
) -> Text {
  cape = world.coast.cape
  captain = captains[(number - 1) % captains.size]
  outward = news(world, known, voyage.happenings, 0, cape + 1)
  ending = closing(verdict)
  if voyage.outcome is :turned_back(place) and place <= cape {
    return letter(origin(world, voyage.outcome), outward, ending, captain)
  }

  var onward = news(world, known, voyage.happenings, cape + 1, world.coast.places.size)
  if verdict is :corrected(found) { onward.append(corrections(world, entries, found)) }
  from_cape = "under the great cape, {world.coast.places[cape].leagues} leagues out"
  letter(from_cape, outward, "I send this by a fisherman. We go on at dawn.", captain)
    + "\n"
    + letter(origin(world, voyage.outcome), onward, ending, captain)
}

fn origin(world: World, outcome: Outcome) -> Text {
  :turned_back(place) = outcome else return far_port
  "a beach {world.coast.places[place].leagues} leagues out"
}

fn closing(verdict: Verdict) -> Str {
  match verdict {
    :turned_back => "The ship will bear no more of your guide. We are turning back."
    :turned_back_blameless =>
      "The ship will bear no more, through no fault of yours. We are turning back."
    :battered => "We have arrived, though the harbormaster took us for a wreck."
    :unharmed => "We have arrived without a scratch. Mend the rest, and I would swear by it."
    :corrected(_) => "We have arrived without a scratch, and I have no other complaint."
    :perfect => "We have arrived without a scratch, and I could not find one line to correct."
  }
}

fn corrections(world: World, entries: [Entry], found: Corrections) -> List<Text> {
  var paragraphs = found.reversed.map(at => {
    "You have {entries[at].title(world)} before {entries[at + 1].title(world)}, but we came to "
      + "them the other way round."
  })

  if found.farthest_off is some(at) {
    worst = entries[at]
    paragraphs.push(
      "Your leagues are only a reckoning, and are worst at {worst.title(world)}. You have "
        + "{worst.leagues}, and we logged {worst.real_leagues(world)}."
    )
  }

  paragraphs
}

fn letter(from: Str, paragraphs: [Text], ending: Str, captain: Str) -> Text {
  body = paragraphs.map(text => "{labeled("  ", text)}\n").join("")
  "From {from}. Dear mapmaker,\n\n{body}{labeled("  ", ending)}\n  Yours, Captain {captain}\n"
}

// Returns the paragraphs about the places from `first` up to but not including `end`.
fn news(world: World, known: [Size], happenings: [Happening], first: Int, end: Int) -> List<Text> {
  on_leg = happenings.filter(each => first <= each.place < end)
  var paragraphs = on_leg.filter_map(each => {
    text = try sentence(world, happenings, each)
    if excuse(world, known, each) is some(reason) { "{text} {pardon(reason)}" } else { text }
  })

  springs = on_leg.filter_map(each => {
    :watered(promised) = each.event else return none
    if is_of(world, promised, each.place) { world.label(promised) } else { none }
  })

  if not springs.is_empty() {
    paragraphs.push("We filled our casks at {listed(springs)}, just as you said.")
  }

  repeats = on_leg.filter_map(each => {
    :repeated(here, entries) = each.event else return none
    "{world.label(here)} {if entries == 2 { "twice" } else { "{entries} times" }}"
  })

  if not repeats.is_empty() {
    paragraphs.push(
      "We wasted days looking for places that we had already passed. Under one name or another, "
        + "you have {listed(repeats)}."
    )
  }

  paragraphs
}

// Advice that's been joined to the wrong place may happen to fit there. The captain mustn't then
// write as if the ship had been at the place that the advice was about.
fn is_of(world: World, sighting: Size, place: Size) -> Bool {
  world.sightings[sighting].place == place
}

// Repeats, and springs that were where the guide said, are listed together and have no sentence.
fn sentence(world: World, happenings: [Happening], happening: Happening) -> Text? {
  place = world.coast.places[happening.place]
  seen = "{place.kind.with_article()} with {place.mark.learned}, {place.leagues} leagues out"
  match happening.event {
    :warned(warning) => {
      is_again = happenings.any(each => {
        each.place < happening.place
          and each.event is :warned(earlier)
          and earlier.danger == warning.danger
      })

      name = world.label(warning.sighting)
      if is_of(world, warning.sighting, happening.place) {
        "At {name} {escape(warning.danger, is_again)}."
      } else {
        "We took {seen}, for {name}, and there {escape(warning.danger, is_again)}."
      }
    }
    :misled(danger, heeded) => "At {seen}, we did as you say for {world.label(heeded.sighting)}, "
      + "and looked out for {heeded.danger.what}. Instead {injury(danger)}."
    :unrecognized(warning) => "At {seen}, {injury(warning.danger)}. I learn that this was "
      + "{world.label(warning.sighting)}. You warn of it, but not by that landmark."
    :unwarned(danger) => "At {seen}, {injury(danger)}. Your guide has no word of that."
    :false_alarm(warning) => "We took {seen}, for {world.label(warning.sighting)}, and lost a day "
      + "in fear of {warning.danger.what}. A child could sail there."
    :watered(promised) if not is_of(world, promised, happening.place) =>
      "We took {seen}, for {world.label(promised)}, and filled our casks there."
    :found_dry(promised) => "We took {seen}, for {world.label(promised)}, and rolled the casks "
      + "ashore. We rolled them back empty."
    :thirsted => if happening.place == world.coast.cape {
      "We found no water between home and the cape, and half the crew are down with thirst."
    } else {
      "We found no water beyond the cape, and have been licking the dew off the rail."
    }
    :muddled(here, elsewhere) => "You have {world.label(here)} and {world.label(elsewhere)} as one "
      + "place. I have asked ashore, and they laughed."
    :watered(_) | :repeated(_, _) => none
  }
}
