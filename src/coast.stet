// The real shore, which the player never sees: a line of places from the home port to the far one.
import random { Rng }

pub const home_port = "Harrowmouth"
pub const far_port = "Port Meridian"

pub type Kind = headland | bay | island | river

pub fn Kind.with_article(self) -> Text {
  if self is :island { "an island" } else { "a {@name}" }
}

// Each thing that can be seen has three wordings, since crews don't talk alike.
pub table Shore | plain: Str              | learned: Str              | fanciful: Str {
  white         | "rock white as a gull"  | "cliffs of chalk"         | "walls of new linen"
  red           | "rock red as rust"      | "cliffs of red sandstone" | "walls of live embers"
  black         | "rock black as tar"     | "cliffs of black basalt"  | "walls of midnight"
  sand          | "nothing but sand"      | "a line of dunes"         | "hills poured from an hourglass"
  forest        | "trees down to the wet" | "a densely wooded shore"  | "a green fleece to the water"
}

pub table Mark | plain: Str                   | learned: Str              | fanciful: Str {
  tower        | "a stump of a tower"         | "a ruined watchtower"     | "a king's last tooth, of cut stone"
  pine         | "one tree on its own"        | "a solitary pine"         | "a green hermit, arms outspread"
  arch         | "a hole through a rock"      | "a natural arch"          | "a door with no house to it"
  peaks        | "two humps, side by side"    | "twin summits"            | "two sisters wearing one cloud"
  waterfall    | "water falling from high up" | "a cascade"               | "a bride's veil, always falling"
  wreck        | "an old hulk's ribs"         | "a stranded wreck"        | "the bones of a ship unburied"
  smoke        | "a hill that smokes"         | "a volcanic cone"         | "a mountain burning incense"
  stones       | "big stones in a ring"       | "an ancient stone circle" | "giants standing in council"
}

pub table Life | plain: Str                 | learned: Str        | fanciful: Str {
  seals        | "seals, barking all night" | "a colony of seals" | "dogs of the sea, with sad eyes"
  gannets      | "gannets, diving"          | "a gannetry"        | "white birds that fall like spears"
  goats        | "wild goats"               | "feral goats"       | "bearded climbers with horns"
  turtles      | "turtles"                  | "nesting turtles"   | "slow swimmers in their own armor"
  otters       | "otters in the weed"       | "sea otters"        | "furred sleepers, afloat hand in hand"
  bats         | "bats, thick at dusk"      | "a roost of bats"   | "mice that take wing at vespers"
}

pub table Danger | what: Str                | remedy: Str {
  tide_race      | "a tide race"            | "wait for slack water"
  ledge          | "a sunken ledge"         | "stand a league out to sea"
  bank           | "a sandbank offshore"    | "keep close in"
  squalls        | "sudden squalls"         | "shorten sail beforehand"
  wreckers       | "wreckers' false lights" | "pass by daylight"
}

// What there is to ask about a place.
pub table Topic | plural: Str {
  shore         | "shores"
  landmark      | "landmarks"
  life          | "wildlife"
  danger        | "dangers"
  water         | "springs"
}

pub type Detail = shore(Shore) | landmark(Mark) | life(Life) | danger(Danger?) | water(Bool)

pub type Voice = plain | learned | fanciful

pub fn Voice.describe(self, detail: Detail) -> Text {
  match detail {
    :shore(shore) => @choose(shore.plain, shore.learned, shore.fanciful)
    :landmark(mark) => @choose(mark.plain, mark.learned, mark.fanciful)
    :life(life) => @choose(life.plain, life.learned, life.fanciful)
    :danger(some(danger)) => "{danger.what}, so {danger.remedy}"
    :danger(none) => "no danger"
    :water(true) => "a spring of sweet water"
    :water(false) => "no water"
  }
}

fn Voice.choose(self, plain: Str, learned: Str, fanciful: Str) -> Text {
  match self {
    :plain => plain
    :learned => learned
    :fanciful => fanciful
  }
}

pub data Place {
  kind: Kind,
  leagues: Int,     // from the home port
  prominence: Int,  // how hard it is to overlook
  shore: Shore,
  mark: Mark,
  life: Life,
  danger: Danger? = none,
  has_spring: Bool = false,
}

pub fn Place.detail(self, topic: Topic) -> Detail {
  match topic {
    :shore => :shore(@shore)
    :landmark => :landmark(@mark)
    :life => :life(@life)
    :danger => :danger(@danger)
    :water => :water(@has_spring)
  }
}

pub data Coast {
  places: List<Place>,
  cape: Size,  // the place that every crew remembers
}

// No two places of one kind have the same landmark, so a captain can't mistake one for the other.
pub spec fn have_own_landmarks(places: [Place]) -> Bool {
  every a, first in places {
    every b, second in places {
      if first.kind == second.kind and first.mark == second.mark { a == b }
    }
  }
}

pub const min_leagues_apart = 4

// The chart's positions are in small parts of a league, so that moving one to keep the order hardly
// shows.
pub const parts_per_league = 100

pub spec fn are_leagues_apart(places: [Place]) -> Bool {
  (every place in places { place.leagues > 0 }) and every later in 0..places.size {
    every earlier in 0..later {
      places[earlier].leagues + min_leagues_apart <= places[later].leagues
    }
  }
}

// The coast is made of reaches, each with one place of every kind.
const reach_count = 6
pub const place_count = 24

const max_ordinary_prominence = 50
const great_prominence = 100

// The dangers and springs are added later, once it's known who saw what.
pub fn generate(edit rng: Rng) -> Coast {
  claim result.places.size == place_count and result.cape < 16
  claim have_own_landmarks(result.places) and are_leagues_apart(result.places)

  // Each third of the coast has one great headland, and the middle one is the cape.
  great_reaches = [rng.between(0, 1), rng.between(2, 3), rng.between(4, 5)]
  var places = List<Place>(), leagues = 0, cape = 0
  for reach in 0..reach_count {
    invariant places.size == 4 * reach and cape < 16 and have_own_landmarks(places)
    invariant leagues >= 0
      and are_leagues_apart(places)
      and every place in places { place.leagues <= leagues }

    var kinds = Kind.all.list()
    rng.shuffle(edit kinds)
    for kind in kinds {
      invariant have_own_landmarks(places)
      invariant leagues >= 0
        and are_leagues_apart(places)
        and every place in places { place.leagues <= leagues }

      is_great = kind is :headland and great_reaches.has(reach)
      if is_great and reach == great_reaches[1] { cape = places.size }
      prominence = if is_great { great_prominence } else { rng.between(1, max_ordinary_prominence) }
      leagues += rng.between(4, 9)

      // Places of one kind may look alike, but only if they're far enough apart for the days of
      // travel to tell them apart.
      kin = places.filter(place => place.kind == kind)
      near = kin.last_items(2)
      shore = pick_unused(edit rng, Shore.all, near.map(place => place.shore))
      life = pick_unused(edit rng, Life.all, near.map(place => place.life))
      mark = pick_unused(edit rng, Mark.all, kin.map(place => place.mark))
      places.push(Place { kind, leagues, prominence, shore, mark, life })
    }
  }

  Coast { places, cape }
}

fn pick_unused<T: Copy + Equal>(edit rng: Rng, choices: [T], used: [T]) -> T {
  claim not used.has(result)

  rng.choice(choices.filter(choice => not used.has(choice)))
    else panic("each table has more rows than a place has neighbors to differ from")
}
