// How a player understands the game's words, for the tests that read what it prints. This is
// written apart from the game's own tables, so that a slip in those shows up as a wrong meaning.
import ./coast { Danger, Detail, Life, Mark, Shore }

// Any one of these words tells a reader which detail is meant.
table clues(detail: Detail) -> Str {
  :shore(:white)            => "white as,chalk,linen"
  :shore(:red)              => "rust,sandstone,embers"
  :shore(:black)            => "black,midnight"
  :shore(:sand)             => "but sand,dunes,hourglass"
  :shore(:forest)           => "trees,wooded,fleece"
  :landmark(:tower)         => "tower,tooth"
  :landmark(:pine)          => "one tree,pine,hermit"
  :landmark(:arch)          => "hole through,arch,door"
  :landmark(:peaks)         => "humps,summits,sisters"
  :landmark(:waterfall)     => "falling,cascade"
  :landmark(:wreck)         => "hulk,stranded,unburied"
  :landmark(:smoke)         => "smokes,volcanic,incense"
  :landmark(:stones)        => "in a ring,circle,giants"
  :life(:seals)             => "seals,dogs of the sea"
  :life(:gannets)           => "gannet,white birds"
  :life(:goats)             => "goats,horns"
  :life(:turtles)           => "turtles,armor"
  :life(:otters)            => "otters,furred"
  :life(:bats)              => "bats,mice"
  :danger(some(:tide_race)) => "tide,slack water"
  :danger(some(:ledge))     => "ledge,a league out"
  :danger(some(:bank))      => "bank,close in"
  :danger(some(:squalls))   => "squall,shorten"
  :danger(some(:wreckers))  => "wreckers,daylight,at noon"
  :danger(none)             => "no danger"
  :water(true)              => "spring of,WATER"
  :water(false)             => "no water"
}

pub const every_detail: List<Detail> = Shore.all.map(shore => Detail.shore(shore))
  + Mark.all.map(mark => Detail.landmark(mark))
  + Life.all.map(life => Detail.life(life))
  + Danger.all.map(danger => Detail.danger(danger))
  + [Detail.danger(none), Detail.water(true), Detail.water(false)]

// Returns the details that the text speaks of, in the order that it first does.
pub fn meanings(text: Str) -> List<Detail> {
  var found = List<(Int, Detail)>()
  for detail in every_detail {
    starts = clues(detail).split(',').filter_map(clue => text.find_bytes(clue))
    if starts.min() is some(start) { found.push((start, detail)) }
  }

  found.sorted_by(each => each.0).map(each => each.1)
}

expect meanings("sea otters under twin summits") == [:life(:otters), :landmark(:peaks)]
