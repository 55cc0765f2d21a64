import ./phrasebook { every_detail, meanings }

test "every crew's words for a detail mean that detail, and no other" {
  for crew in Crew.all {
    for detail in every_detail { expect meanings(crew.describe(detail)) == [detail] }
  }
}

test "what can be seen is told in three voices" {
  voices: List<List<Crew>> = [
    [:fishers, :whalers, :smugglers],
    [:clipper, :surveyors],
    [:pilgrims, :traders],
  ]

  for detail in every_detail.filter(each => each is not :danger(_) | :water(_)) {
    expect Crew.all.group_by(crew => crew.describe(detail)).values() == voices
  }
}

test "a warning gives both the danger and its remedy" {
  detail = Detail.danger(each(coast.Danger.all))
  (what, some(remedy)) = Crew.fishers.describe(detail).cut_text(", so ") else panic("no remedy")
  expect meanings(what) == [detail] and meanings(remedy) == [detail]
}

test "a name's form fits the kind of place" {
  expect Crew.all.map(crew => Kind.all.map(kind => crew.place_name(kind, "X")).join(", ")) == [
    "X Nose, X Hole, X Lump, X Beck",
    "Cape X, X Roads, X Isle, X River",
    "Point X, X Bay, X Island, River X",
    "X Head, X Sound, X Holm, X Creek",
    "X Elbow, X Pocket, X Hat, X Tap",
    "Saint X's Brow, Saint X's Rest, Saint X's Cell, Saint X's Tears",
    "Kao X, Lai X, Isu X, Oru X",
  ]
  expect Kind.all.map(kind => kind.name) == ["headland", "bay", "island", "river"]
}
