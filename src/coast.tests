fn coast_of(seed: Int) -> Coast {
  var rng = random.new(seed)
  generate(edit rng)
}

test "a coast runs away from home, with the cape in its middle third" (seed: Int) {
  coast = coast_of(seed)
  expect coast.places.size == place_count
  for at in 1..place_count {
    expect coast.places[at - 1].leagues < coast.places[at].leagues
  }

  expect 8 <= coast.cape < 16

  great = coast.places.filter(place => place.prominence > max_ordinary_prominence)
  expect great.map(place => place.kind) == [:headland, :headland, :headland]
  expect great[1] == coast.places[coast.cape]
}

test "neighbors of one kind look different in every way" (seed: Int) {
  places = coast_of(seed).places
  for later, b in places {
    for earlier, a in places[..later] {
      if a.kind != b.kind { continue }
      expect a.mark != b.mark
      if later - earlier <= 8 { expect a.shore != b.shore and a.life != b.life }
    }
  }
}

test "a number always gives the same coast, and another gives another" {
  expect coast_of(1) == coast_of(1)
  expect coast_of(1) != coast_of(2)
}
