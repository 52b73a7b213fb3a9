import ./face { steps_between, steps_in }

test "the offers all differ from each other and from the portrait" (portrait: Face, seed: u32) {
  round = each(0..8)
  offers = variations(portrait, round, seed)
  expect Set.of(offers + [portrait]).size == 7
}

test "a themed round shows every level of two features, and leaves the rest" (
  portrait: Face,
  seed: u32,
) {
  round = each(0..5)
  (first, second) = theme_of(round) else panic("the first five rounds have themes")
  faces = variations(portrait, round, seed) + [portrait]
  for feature in Feature.all {
    levels = Set.of(faces.map(face => face.level(feature)))
    expect levels.size == if feature == first or feature == second { 7 } else { 1 }
  }
}

test "every feature has a themed round" {
  for feature in Feature.all {
    expect themes.count(((first, second)) => first == feature or second == feature) == 1
  }
}

test "a whole-face round makes three small changes in each offer" (portrait: Face, seed: u32) {
  offers = variations(portrait, planned_rounds - 1, seed)
  for offer in offers {
    expect Feature.all.count(feature => steps_in(feature, offer, portrait) > 0) == 3
    expect steps_between(offer, portrait) <= 6
  }

  for feature in Feature.all {
    expect offers.any(offer => steps_in(feature, offer, portrait) > 0)
  }
}
