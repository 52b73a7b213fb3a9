import ../helpers/notation { portrait_of }

test "the offers all differ from each other and from the portrait" (portrait: Portrait, seed: u32) {
  round = each(0..8)
  offers = variations(portrait, round, seed)
  expect Set.of(offers + [portrait]).size == if has_offers(portrait, round) { 7 } else { 1 }
}

test "a themed round shows every level of what's drawn of two features, and leaves the rest" (
  portrait: Portrait,
  seed: u32,
) {
  round = each(0..5)
  (first, second) = theme_of(round) else panic("the first five rounds have themes")
  faces = variations(portrait, round, seed) + [portrait]
  for feature in Feature.all {
    levels = Set.of(faces.map(face => face.level(feature)))
    is_asked = (feature == first or feature == second) and not portrait.is_blank(feature)
    expect levels.size == if is_asked { 7 } else { 1 }
    expect levels.has(none) == portrait.is_blank(feature)
  }
}

test "every feature has a themed round" {
  for feature in Feature.all {
    expect themes.count(((first, second)) => first == feature or second == feature) == 1
  }
}

fn expect_six_small_changes(portrait: Portrait, seed: Int) {
  offers = variations(portrait, planned_rounds - 1, seed)
  face = portrait.filled_from(plain_face)
  expect Set.of(offers).size == 6
  for offer in offers {
    expect offer.blanks() == portrait.blanks()
    expect Feature.all.count(feature => offer.steps_in(feature, face) > 0) == 3
    expect Feature.all.all(feature => offer.steps_in(feature, face) <= 2)
  }

  for feature in portrait.drawn() {
    expect offers.any(offer => offer.steps_in(feature, face) > 0)
  }
}

test "a whole-face round makes three small changes in each offer" (portrait: Portrait, seed: u32) {
  expect_six_small_changes(portrait, seed)
}

// At the end of a scale there are just two small changes, so offers are likeliest to repeat.
test "there are six different offers however few features are drawn" {
  count = each(3..=10)
  portrait =
    portrait_of(each("0606060606", "1515151515", "3333333333")[..count].pad_end(10, fill: '?'))
  for seed in 0..300 { expect_six_small_changes(portrait, seed) }
}
