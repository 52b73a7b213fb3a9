test "steps are added up over every feature, in either direction" {
  a = Face { levels: [0, 6, 3, 3, 1, 5, 2, 4, 0, 6] }
  b = Face { levels: [6, 0, 3, 4, 2, 2, 2, 6, 1, 4] }
  expect steps_between(a, b) == 6 + 6 + 0 + 1 + 1 + 3 + 0 + 2 + 1 + 2
  expect steps_between(a, plain_face) == 18
}

test "each feature has a level of its own" {
  for feature in Feature.all {
    face = plain_face.adjusted(feature, 5)
    expect Feature.all.filter(other => face.level(other) == 5) == [feature]
    expect steps_between(face, plain_face) == 2
  }
}
