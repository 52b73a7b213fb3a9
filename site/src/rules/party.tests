import ./face { Feature }

test "every case has a full lineup, with no name twice, and any guest may be the thief" {
  difficulty = each(Difficulty.all)
  var thefts = List.filled(difficulty.guest_count, 0)
  for number in 1..=last_case {
    party = Party(number, difficulty)
    expect Set.of(party.guests.map(guest => guest.name)).size == difficulty.guest_count
    thefts[party.thief] += 1
  }

  fair_share = last_case / difficulty.guest_count
  expect thefts.all(count => (count - fair_share).abs() < fair_share / 10)
}

test "a case is the same each time, and differs from the next" {
  expect Party(77, :sleuth) == Party(77, :sleuth)
  expect Party(77, :sleuth).faces != Party(78, :sleuth).faces
}

test "relatives share features" (number: CaseNumber, difficulty: Difficulty) {
  faces = Party(number, difficulty).faces
  shared = Feature.all.count(feature => {
    faces.all(face => face.level(feature) == faces[0].level(feature))
  })

  expect shared >= difficulty.shared_features
}
