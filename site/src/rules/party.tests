import codec
import sha256 { Sha256 }
import ./face { Feature }

test "every case has a full lineup, with no name twice, and any guest may be the thief" {
  difficulty = each(Difficulty.all)
  var thefts = List.filled(difficulty.guest_count, 0)
  for number in 1..=last_case {
    party = Party(number, difficulty)
    expect Set.of(party.guests.map(guest => guest.name)).size == difficulty.guest_count
    thefts[party.thief] += 1
  }

  fair_share = last_case / difficulty.guest_count
  expect thefts.all(count => (count - fair_share).abs() < fair_share / 10)
}

test "a case is the same each time, and differs from the next" {
  expect Party(77, :sleuth) == Party(77, :sleuth)
  expect Party(77, :sleuth).faces != Party(78, :sleuth).faces
}

test "relatives share features" (number: CaseNumber, difficulty: Difficulty) {
  faces = Party(number, difficulty).faces
  shared = Feature.all.count(feature => {
    faces.all(face => face.level(feature) == faces[0].level(feature))
  })

  expect shared >= difficulty.shared_features
}

// Writes each guest's name, their levels, and their skin, shirt and hat, and stars the thief.
fn roll_call(party: Party) -> List<Text> {
  List.filled_by(party.guests.size, i => {
    levels = party.faces[i].levels.map(level => "{level}").join("")
    coloring = party.guests[i].coloring
    star = if i == party.thief { "*" } else { "" }
    "{star}{party.name(i)} {levels} {coloring.skin}{coloring.shirt}{coloring.hat}"
  })
}

// Links that have been sent, and casebooks that have been saved, hold only a number and a
// difficulty. If the next two tests fail, those now show other guests, so mend the code and leave
// these answers alone.
test "a case at each difficulty has the guests that it's always had" {
  expect roll_call(Party(7, :rookie)) == [
    "Ada 3165140201 171", "Pia 5461364651 175", "Zuzu 4615325005 412", "*Dev 2001653121 252",
    "Effie 4565146053 463", "Nico 0304011455 237",
  ]
  expect roll_call(Party(1234, :sleuth)) == [
    "Dev 5466135146 070", "Gus 3462155166 137", "Kit 6463155216 421", "Effie 6412155636 355",
    "Nico 5435565406 246", "Suki 3401145016 065", "*Juno 5450415306 237", "Bo 1451205636 245",
  ]
  expect roll_call(Party(9999, :legend)) == [
    "Uma 1500461352 255", "Kit 5506461352 204", "Remy 6003451152 102", "Pia 5300411652 222",
    "*Otto 3506411052 116", "Iggy 0005451352 006", "Milo 5500431052 100", "Nico 0603411552 054",
  ]
}

table fingerprint(difficulty: Difficulty) -> Str {
  :rookie => "41dd5a5f550eaf99964c70b68dc517c864f4a807f08ebe6989b8881e53d9d691"
  :sleuth => "ccdad54d9fb10e17ca7ba1670e50b80c458da8c03c6acb8fc73c78a004aa3a1c"
  :legend => "22912db7073b88d2bff9dcbc75097cafebd6b1b2b97784571860b88ef9fca3b8"
}

test "no case has changed since the game came out" {
  set_time_limit(120s)
  difficulty = each(Difficulty.all)
  var hash = Sha256()
  for number in 1..=9999 {
    hash.add(roll_call(Party(number, difficulty)).join(", ") + "\n")
  }

  expect codec.hex(hash.digest()) == fingerprint(difficulty)
}

// A saved portrait is just its ten levels, so their order gives them their meaning.
test "the features are in the order that portraits were saved in" {
  expect Feature.all
    == [:hair_length, :hair_color, :curls, :head, :eyes, :eyebrows, :nose, :mouth, :ears, :freckles]
}
