import ./face { Face, Feature, plain_face }
import ./portrait { plain_portrait }

// Returns a face that's this many steps from the plain one.
fn face_at(steps: Int) -> Face {
  var face = plain_face
  for i, feature in Feature.all {
    face = face.adjusted(feature, 3 + (steps - 3 * i).clamp(0, 3))
  }

  face
}

fn examine_at(steps: [Int]) -> Finding { examine(plain_portrait, steps.map(face_at)) }

test "a lead of three steps is enough, wherever the guest stands" {
  expect examine_at([4, 7, 9]).accused() == some(0)
  expect examine_at([9, 4, 7]).accused() == some(1)
  expect examine_at([7, 9, 4]) == Finding { nearest: 2, runner_up: 0, lead: 3 }
}

test "she declines on a tie, and on a lead of one or two steps" {
  rival = each(4, 5, 6)
  expect examine_at([20, 4, rival]).accused() is none
  expect examine_at([rival, 20, 4]).accused() is none
}

test "a tie for second place doesn't stop her" { expect examine_at([9, 9, 2]).accused() == some(2) }

test "the order of the lineup doesn't change whom she accuses" (
  portrait: Portrait,
  a: Face,
  b: Face,
  others: List<Face>,
) {
  lineup = [a, b] + others
  backward = lineup.reversed()
  expect examine(portrait, lineup).accused().map(at => lineup[at])
    == examine(portrait, backward).accused().map(at => backward[at])
}

test "clues run from the most telling to the most misleading" {
  portrait = plain_portrait.adjusted(:nose, 6).adjusted(:ears, 0).adjusted(:eyes, 4)
  guest = plain_face.adjusted(:nose, 5).adjusted(:eyes, 4).adjusted(:ears, 4)
  rival = plain_face.adjusted(:nose, 1).adjusted(:ears, 2)
  expect clues(portrait, guest, rival).filter(clue => clue.weight != 0) == [
    Clue { feature: :nose, weight: 4 },
    Clue { feature: :eyes, weight: 1 },
    Clue { feature: :ears, weight: -2 },
  ]
}

test "she accuses as if every guest matched the portrait's blanks" (
  portrait: Portrait,
  a: Face,
  b: Face,
  others: List<Face>,
) {
  lineup = [a, b] + others
  levelled = lineup.map(face => {
    var same = face
    for feature in portrait.blanks() { same = same.adjusted(feature, 3) }
    same
  })

  expect examine(portrait, lineup) == examine(Portrait(portrait.filled_from(plain_face)), levelled)
}
