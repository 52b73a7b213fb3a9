// Who came to the party, and which of them took the cake. A case's number and difficulty settle
// both, so friends who play the same case get the same thief.
import json { Json }
import random { Rng }
import ./detective
import ./face {
  Face, Feature, Level, middle_level, plain_face, steps_are_a_distance, steps_between,
}
import ./portrait { Portrait, plain_portrait }

pub const last_case = 9999

pub type CaseNumber = Int where 1 <= it <= last_case

// At a harder party the guests are relatives, who have `shared_features` in common.
pub table Difficulty | label: Str | look: Duration | guest_count: Size | shared_features: Size {
  rookie             | "Rookie"   | 6s             | 6                 | 0
  sleuth             | "Sleuth"   | 4s             | 8                 | 3
  legend             | "Legend"   | 2s             | 8                 | 5
}

pub Difficulty is Json

// No two guests are more alike than this.
pub const least_steps_apart = 10

// A guest's features are these distances from the middle, in some order and in either direction.
// That keeps every guest equally far from the plain face that a portrait begins as.
const quirks = [3, 2, 1, 2, 1, 3, 3, 2, 2, 0]
const steps_from_plain = 19

const names: List<Text> = [
  "Ada", "Bo", "Cleo", "Dev", "Effie", "Femi", "Gus", "Hana", "Iggy", "Juno", "Kit", "Lulu", "Milo",
  "Nico", "Otto", "Pia", "Quinn", "Remy", "Suki", "Teo", "Uma", "Vic", "Wren", "Zuzu",
]

// How a guest is colored in, as places in the artist's palettes. It's no part of a likeness.
pub data Coloring { skin: Int, shirt: Int, hat: Int }

pub const skin_count = 5
pub const cloth_count = 8

pub data Guest { name: Text, coloring: Coloring }

// `faces` and `guests` are both in the order of the lineup. Nothing can change a Party once it's
// made.
pub type Party {
  pub readonly number: CaseNumber,
  pub readonly difficulty: Difficulty,
  pub readonly faces: List<Face>,
  pub readonly guests: List<Guest>,
  pub readonly thief: Size,
}
  claim @faces.size == @difficulty.guest_count and @guests.size == @faces.size
  claim @thief < @faces.size
  claim is_fair(@faces)

spec fn is_fair(faces: [Face]) -> Bool {
  every later in 0..faces.size {
    steps_between(plain_face, faces[later]) == steps_from_plain and every earlier in 0..later {
      steps_between(faces[earlier], faces[later]) >= least_steps_apart
    }
  }
}

pub fn Party.new(number: CaseNumber, difficulty: Difficulty) -> Party {
  claim result.number == number and result.difficulty == difficulty

  var rng = random.stream(number, Int(difficulty))
  faces = invent_faces(difficulty, edit rng)
  guests = invent_guests(faces.size, edit rng)

  // The thief is drawn last, so that nothing about the lineup hints at who it is.
  thief = rng.below(faces.size)
  Party { number, difficulty, faces, guests, thief }
}

pub fn Party.thief_face(self) -> Face { @faces[@thief] }

pub fn Party.name(self, guest: Size) -> Text { @guests[guest].name }

fn invent_faces(difficulty: Difficulty, edit rng: Rng) -> List<Face> {
  claim result.size == difficulty.guest_count and is_fair(result)

  var features: List<Feature> = copy Feature.all
  rng.shuffle(edit features)
  shared = difficulty.shared_features
  family_face = with_quirks(plain_face, features[..shared], quirks[..shared], edit rng)

  var faces = List<Face>()
  while faces.size < difficulty.guest_count {
    // The dice only propose a face. It joins the lineup if it keeps the case fair.
    face = with_quirks(family_face, features[shared..], quirks[shared..], edit rng)
    is_distinct = faces.all(other => steps_between(other, face) >= least_steps_apart)
    if is_distinct and steps_between(plain_face, face) == steps_from_plain { faces.push(face) }
  }

  faces
}

// Deals the distances out among the features.
fn with_quirks(start: Face, features: [Feature], distances: [Int], edit rng: Rng) -> Face {
  var face = start
  for i, distance in rng.sample(distances, distances.size) {
    direction = if rng.below(2) == 0 { -1 } else { 1 }
    face = face.adjusted(features[i], Level(middle_level + direction * distance))
  }

  face
}

fn invent_guests(count: Size, edit rng: Rng) -> List<Guest> {
  claim result.size == count

  invited = rng.sample(names, count)
  var guests = List<Guest>()
  for i in 0..count {
    coloring = Coloring {
      skin: rng.below(skin_count),
      shirt: rng.below(cloth_count),
      hat: rng.below(cloth_count),
    }

    guests.push(Guest { name: invited[i], coloring })
  }

  guests
}

// Every case can be solved, by any portrait without blanks that's within three steps of the thief.
// And one that's within six steps never gets an innocent guest accused.
pub proof fn a_good_likeness_is_rewarded(party: Party, portrait: Face) {
  spec steps_off = steps_between(portrait, party.thief_face())
  spec accused = detective.examine(Portrait(portrait), party.faces).accused()
  claim if steps_off <= 3 { accused == some(party.thief) }
  claim if steps_off <= 6 { accused is none or accused == some(party.thief) }

  // The guests are far apart, so a portrait that's near the thief is far from all of the others.
  prove every guest in 0..party.faces.size {
    guest == party.thief
      or steps_between(portrait, party.faces[guest]) >= least_steps_apart - steps_off
  } by {
    steps_are_a_distance(party.thief_face(), portrait, party.faces[guest])
    steps_are_a_distance(party.thief_face(), party.faces[guest], portrait)
  }
}

// However much is left blank, a witness who's within two steps on the rest harms no innocent guest.
pub proof fn a_true_part_accuses_nobody_else(party: Party, portrait: Portrait) {
  spec accused = detective.examine(portrait, party.faces).accused()
  claim if portrait.drawn_steps_to(party.thief_face()) <= 2 {
    accused is none or accused == some(party.thief)
  }
}

// A witness who draws nothing gets nobody accused.
pub proof fn the_plain_face_accuses_nobody(party: Party) {
  claim detective.examine(plain_portrait, party.faces).accused() is none
}
