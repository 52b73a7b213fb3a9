// What a face is made of, and how far apart two faces are.
import json { Json }

// Each feature runs along a scale, from its `low` word to its `high` word.
pub table Feature | label: Str    | low: Str   | high: Str {
  hair_length     | "Hair length" | "cropped"  | "long"
  hair_color      | "Hair color"  | "fair"     | "dark"
  curls           | "Curls"       | "straight" | "curly"
  head            | "Face shape"  | "narrow"   | "round"
  eyes            | "Eyes"        | "beady"    | "huge"
  eyebrows        | "Eyebrows"    | "thin"     | "bushy"
  nose            | "Nose"        | "button"   | "big"
  mouth           | "Mouth"       | "tiny"     | "wide"
  ears            | "Ears"        | "small"    | "large"
  freckles        | "Freckles"    | "none"     | "lots"
}

pub Feature is Json

pub const top_level = 6
pub const middle_level = 3

// A place on a feature's scale. Two levels that are next to each other are one step apart.
pub type Level = Int where 0 <= it <= top_level

// The levels are in the order of the features above.
pub data Face { levels: [Level; 10] }
pub Face is Json

// Every portrait begins as this face, which is in the middle of every scale.
pub const plain_face = Face { levels: [middle_level; 10] }

pub fn Face.level(self, feature: Feature) -> Level { @levels[Int(feature)] }

pub fn Face.adjusted(self, feature: Feature, level: Level) -> Face {
  claim every other: Feature {
    result.level(other) == if other == feature { level } else { @level(other) }
  }

  var levels = @levels
  levels[Int(feature)] = level
  Face { levels }
}

pub fn steps_in(feature: Feature, a: Face, b: Face) -> Int {
  claim result == max(a.level(feature), b.level(feature)) - min(a.level(feature), b.level(feature))

  (a.level(feature) - b.level(feature)).abs()
}

// The steps between two whole faces, in which every feature counts the same. A portrait may have
// blanks, which Dot leaves out in `drawn_steps_to`, and the chart fills for `charted_steps_to`.
pub fn steps_between(a: Face, b: Face) -> Int {
  claim result == range_list(0, 10).sum(i => (a.levels[i] - b.levels[i]).abs())
  claim result >= 0
  claim (result == 0) == every feature: Feature { a.level(feature) == b.level(feature) }

  Feature.all.sum(feature => steps_in(feature, a, b))
}

pub proof fn steps_are_a_distance(a: Face, b: Face, c: Face) {
  claim steps_between(a, b) == steps_between(b, a)
  claim steps_between(a, c) <= steps_between(a, b) + steps_between(b, c)
}
