// Faces and portraits as the tests write them.
import ../rules/face { Face, Feature, Level, plain_face }
import ../rules/portrait { Portrait }

// A face is written as its ten levels, such as "3333333333".
pub fn digits(face: Face) -> Text { face.levels.map(level => "{level}").join("") }

pub fn face_of(levels: Str) -> Face { portrait_of(levels).filled_from(plain_face) }

// A portrait has ? for a blank, as in "2102??????".
pub fn portrait_of(text: Str) -> Portrait {
  var levels: [Level?; 10] = [none; 10]
  for i in 0..10 {
    if text[i] != '?' { levels[i] = Level(Int(text[i]) - '0') }
  }

  Portrait { levels }
}

// Returns the portrait with a digit or a ? in the place of one feature.
pub fn with_mark(levels: Str, feature: Feature, mark: Str) -> Text {
  "{levels[..Int(feature)]}{mark}{levels[Int(feature) + 1..]}"
}
