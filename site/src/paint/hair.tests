// A step of hair length has to be plain to see, and has to look like a step of length.
import test_tabs { css, wait }
import ../helpers/notation { digits, face_of }
import ../helpers/playing { start_case, start_sketching }
import ../helpers/reading { drawn }
import ../rules/casebook { Entry }
import ../rules/face { Face, Feature, Level }
import ../rules/party { CaseNumber, Party }
import ./camera { Camera, Picture, Screenshots, hair_colors }
import ./sheets { open_sheet, thieves }
import ./steps { Scale, faint_steps, scale_on_easel, scales_on_sheet }

with test_tabs, Screenshots = process("screenshots.mjs")

test "the three shortest lengths look different on straight hair with large ears" {
  set_time_limit(120s)
  base = each("0403333363", "0610333363", "0106333363")

  // On this phone the portrait is about as small as an offer.
  camera = Camera(start_sketching(), 320, 568)
  expect faint_steps([scale_on_easel(camera, base, :hair_length, count: 3)], :small_sketch) == []
}

// How far down the picture the hair is seen to come, in percent. One stray curl doesn't count.
fn reach(picture: Picture, hair: Int) -> Int {
  var seen = 0
  for i, it in reverse picture.colors {
    if it.is_about(hair) { seen += 1 }
    if 200 * seen >= picture.colors.size { return 100 * i / picture.colors.size }
  }

  panic("there's hardly any hair")
}

// Returns the portraits whose hair isn't seen to come further down than it does a step below.
fn no_longer(scales: [Scale], hair: Int) -> List<Text> {
  var found = List<Text>()
  for scale in scales {
    reaches = scale.pictures.map(picture => reach(picture, hair))
    for length in 1..=6 {
      if reaches[length] < reaches[length - 1] + 3 { found.push(scale.face_at(length)) }
    }
  }

  found
}

// Only the curls, the head and the ears shape the hair or cover it. The fairest hair is the most
// like paper, and the darkest is the most like its own outline.
test "every step of length is plain in a small sketch, and brings the hair further down" {
  set_time_limit(180s)
  shade = each(0, 2, 6)
  for curls in 0..=6 {
    bases = [0, 1, 2, 3, 4, 5, 6].flat_map(
      head => [0, 3, 6].map(ears => "0{shade}{curls}{head}3333{ears}3")
    )
    scales = scales_on_sheet(bases, :hair_length, 1, 75)
    expect faint_steps(scales, :small_sketch) == []

    // Orange is the shade that can't be taken for a blurred line.
    if shade == 2 { expect no_longer(scales, hair_colors[2]) == [] }
  }
}

// How much more of the picture has its hair as in `own` than as in `other`, in percent.
fn lead(shown: Picture, own: Picture, other: Picture, hair: Int) -> F64 {
  var votes = 0
  for i, seen in shown.colors {
    is_hair = own.colors[i].is_about(hair)
    if is_hair == other.colors[i].is_about(hair) { continue }
    votes += if seen.is_about(hair) == is_hair { 1 } else { -1 }
  }

  100.0 * F64(votes) / F64(shown.colors.size)
}

// This counts only the hair's own color, and not its outline, so a step comes to less.
const least_margin = 1.25

// By how much a guest's hair is more like its own length than any other on the slider.
fn margin(guest: Picture, face: Face, lengths: [Picture]) -> F64 {
  (own, hair) = (face.level(:hair_length), hair_colors[face.level(:hair_color)])
  var least = 100.0
  for length, other in lengths {
    if length != own { least = min(least, lead(guest, lengths[own], other, hair)) }
  }

  least
}

test "at the door, short hair can be matched to its own length on the slider" {
  set_time_limit(120s)
  (number, levels) = each((262, "0011543456"), (73, "1414513060"), (59, "2201535661"))
  tab = start_case(number, "rookie")
  camera = Camera(tab, 900, 640, pixel_ratio: 2.0)
  wait(3s)
  expect drawn(tab, ".thief") == levels
  thief = camera.picture(".kitchen")

  wait(7s)
  lengths = scale_on_easel(camera, levels, :hair_length).pictures
  expect margin(thief, face_of(levels), lengths) >= least_margin
}

// For each length, these are the first thieves with each extreme of curls, head and ears.
fn awkward_cases() -> List<CaseNumber> {
  var firsts = Map<(Level, Bool, Bool, Bool), CaseNumber>()
  for number in 1..=9999 {
    face = Party(number, :rookie).thief_face()
    (curls, head, ears) = (face.level(:curls), face.level(:head), face.level(:ears))
    if [curls, head, ears].all(level => level <= 1 or level >= 5) {
      _ = firsts.get_or_insert((face.level(:hair_length), curls > 3, head > 3, ears > 3), number)
    }
  }

  firsts.values()
}

test "a hat and frosting leave every length of hair plain to see" {
  set_time_limit(180s)
  numbers = awkward_cases()
  expect numbers.size == 7 * 8
  var unclear = List<Text>()
  for some_cases in numbers.chunks(14) {
    faces = some_cases.map(number => Party(number, :rookie).thief_face())
    lengths = scales_on_sheet(faces.map(digits), :hair_length, 3, 112)
    for i, thief in thieves(some_cases, 3, 112) {
      if margin(thief, faces[i], lengths[i].pictures) < least_margin {
        unclear.push(digits(faces[i]))
      }
    }
  }

  expect unclear == []
}

// The eyes, eyebrows and ears are at their largest, so they come as near the hair as they can.
test "no cut of hair hides a step of another feature" {
  set_time_limit(180s)
  feature = each(Feature.hair_color, Feature.curls, Feature.eyes, Feature.eyebrows, Feature.ears)
  for length in 0..=6 {
    bases = ["00", "30", "60", "46"].map(curls_and_head => "{length}6{curls_and_head}666666")
    expect faint_steps(scales_on_sheet(bases, feature, 2, 112), :awkward_hair) == []
  }
}

test "the biggest hair and the hat on it fit their frames" {
  set_time_limit(120s)
  var entries = List<Entry>()
  for number in 1..=9999 {
    face = Party(number, :rookie).thief_face()
    is_new = not entries.any(it => it.face.levels[2..4] == face.levels[2..4])
    if face.level(:hair_length) == 6 and is_new {
      entries.push(Entry { number, difficulty: :rookie, face })
    }
  }

  tab = open_sheet(entries, 1.0).tab
  for (side, part) in [(":first-child", ".hair"), (":last-child", ".hat circle")] {
    frames = tab.bounding_boxes(css(".faces > {side}"))
    for i, box in tab.bounding_boxes(css(".faces > {side} {part}")) {
      expect box.y >= frames[i].y and box.x >= frames[i].x
      expect box.x + box.width <= frames[i].x + frames[i].width
    }
  }
}
