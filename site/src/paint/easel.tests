// Each slider is moved along its scale, and the portrait is judged by its pixels.
import test_tabs
import ../helpers/playing { start_sketching }
import ../rules/face { Feature }
import ./camera { Camera, Picture, Screenshots }
import ./steps { Scale, faint_steps, scale_on_easel }

with test_tabs, Screenshots = process("screenshots.mjs")

fn along(feature: Feature, base: Str = "3333333333") -> Scale {
  scale_on_easel(Camera(start_sketching(), 900, 640, pixel_ratio: 2.0), base, feature)
}

test "the hair is painted darker at each step, in front and behind" {
  set_time_limit(120s)
  pictures = along(:hair_color).pictures
  for (x, y) in [(0, -60), (-64, 40), (64, 40)] {
    shades = pictures.map(picture => picture.at(x, y).brightness())
    for level in 1..=6 { expect shades[level] <= shades[level - 1] - 15 }
  }
}

// Counts the separate dark spots that `picture` has and `bare` hasn't. A freckle covers about seven
// pixels, and a speck of half that is too small to count.
fn spots(picture: Picture, bare: Picture) -> Int {
  var unseen = Set<Int>()
  for i, mine in picture.colors {
    if bare.colors[i].brightness() - mine.brightness() >= 80 { unseen.add(i) }
  }

  var count = 0
  for first in 0..picture.colors.size {
    if not unseen.has(first) { continue }
    before = unseen.size
    var edge: List<Int> = [first]
    while edge.pop() is some(i) {
      if not unseen.has(i) { continue }
      _ = unseen.swap_remove(i)
      for row in [i - picture.size, i, i + picture.size] { edge.extend([row - 1, row, row + 1]) }
    }

    if before - unseen.size >= 4 { count += 1 }
  }

  count
}

test "more freckles can be seen at each step" {
  set_time_limit(120s)
  pictures = along(:freckles).pictures
  expect pictures.map(picture => spots(picture, pictures[0])) == [0, 2, 6, 10, 16, 22, 28]
}

test "each step of each feature changes what's painted" {
  set_time_limit(120s)
  expect faint_steps([along(each(Feature.all))], :starting_face) == []
}

// A part that only shifted would change the picture too. The hair is cropped, to be out of the way.
test "each step of a part's size takes more ink" {
  set_time_limit(120s)
  feature = each(Feature.eyes, Feature.eyebrows, Feature.nose, Feature.mouth, Feature.ears)
  pictures = along(feature, base: "0333333333").pictures

  // This is in pixels' worth of black.
  inks = pictures.map(picture => picture.colors.sum(it => 255 - it.brightness()) / 255)
  for level in 1..=6 { expect inks[level] >= inks[level - 1] + 15 }
}
