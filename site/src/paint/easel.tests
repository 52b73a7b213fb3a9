// Each slider is moved along its scale, and the portrait is judged by its pixels.
import test_tabs
import ../helpers/playing { draw, slide, start_sketching }
import ../rules/face { Feature }
import ./camera { Camera, Picture, Screenshots }

with test_tabs, Screenshots = process("screenshots.mjs")

// Returns the portrait at each level of one feature, with the others as in `levels`.
fn along(feature: Feature, levels: Str = "3333333333") -> List<Picture> {
  tab = start_sketching()
  draw(tab, levels)
  camera = Camera(tab, 900, 640, pixel_ratio: 2.0)
  List.filled_by(7, level => {
    slide(tab, feature.label, level)
    camera.picture(".easel .face")
  })
}

test "the hair is painted darker at each step, in front and behind" {
  set_time_limit(120s)
  pictures = along(:hair_color)
  for (x, y) in [(0, -60), (-64, 40), (64, 40)] {
    shades = pictures.map(picture => picture.at(x, y).brightness())
    for level in 1..=6 { expect shades[level] <= shades[level - 1] - 15 }
  }
}

// Counts the separate dark spots that `picture` has and `bare` hasn't. A freckle covers about seven
// pixels, and a speck of half that is too small to count.
fn spots(picture: Picture, bare: Picture) -> Int {
  var unseen = Set<Int>()
  for i, mine in picture.colors {
    if bare.colors[i].brightness() - mine.brightness() >= 80 { unseen.add(i) }
  }

  var count = 0
  for first in 0..picture.colors.size {
    if not unseen.has(first) { continue }
    before = unseen.size
    var edge: List<Int> = [first]
    while edge.pop() is some(i) {
      if not unseen.has(i) { continue }
      _ = unseen.swap_remove(i)
      for row in [i - picture.size, i, i + picture.size] { edge.extend([row - 1, row, row + 1]) }
    }

    if before - unseen.size >= 4 { count += 1 }
  }

  count
}

test "more freckles can be seen at each step" {
  set_time_limit(120s)
  pictures = along(:freckles)
  expect pictures.map(picture => spots(picture, pictures[0])) == [0, 2, 6, 10, 16, 22, 28]
}

// How much of the plain face's picture a step has to change. These are about three quarters of what
// the drawing does, so a part that's missing, faint or stuck at one size falls short.
pub table least_percent(feature: Feature) -> F64 {
  :hair_length => 2.0
  :hair_color  => 10.0
  :curls       => 4.0
  :head        => 8.0
  :eyes        => 0.75
  :eyebrows    => 0.2
  :nose        => 0.17
  :mouth       => 0.28
  :ears        => 0.7
  :freckles    => 0.03
}

test "each step of each feature changes what's painted" {
  set_time_limit(120s)
  feature = each(Feature.all)
  pictures = along(feature)
  for level in 1..=6 {
    expect pictures[level].percent_changed(pictures[level - 1]) >= least_percent(feature)
  }
}

// A part that only shifted would change the picture too. The hair is cropped, to be out of the way.
test "each step of a part's size takes more ink" {
  set_time_limit(120s)
  feature = each(Feature.eyes, Feature.eyebrows, Feature.nose, Feature.mouth, Feature.ears)
  pictures = along(feature, levels: "0333333333")

  // This is in pixels' worth of black.
  inks = pictures.map(picture => picture.colors.sum(it => 255 - it.brightness()) / 255)
  for level in 1..=6 { expect inks[level] >= inks[level - 1] + 15 }
}
