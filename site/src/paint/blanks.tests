// A blank has to look like no level, and has to leave the other features readable.
import test_tabs
import ../helpers/notation { portrait_of, with_mark }
import ../helpers/playing { desk_after }
import ../rules/face { Feature }
import ./camera { Camera, Picture, Screenshots }
import ./sheets { portraits }
import ./steps { at_each_level, faint_steps, scales_on_sheet }

with test_tabs, Screenshots = process("screenshots.mjs")

// The pencil is a cool gray, and every ink and crayon is warm or purple.
fn pencil_in(picture: Picture) -> Int {
  picture.colors.count(it => it.b >= it.r + 20 and it.g > it.r)
}

// Half a percent is about two steps of the nose.
test "a blank is painted in pencil, and unlike every level" {
  set_time_limit(180s)
  base = each("3333333333", "6666666666", "0000000000")
  texts =
    Feature.all.flat_map(feature => [with_mark(base, feature, "?")] + at_each_level(base, feature))
  for at, row in portraits(texts.map(portrait_of), 5, 224).chunks(8) {
    (blank, levels) = (row[0], row[1..])
    is_pencil = pencil_in(blank) >= 50 and levels.all(level => pencil_in(level) == 0)
    is_unlike = levels.all(level => level.percent_changed(blank) >= 0.5)
    expect (texts[8 * at], is_pencil, is_unlike) == (texts[8 * at], true, true)
  }
}

test "no blank hides a step of another feature" {
  set_time_limit(180s)
  feature = each(Feature.all)
  others = Feature.all.filter(other => other != feature)
  bases = others.map(other => with_mark("3333333333", other, "?"))
    + ["???????333", "333???????", "?3?3?3????"]

  expect faint_steps(scales_on_sheet(bases, feature, 3, 224), :beside_blanks) == []
}

test "every step of length is plain in a small sketch of hair with no color or no curls" {
  set_time_limit(180s)
  color_and_curls = each("??", "?0", "?3", "?6", "0?", "6?")
  bases = ["0", "3", "6", "?"].flat_map(
    head => ["0", "6", "?"].map(ears => "0{color_and_curls}{head}3333{ears}3")
  )
  expect faint_steps(scales_on_sheet(bases, :hair_length, 1, 75), :small_sketch) == []
}

fn on_easel(stages: [Str]) -> Picture {
  tab = desk_after(stages)
  camera = Camera(tab, 1137, 1100, pixel_ratio: 2.0)
  picture = camera.picture(".easel .face")
  tab.close()
  picture
}

test "a blank shows nothing of the level that it had" {
  set_time_limit(180s)
  (blanked, pasts) = each(
    ("2102??????", ["2102114455", "2102333333", "2102666666"]),
    ("????653121", ["0000653121", "3333653121", "6666653121"]),
  )

  pictures = pasts.map(past => on_easel([past, blanked]))
  expect pencil_in(pictures[0]) > 500
  for other in pictures[1..] { expect other.percent_changed(pictures[0]) == 0.0 }
}
