// Wherever a face is shown, what tells its levels from those a step away has to be painted.
import test_tabs { open_blank_tab, wait }
import ../helpers/notation { digits, face_of }
import ../helpers/playing { draw, hand_in_and_skip, start_case }
import ../helpers/reading { drawn }
import ../rules/face { Face, Feature, Level }
import ../rules/party { Party }
import ./camera { Camera, Color, Picture, Screenshots, hair_colors }
import ./sheets { sketches }

with test_tabs, Screenshots = process("screenshots.mjs")

// Features are drawn in ink, the hair's colors, and those of lips and freckles. Skin isn't among
// them, so a guest has the same marks as a sketch.
const crayons: List<Int> = hair_colors[..] + [0x3a2a3c, 0xa8324f, 0x6d3115]

// The crayon marks in a face's sketch that aren't there once `feature` has moved by a step.
data Telltale { feature: Feature, marks: List<(Int, Color)> }

fn telltales(levels: Str) -> List<Telltale> {
  face = face_of(levels)
  var steps = List<(Feature, Level)>()
  for feature in Feature.all {
    for level in [face.level(feature) - 1, face.level(feature) + 1] {
      if Level.of(level) is some(next) { steps.push((feature, next)) }
    }
  }

  pictures = sketches([face] + steps.map(((feature, level)) => face.adjusted(feature, level)))
  var marks = List<(Int, Color)>()
  for at, mark in pictures[0].colors {
    if crayons.any(crayon => mark.is_about(crayon)) { marks.push((at, mark)) }
  }

  List.filled_by(steps.size, i => Telltale {
    feature: steps[i].0,
    marks: marks.filter(((at, mark)) => mark.is_plainly_not(pictures[i + 1].colors[at])),
  })
}

// Pictures from two screens can be a pixel out of line.
fn has_mark(picture: Picture, at: Int, mark: Color) -> Bool {
  [at - picture.size, at, at + picture.size].any(row => {
    [row - 1, row, row + 1].any(near => {
      picture.colors.get(near) is some(it) and not it.is_plainly_not(mark)
    })
  })
}

// A hat and frosting may cover some of a feature's marks, but most have to show.
fn unreadable(picture: Picture, signs: [Telltale]) -> List<Feature> {
  signs
    .filter(sign => {
      5 * sign.marks.count(((at, mark)) => has_mark(picture, at, mark)) < 3 * sign.marks.size
    })
    .map(sign => sign.feature)
}

// The hall and its balloons are all purple.
fn is_empty_hall(picture: Picture) -> Bool { picture.colors.all(it => it.b > it.r > it.g) }

test "Dev's face is painted in the doorway all through the look, and not during the footsteps" {
  set_time_limit(180s)
  dev = telltales("2001653121")
  for (width, height, is_reduced) in [(900, 640, false), (360, 640, false), (360, 640, true)] {
    tab = open_blank_tab()
    tab.set_reduced_motion(is_reduced)
    tab.visit("/?case=7&level=rookie")
    tab.set_frame_rate(10)
    camera = Camera(tab, width, height, pixel_ratio: 3.0)
    tab.click("Watch the door")
    wait(2600ms)
    doorway = camera.frames(".kitchen")
    for _ in 0..3 {
      expect unreadable(camera.shoot(doorway)[0], dev) == []
      wait(2750ms)
    }

    // The doorway's place is known now, so the case is watched again from its start.
    tab.visit("/?case=7&level=rookie")
    tab.click("Watch the door")
    wait(1600ms)
    expect is_empty_hall(camera.shoot(doorway)[0])
  }
}

// One thief has short fair hair and one freckle. The other has long dark curls and many.
test "a face can be read on every screen that shows it" {
  set_time_limit(180s)
  number = each(7, 180)
  party = Party(number, :rookie)
  levels = digits(party.thief_face())
  thief = telltales(levels)
  tab = start_case(number, "rookie")
  camera = Camera(tab, 1137, 800, pixel_ratio: 3.0)
  wait(3s)
  expect unreadable(camera.picture(".kitchen"), thief) == []

  wait(7s)
  offer = ".offer:last-child .face"
  expect unreadable(camera.picture(offer), telltales(drawn(tab, offer))) == []

  draw(tab, levels)
  camera.tab.resize(1137, 1800, pixel_ratio: 3.0)
  expect_readable(camera, [".easel .face", ".drafts li:last-child .face"], thief)

  hand_in_and_skip(tab)
  wait(2s)
  report = [".likeness figure:first-child .face", ".likeness figure:last-child .face"]
  expect_readable(camera, [".accusation .poster .face", ".exposed .face"] + report, thief)
  guest = (party.thief + 1) % 6
  innocent = telltales(digits(party.faces[guest]))
  expect_readable(camera, [".lineup li:nth-child({guest + 1}) .face"], innocent)

  tab.click("Back to the kitchen")
  expect_readable(camera, [".faces > :first-child", ".faces > :last-child"], thief)
}

fn expect_readable(camera: Camera, places: [Str], signs: [Telltale]) {
  for i, picture in camera.shoot(places.flat_map(place => camera.frames(place))) {
    expect (places[i], unreadable(picture, signs)) == (places[i], [])
  }
}
