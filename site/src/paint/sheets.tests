// The casebook draws every portrait that's stored in it, so it serves as a sheet of any faces.
import json
import test_tabs { css, open_tab }
import ../rules/casebook { Casebook, Entry }
import ../rules/face { Face, Feature, Level, plain_face }
import ./camera { Camera, Picture }

pub fn face_of(digits: Str) -> Face {
  var face = plain_face
  for i, feature in Feature.all { face = face.adjusted(feature, Level(Int(digits[i]) - '0')) }
  face
}

// At this width the cards are six to a row, and each face is a whole number of CSS pixels wide, so
// they're all painted alike. That's 75, which is smaller than an offer on the smallest phone.
fn open_sheet(entries: List<Entry>, pixel_ratio: F64) -> Camera {
  tab = open_tab("/", browser: "sheets")
  camera = Camera(tab, 1137, 60 + 170 * entries.size.ceil_div(6), pixel_ratio: pixel_ratio)
  tab.store(:local, "casebook", json.encode(Casebook { played: 1, recent: entries }))
  tab.scroll_by(css(".gallery h2"), 0.0, 1000.0)
  camera
}

// These are fine enough to show a single freckle.
pub fn sketches(faces: [Face]) -> List<Picture> {
  sheet = open_sheet(faces.map(portrait => Entry { number: 1, difficulty: :rookie, portrait }), 5.0)
  pictures = sheet.shoot(sheet.frames(".faces > :first-child"))
  sheet.tab.close()
  pictures
}
