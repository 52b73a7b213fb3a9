// The casebook draws every portrait that's stored in it, so it serves as a sheet of any faces.
import json
import test_tabs { css, open_tab }
import ../rules/casebook { Casebook, Entry }
import ../rules/face { Face, plain_face }
import ../rules/party { CaseNumber }
import ../rules/portrait { Portrait }
import ./camera { Camera, Picture }

// At this width the cards are six to a row, and each face is a whole number of CSS pixels wide, so
// they're all painted alike. That's 75, which is smaller than an offer on the smallest phone.
pub fn open_sheet(entries: List<Entry>, pixel_ratio: F64) -> Camera {
  tab = open_tab("/", browser: "sheets")
  camera = Camera(tab, 1137, 60 + 195 * entries.size.ceil_div(6), pixel_ratio: pixel_ratio)
  tab.store(:local, "casebook", json.encode(Casebook { played: 1, recent: entries }))
  tab.scroll_by(css(".gallery h2"), 0.0, 1000.0)
  camera
}

fn shoot_sheet(entries: List<Entry>, side: Str, pixel_ratio: Int, size: Int) -> List<Picture> {
  sheet = open_sheet(entries, F64(pixel_ratio))
  pictures = sheet.shoot(sheet.frames(".faces > {side}"), size: size)
  sheet.tab.close()
  pictures
}

// These are fine enough to show a single freckle.
pub fn sketches(faces: [Face]) -> List<Picture> {
  portraits(faces.map(face => Portrait(face)), 5, 224)
}

pub fn portraits(drawn: [Portrait], pixel_ratio: Int, size: Int) -> List<Picture> {
  shoot_sheet(drawn.map(portrait => Entry(1, :rookie, portrait)), ":first-child", pixel_ratio, size)
}

// The thieves of these Rookie cases, in their hats and frosting.
pub fn thieves(numbers: [CaseNumber], pixel_ratio: Int, size: Int) -> List<Picture> {
  entries = numbers.map(number => Entry { number, difficulty: :rookie, face: plain_face })
  shoot_sheet(entries, ":last-child", pixel_ratio, size)
}
