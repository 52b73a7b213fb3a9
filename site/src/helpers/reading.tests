// Reads back the faces that the page has drawn.
import test_tabs { BrowserTab, css }
import ../rules/face { Feature }

// Returns the numbers in an attribute, such as a path's.
pub fn numbers_in(tab: BrowserTab, selector: Str, attribute: Str) -> List<F64> {
  text = tab.attribute(css(selector), attribute) else panic("{selector} has no {attribute}")
  text.split(' ').list().filter_map(word => word.to_float())
}

// Returns the level at which a part is drawn at this size.
fn level_at(size: F64, sizes: [F64]) -> Int {
  sizes.find_where(it => (it - size).abs() < 0.1) else panic("no level has the size {size}")
}

// Returns the place in `palette` of a color that's set in a figure's style.
fn paint_at(tab: BrowserTab, figure: Str, name: Str, palette: [Text]) -> Int {
  palette.find_where(color => tab.count(css("{figure}[style*='--{name}: {color}']")) == 1)
    else panic("the {name} isn't in its palette")
}

const fair_to_dark: List<Text> = [
  "#fdf0bd", "#f7cf55", "#eb9a33", "#cd5f28", "#96482a", "#613a2b", "#322b3b",
]

// Reads back the one face that's drawn inside `selector`, by measuring its parts. A feature is a
// blank if it has its pencil marks.
pub fn drawn(tab: BrowserTab, selector: Str) -> Text {
  figure = "{selector} .figure"
  has_pencil = tab.count(css("{figure} .pencil")) > 0
  Feature.all
    .map(feature => {
      is_blank = if feature == :hair_color {
        tab.count(css("{figure}.uncolored")) == 1
      } else {
        has_pencil and tab.count(css("{figure} .no-{feature.name}")) > 0
      }

      if is_blank { "?" } else { "{measured(tab, figure, feature)}" }
    })
    .join("")
}

// The sizes are written out here, from each scale's low word to its high one, and share nothing
// with the artist.
fn measured(tab: BrowserTab, figure: Str, feature: Feature) -> Int {
  match feature {
    :hair_length => level_at(numbers_in(tab, "{figure} .hair", "d")[1], [
      -28.0, 16.0, 54.0, 68.0, 85.0, 101.0, 118.0,
    ])
    :hair_color => paint_at(tab, figure, "hair", fair_to_dark)
    :curls => level_at(-numbers_in(tab, "{figure} .hairline + .strands", "d")[2], [
      0.0, 2.2, 4.3, 6.5, 8.7, 10.8, 13.0,
    ])
    :head => level_at(-numbers_in(tab, "{figure} .head", "d")[0], [
      47.0, 51.5, 56.0, 60.5, 65.0, 69.5, 74.0,
    ])
    :eyes => level_at(numbers_in(tab, "{figure} .right .eye", "ry")[0], [
      4.5, 6.4, 8.3, 10.3, 12.2, 14.1, 16.0,
    ])
    :eyebrows => level_at(numbers_in(tab, "{figure} .right .brow", "stroke-width")[0], [
      1.4, 3.0, 4.6, 6.2, 7.8, 9.4, 11.0,
    ])
    :nose =>
      level_at(numbers_in(tab, "{figure} .nose", "d")[2], [3.5, 5.6, 7.7, 9.8, 11.8, 13.9, 16.0])
    :mouth => level_at(-numbers_in(tab, "{figure} .mouth", "d")[0], [
      7.0, 11.2, 15.3, 19.5, 23.7, 27.8, 32.0,
    ])
    :ears => level_at(numbers_in(tab, "{figure} .right .ear", "ry")[0], [
      7.0, 9.7, 12.3, 15.0, 17.7, 20.3, 23.0,
    ])
    :freckles => level_at(F64(numbers_in(tab, "{figure} .right .freckles", "d").size / 3), [
      0.0, 1.0, 3.0, 5.0, 8.0, 11.0, 14.0,
    ])
  }
}

const skins: List<Text> = ["#ffdfc6", "#f6c7a1", "#e3ab7b", "#c98d5f", "#ad7350"]

const cloths: List<Text> = [
  "#ef6f91", "#3fb0a5", "#f4b63f", "#6f8fe8", "#9d74d6", "#7fbf5a", "#f0794f", "#58bde6",
]

// Reads back a guest in full color: their face, and then their skin, shirt and hat, as in
// "2001653121 252".
pub fn photographed(tab: BrowserTab, selector: Str) -> Text {
  skin = paint_at(tab, "{selector} .figure", "skin", skins)
  shirt = paint_at(tab, "{selector} .figure", "shirt", cloths)
  hat_color = tab.attribute(css("{selector} .hat [fill]"), "fill") else panic("it has a fill")
  hat = cloths.find(hat_color) else panic("the hat isn't in its palette")
  "{drawn(tab, selector)} {skin}{shirt}{hat}"
}

pub fn portrait(tab: BrowserTab) -> Text { drawn(tab, ".easel") }

pub fn offers(tab: BrowserTab) -> List<Text> {
  List.filled_by(6, i => drawn(tab, ".offer:nth-child({i + 1})"))
}

fn drafts(tab: BrowserTab) -> List<Text> {
  List.filled_by(tab.count(css(".drafts li")), i => drawn(tab, ".drafts li:nth-child({i + 1})"))
}

// The portrait has to be the last of `count` drafts, and any sliders have to show it.
pub fn expect_last_draft(tab: BrowserTab, face: Str, count: Int) {
  expect portrait(tab) == face
  expect tab.texts(css(".poster small")) == ["Draft {count}"]
  expect tab.count(css(".drafts li")) == count
  expect tab.texts(css(".drafts [aria-pressed=true]")) == ["{count}"]
  if tab.count(css(".slider")) == 0 { return }
  for i, feature in Feature.all {
    if face[i] != '?' { expect tab.value(feature.label) == face[i..i + 1] }
  }
}

// The same, and every earlier draft is read back too.
pub fn expect_drafts(tab: BrowserTab, faces: List<Text>) {
  expect drafts(tab) == faces
  expect_last_draft(tab, faces[faces.size - 1], faces.size)
}
