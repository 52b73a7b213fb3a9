// Takes pictures of faces as Chromium paints them, style sheets and all.
import test_tabs { BoundingBox, BrowserTab, css }

// `x` and `y` are the middle, in the screenshot's pixels. `tilt` is counterclockwise, in radians.
pub data Square { x: F64, y: F64, side: F64, tilt: F64 }

pub port Screenshots {
  // Tests run side by side, so each screenshot needs a name of its own.
  new_name() -> Text

  // Returns each square's red, green and blue on a grid of `size` by `size`, and removes the file.
  cut_out(name: Str, squares: [Square], size: Int) -> List<List<u8>>
}

pub data Color { r: Int, g: Int, b: Int }

fn color(hex: Int) -> Color { Color { r: hex >> 16, g: (hex >> 8) & 255, b: hex & 255 } }

fn Color.distance(self, other: Color) -> Int {
  max((@r - other.r).abs(), max((@g - other.g).abs(), (@b - other.b).abs()))
}

pub fn Color.is_about(self, hex: Int) -> Bool { @distance(color(hex)) <= 12 }

pub fn Color.is_plainly_not(self, other: Color) -> Bool { @distance(other) >= 32 }

pub fn Color.brightness(self) -> Int { (30 * @r + 59 * @g + 11 * @b) / 100 }

pub const hair_colors = [0xfdf0bd, 0xf7cf55, 0xeb9a33, 0xcd5f28, 0x96482a, 0x613a2b, 0x322b3b]

// A sketch's frame is this many of the artist's units on a side, and has its top this far above the
// eyes. A guest is cut to the same frame, so any two pictures line up.
const frame_side = 224
const frame_top = -104

pub data Picture { size: Int, colors: List<Color> }

// The color at a point in the artist's units, whose origin is between the eyes.
pub fn Picture.at(self, x: Int, y: Int) -> Color {
  (column, row) = ((x + frame_side / 2) * @size / frame_side, (y - frame_top) * @size / frame_side)
  @colors[row * @size + column]
}

// How much of the picture is plainly another color in `other`.
pub fn Picture.percent_changed(self, other: Picture) -> F64 {
  var changed = 0
  for i, mine in @colors {
    if mine.is_plainly_not(other.colors[i]) { changed += 1 }
  }

  100.0 * F64(changed) / F64(@colors.size)
}

// Every figure's shirt is 124 by 174 units, with its middle 165 below the frame's. So its box gives
// the figure's place and size, and how far a poster leans.
fn frame_around(shirt: BoundingBox, svg: BoundingBox, pixel_ratio: F64) -> Square {
  (width, height) = (shirt.width, shirt.height)
  tilt = ((174.0 * width - 124.0 * height) / (174.0 * height - 124.0 * width)).atan()
  unit = width / (124.0 * tilt.cos() + 174.0 * tilt.sin())

  // An upright <svg> is painted from the nearest CSS pixel, which matters in a small face.
  (nudge_x, nudge_y) = if tilt.abs() < 0.001 {
    (svg.x.round() - svg.x, svg.y.round() - svg.y)
  } else {
    (0.0, 0.0)
  }

  Square {
    x: (shirt.x + width / 2.0 - 165.0 * unit * tilt.sin() + nudge_x) * pixel_ratio,
    y: (shirt.y + height / 2.0 - 165.0 * unit * tilt.cos() + nudge_y) * pixel_ratio,
    side: F64(frame_side) * unit * pixel_ratio,
    tilt,
  }
}

// A tab whose window is known, since a screenshot is measured in the screen's own pixels.
pub data Camera { tab: BrowserTab, pixel_ratio: F64 }

pub fn Camera.new(tab: BrowserTab, width: Int, height: Int, pixel_ratio: F64 = 1.0) -> Camera {
  tab.resize(width, height, pixel_ratio: pixel_ratio)
  Camera { tab, pixel_ratio }
}

// Where the face is in each <svg> that `selector` matches.
pub fn Camera.frames(self, selector: Str) -> List<Square> {
  svgs = @tab.bounding_boxes(css(selector))
  shirts = @tab.bounding_boxes(css("{selector} .shirt"))
  List.filled_by(svgs.size, i => frame_around(shirts[i], svgs[i], @pixel_ratio))
}

pub fn Camera.shoot(self, frames: [Square], size: Int = frame_side) -> List<Picture> {
  name = Screenshots.new_name()
  @tab.screenshot(name)
  Screenshots.cut_out(name, frames, size).map(bytes => Picture {
    size,
    colors: List.filled_by(size * size, i => {
      Color { r: bytes[3 * i], g: bytes[3 * i + 1], b: bytes[3 * i + 2] }
    }),
  })
}

// Takes a picture of the face in the one <svg> that `selector` matches.
pub fn Camera.picture(self, selector: Str) -> Picture {
  [only] = @shoot(@frames(selector)) else panic("{selector} has more than one face")
  only
}
