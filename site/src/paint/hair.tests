// A step of hair length has to be plain to see, and has to look like a step of length.
import test_tabs
import ../helpers { draw, slide, start_sketching }
import ./camera { Camera, Screenshots }

with test_tabs, Screenshots = process("screenshots.mjs")

// A step can be seen if it changes 2% of a sharp picture. In a small one the edges blur, and the
// same step changes nearly 3%.
const plain_percent = 3.0

test "the three shortest lengths look different on straight hair with large ears" {
  set_time_limit(120s)
  tab = start_sketching()
  draw(tab, each("0403333363", "0610333363", "0106333363"))

  // On this phone the portrait is about as small as an offer.
  camera = Camera(tab, 320, 568)
  pictures = List.filled_by(3, length => {
    slide(tab, "Hair length", length)
    camera.picture(".easel .face")
  })

  for length in 1..=2 {
    expect pictures[length].percent_changed(pictures[length - 1]) >= plain_percent
  }
}
