import test_tabs { BoundingBox, BrowserTab, becomes_true, css, open_blank_tab, wait }
import ../helpers/notation { digits }
import ../helpers/playing { hand_in_and_skip, start_case, start_sketching }
import ../helpers/reading { drawn, photographed }
import ../rules/party { Party }

with test_tabs

test "the thief stands still for as long as the first screen promised, and is then gone" {
  (level, seconds) = each(("rookie", 6), ("sleuth", 4), ("legend", 2))
  tab = start_case(7, level)
  wait(1500ms)
  expect tab.is_visible("Shh… footsteps. Watch the door!") and tab.count(css(".thief")) == 0
  wait(1100ms)
  still = tab.attribute(css(".thief"), "transform")
  wait(1s * seconds - 300ms)
  expect tab.attribute(css(".thief"), "transform") == still
  wait(900ms)
  expect tab.count(css(".thief")) == 0
}

test "with reduced motion, the thief of a two-second look is on show for two seconds" {
  tab = start_case(7, "legend")
  tab.set_reduced_motion(true)
  expect becomes_true(5s, () => tab.count(css(".thief")) == 1)
  wait(1900ms)
  expect tab.count(css(".thief")) == 1
  wait(200ms)
  expect tab.count(css(".thief")) == 0
}

// What the witness can see in one frame. `thief` is where the face is, if it's there at all.
data Still { thief: BoundingBox?, caption: Text, timer_percent: F64 }

// Counting frames of this length times the look to within a tenth of a second.
const frame_time = 100ms

// Watches every frame until the door has gone.
fn film(tab: BrowserTab) -> List<Still> {
  tab.set_frame_rate(1000 / frame_time.ms())
  var stills = List<Still>()
  while tab.count(css(".glimpse")) == 1 {
    head = css(".thief .head")
    width = tab.attribute(css(".timer > div"), "style") else panic("the timer has a width")
    stills.push(Still {
      thief: if tab.count(head) == 1 { tab.bounding_box(head) } else { none },
      caption: tab.texts(css("h1"))[0],
      timer_percent: width.replace("width: ", "").cut('%').0.to_float() else panic("it's a number"),
    })

    wait(frame_time)
  }

  stills
}

test "the thief stands for the promised time, with the caption and the timer in step" {
  set_time_limit(120s)
  (level, look) = each(("rookie", 6s), ("sleuth", 4s), ("legend", 2s))
  is_reduced = each(true, false)
  tab = open_blank_tab()
  tab.set_reduced_motion(is_reduced)
  tab.visit("/?case=7&level={level}")
  expect tab.texts(css("[aria-pressed=true] small"))[0] == "{look.ms() / 1000}-second look"
  tab.click("Watch the door")
  stills = film(tab)

  spot = stills[3s.ms() / frame_time.ms()].thief else panic("the thief is there by now")
  first = stills.find_where(still => still.thief == spot) else panic("it's among them")
  standing = stills.count(still => still.thief == spot)
  expect frame_time * standing == look

  // The ordinary look has a dash in and a dash out, which take 1.1 seconds together.
  dashing = stills.count(still => still.thief is some(box) and box != spot)
  expect dashing == if is_reduced { 0 } else { 11 }

  for i, still in stills {
    expect (still.thief == spot) == (first <= i < first + standing)
    expect still.caption
      == if i >= first + standing {
        "Gone!"
      } else if still.thief is none {
        "Shh… footsteps. Watch the door!"
      } else {
        "There! Remember that face."
      }

    share_left = (F64(first + standing - i) / F64(standing)).clamp(0.0, 1.0)
    expect (still.timer_percent - 100.0 * share_left).abs() <= 100.0 / F64(standing) + 0.01
  }
}

test "motion that's reduced during the footsteps counts for that look" {
  set_time_limit(120s)
  tab = start_case(7, "legend")
  wait(1s)
  tab.set_reduced_motion(true)
  expect frame_time * film(tab).count(still => still.thief is not none) == 2s
}

test "the face at the door is the thief's, with frosting on it" {
  tab = start_case(7, "sleuth")
  wait(3s)
  expect drawn(tab, ".thief") == digits(Party(7, :sleuth).thief_face())
  expect tab.count(css(".thief .frosting")) > 0
}

test "the guest at the door looks the same in the lineup, the report and the casebook" {
  // In each of these, the thief's skin, shirt and hat all differ from the first guest's.
  (number, level, thief) = each((7, "rookie", "2001653121 252"), (9999, "legend", "3506411052 116"))

  tab = start_case(number, level)
  wait(3s)
  expect photographed(tab, ".thief") == thief
  wait(7s)
  hand_in_and_skip(tab)
  expect photographed(tab, ".lineup .exposed") == thief
  expect photographed(tab, ".likeness figure:last-child") == thief
  tab.click("Back to the kitchen")
  expect photographed(tab, ".gallery svg:last-child") == thief
}

fn is_inside(part: BoundingBox, whole: BoundingBox) -> Bool {
  part.x >= whole.x
    and part.x + part.width <= whole.x + whole.width
    and part.y >= whole.y
    and part.y + part.height <= whole.y + whole.height
}

test "the biggest face is all in view at the door, on a phone and in a short window" {
  set_time_limit(120s)
  number = List.filled_by(9999, i => i + 1).first_where(it => {
    face = Party(it, :rookie).thief_face()
    face.level(:head) == 6 and face.level(:ears) == 6 and face.level(:hair_length) == 6
  })

  (width, height) = each((320, 568), (844, 390), (1280, 800))
  tab = start_case(number else panic("some thief has such a face"), "rookie")
  tab.resize(width, height)
  wait(4s)
  window = BoundingBox { x: 0.0, y: 0.0, width: F64(width), height: F64(height) }
  frames = [window, tab.bounding_box(css(".scene")), tab.bounding_box(css(".hall"))]
  for part in tab.bounding_boxes(css(".thief :is(.hair, .head, .ear)")) {
    for frame in frames { expect is_inside(part, frame) }
  }
}

test "the thief waits while the tab is hidden" {
  tab = start_case(7, "legend")
  wait(1s)
  tab.hide()
  wait(1m)
  tab.show()
  wait(2s)
  expect tab.is_visible("There! Remember that face.")
}

test "nothing but the door is on show during the look, whatever happened in the case before" {
  tab = start_sketching(level: "legend")
  tab.set_storage_full(each(false, true))
  hand_in_and_skip(tab)
  ways_out: List<Text> = ["Next case", "Back to the kitchen"]
  for button in tab.texts(css(".next button")) {
    if not ways_out.has(button) { tab.click(button) }
  }

  way_out = each(ways_out)
  tab.click(way_out)
  if way_out == "Back to the kitchen" { tab.click("Watch the door") }
  wait(2500ms)

  // The first two lines are the address and the case's title.
  expect tab.screen().lines()[2..] == ["There! Remember that face.", "(The kitchen door)"]
}
