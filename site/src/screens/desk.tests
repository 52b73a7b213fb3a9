import test_tabs { BrowserTab, css }
import ../helpers/playing { slide, start_sketching }
import ../helpers/reading { drawn, portrait }

// Every tab draws the same seed from these, so two desks can only differ because their cases do.
type LoadedDice {}

LoadedDice is Random {
  fn below(self, n: Int) -> Int { max(n, 0) / 3 }
  fn bytes(self, n: Int) -> List<u8> { List.filled(n, u8(0)) }
}

with test_tabs
with Random = LoadedDice {}

// Besides a class, these could single out one offer or slider.
const telling_attributes: List<Text> = [
  "style", "title", "aria-label", "aria-pressed", "aria-valuetext", "disabled", "hidden",
]

// Lists the element at `path` and all that it holds, with a sketch as its ten levels.
fn markup(tab: BrowserTab, path: Str) -> List<Text> {
  classes = tab.attribute(css(path), "class") else ""
  var lines: List<Text> = ["{path} {classes}"]

  // Most elements have none of them, and asking that first makes the test much quicker.
  any_of_them = telling_attributes.map(name => "[{name}]").join(",")
  if tab.count(css("{path}:is({any_of_them})")) == 1 {
    for name in telling_attributes {
      if tab.count(css("{path}[{name}]")) == 1 {
        lines.push("{name}={tab.attribute(css(path), name) else ""}")
      }
    }
  }

  if classes == "face" { return lines + [drawn(tab, path)] }
  for child in 1..=tab.count(css("{path}:not(svg) > *")) {
    lines.append(markup(tab, "{path} > :nth-child({child})"))
  }

  lines
}

fn expect_alike(one: BrowserTab, other: BrowserTab) {
  expect one.texts(css("main")) == other.texts(css("main"))
  seen = markup(one, "main")
  expect seen.has(portrait(one))
  expect seen == markup(other, "main")
}

// The thieves are 2001653121 and 5450415306, which differ in every feature.
test "witnesses to different thieves who act alike see the same desk" {
  set_time_limit(120s)
  tabs = [start_sketching(), start_sketching(number: 1234, level: "sleuth")]
  expect_alike(tabs[0], tabs[1])
  for button in [
    "Show six more", "Pick face 2", "Pick face 6", "Mine is closer", "Pick face 1", "Pick face 3",
    "Pick face 4",
  ] {
    for tab in tabs { tab.click(button) }
    expect_alike(tabs[0], tabs[1])
  }

  // This makes one witness's nose exactly right.
  for tab in tabs { slide(tab, "Nose", 5) }
  expect_alike(tabs[0], tabs[1])
  for button in ["Didn't see nose", "Pick the closest", "Pick face 5"] {
    for tab in tabs { tab.click(button) }
    expect_alike(tabs[0], tabs[1])
  }
}

test "tabbing back up the sliders doesn't hide them behind the portrait" {
  set_time_limit(120s)
  tab = start_sketching()
  tab.resize(640, 400)
  tab.click("Adjust features")
  tab.focus("Freckles")
  for _ in 0..8 { tab.press("shift+tab") }
  expect tab.is_focused("Eyebrows")
  expect not tab.bounding_box("Eyebrows").overlaps(tab.bounding_box(css(".easel")))
}

test "both tabs' labels show whole on a small phone, whichever is chosen" {
  set_time_limit(120s)
  tab = start_sketching()
  for width in [320, 340, 360] {
    tab.resize(width, 640)
    for label in ["Adjust features", "Pick the closest"] {
      tab.click(label)
      expect tab.texts(css("[role=tab]")) == ["Pick the closest", "Adjust features"]
      expect not tab.overflows_horizontally(css("html, .tools, [role=tablist], [role=tab]"))
    }
  }
}
