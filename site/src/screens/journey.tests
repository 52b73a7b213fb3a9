import test_tabs { BrowserTab, css }
import ../helpers/playing {
  desk_after, draw, ending_after, ending_for, hand_in_and_skip, slide, start_sketching,
}
import ../helpers/reading { drawn, offers }

with test_tabs

// The thief is 2001653121. The drafts are 19, 16, 13, 16 and 21 steps off, and the third and fourth
// are gone back on.
fn overdo_it() -> BrowserTab {
  tab = start_sketching()
  tab.click("Adjust features")
  slide(tab, "Eyes", 6)
  slide(tab, "Curls", 0)
  slide(tab, "Nose", 0)
  tab.click("Back to draft 2")
  slide(tab, "Eyes", 1)
  hand_in_and_skip(tab)
  tab
}

test "fiddling that helped is credited" {
  tab = ending_for("2001333333")
  expect tab.texts(css(".journey h2")) == ["Fiddling made it better"]
  expect tab.texts(css(".journey > p")) == [
    "Picking got you no closer, and your 4 adjustments took you 9 steps closer. "
      + "No draft was closer than the one you handed in.",
  ]
  expect tab.texts(css(".draft figcaption > *")) == ["Draft 5: 10 steps off", "Dot accused Dev."]
}

test "fiddling that hurt is blamed, and the best draft is brought out" {
  tab = overdo_it()
  expect tab.texts(css(".journey h2")) == ["Fiddling made it worse"]
  expect tab.texts(css(".journey > p")) == [
    "Picking got you no closer, and your 2 adjustments took you 2 steps further away. "
      + "Draft 3 was your best likeness, 8 steps closer than the one you handed in.",
  ]
  expect drawn(tab, ".draft") == "3303633333"
  expect tab.texts(css(".draft figcaption > *"))
    == ["Draft 3: 13 steps off", "Dot would have accused Dev."]

  tab.click("Draft 1")
  expect drawn(tab, ".draft") == "3333333333"
  expect tab.texts(css(".draft figcaption > *"))
    == ["Draft 1: 19 steps off", "Dot would have accused nobody."]
}

test "the chart puts each draft at its height, and forks where the witness went back" {
  tab = overdo_it()
  expect tab.texts(css(".gridline")) == ["perfect", "10 off", "20 off", "30 off"]
  for i, (left, top) in [("10", "63."), ("30", "53."), ("50", "43."), ("70", "53."), ("90", "70")] {
    style = tab.attribute("Draft {i + 1}", "style") else ""
    expect style.contains("left: {left}") and style.contains("top: {top}")
  }

  last_line = css(".plot line:last-child")
  expect (tab.attribute(last_line, "x1"), tab.attribute(last_line, "x2"))
    == (some("30%"), some("90%"))
  expect tab.count(css(".plot line.abandoned")) == 2 and tab.count(css(".plot line.adjusted")) == 4

  // Drafts 2 and 3 catch Dev. Draft 4 is 16 steps from Dev, but only 18 from Nico.
  expect tab.count(css(".plot .dot-caught")) == 2 and tab.count(css(".plot .dot-too_close")) == 3
  expect tab.attribute(css(".dot[aria-describedby=handed-in]"), "aria-label") == "Draft 5"
}

test "each dot says what its own draft would have led to, and each line joins the right two" {
  // The drafts after the first are 3133333333, 3163333333, 3165333333, 3165133333 and 3165143333.
  // Ada's lead over the next guest is 0, and then 4 each time.
  tab = ending_for("3165143333")
  outcomes = ["too_close", "too_close", "wrong_guest", "wrong_guest", "wrong_guest", "wrong_guest"]
  for i, outcome in outcomes {
    expect tab.attribute("Draft {i + 1}", "class") == "plain dot dot-{outcome}"
  }

  // They're 19, 17, 20, 22, 24 and 23 steps from Dev, on a chart that goes down to 30.
  for i, (from, to) in [(19, 17), (17, 20), (20, 22), (22, 24), (24, 23)] {
    line = css(".plot line:nth-child({i + 1})")
    expect (steps_at(tab, line, "y1"), steps_at(tab, line, "y2")) == (from, to)
  }
}

fn steps_at(tab: BrowserTab, line: Str, end: Str) -> Int {
  percent = tab.attribute(line, end)?.strip_suffix("%")?.to_float() else panic("it's a percentage")
  (percent * 0.3).round().to_int() else panic("it's a number")
}

test "changes that cancel out make no difference" {
  expect ending_for("2433333333").texts(css(".journey h2")) == ["Fiddling made no difference"]
}

test "an untouched portrait has a chart of one dot" {
  tab = ending_for("3333333333")
  expect tab.texts(css(".journey h2")) == ["No fiddling in this portrait"]
  expect tab.count(css(".plot .dot")) == 1 and tab.count(css(".plot line")) == 0
}

test "a pick is credited with the steps that it gained" {
  // The thief's hair is at levels 2 and 0, which is 4 steps from the plain face's.
  tab = start_sketching()
  while not offers(tab).has("2033333333") { tab.click("Show six more") }
  place = offers(tab).find("2033333333") else panic("it's on offer")
  tab.click("Pick face {place + 1}")
  hand_in_and_skip(tab)
  expect tab.texts(css(".journey > p"))
    == ["Picking took you 4 steps closer. No draft was closer than the one you handed in."]
}

// Returns the numbers that can be seen along the chart's foot. Each has to be under its own dot,
// and clear of the one before.
fn numbers_shown(tab: BrowserTab) -> List<Int> {
  (dots, texts) = (tab.bounding_boxes(css(".plot .dot")), tab.texts(css(".numbers span")))
  var shown = List<Int>(), taken = 0.0
  for i, box in tab.bounding_boxes(css(".numbers span")) {
    if box.width == 0.0 { continue }
    expect texts[i] == "{i + 1}" and box.width >= 6.0 * F64(texts[i].size)
    expect (box.x + box.width / 2.0 - dots[i].x - dots[i].width / 2.0).abs() < 1.0
    expect box.x >= taken + 4.0 and box.y >= dots[i].y + dots[i].height
    taken = box.x + box.width
    shown.push(i + 1)
  }

  shown
}

test "the chart's foot has as many draft numbers as fit" {
  set_time_limit(120s)
  (drafts, width, stride) =
    each((1, 320, 1), (9, 320, 1), (17, 320, 2), (17, 1280, 1), (45, 320, 5))
  tab = start_sketching()
  for _ in 1..drafts {
    tab.click("Pick the closest")
    tab.press("m")
  }

  hand_in_and_skip(tab)
  tab.resize(width, 800)
  expect numbers_shown(tab) == List.filled_by(drafts.ceil_div(stride), i => 1 + i * stride)
}

fn caption(tab: BrowserTab, draft: Int) -> Text {
  tab.click("Draft {draft}")
  tab.texts(css(".draft figcaption > *")).join(". ")
}

test "the chart counts a blank as level 3, gives Dot's real verdicts, and credits the switches" {
  tab = ending_after(["2102114455", "2102??????"])
  expect tab.texts(css(".journey h2")) == ["Fiddling made it worse"]
  expect tab.texts(css(".journey > p")) == [
    "Picking got you no closer, and your 10 adjustments took you 3 steps further away. "
      + "Blanks took you 10 steps closer. No draft was closer than the one you handed in.",
  ]
  expect drawn(tab, ".draft") == "2102??????"
  expect [1, 5, 11, 17].map(draft => caption(tab, draft)) == [
    "Draft 1: 19 steps off. Dot would have accused nobody.",
    "Draft 5: 12 steps off. Dot would have accused Dev.",
    "Draft 11: 22 steps off. Dot would have accused Nico.",
    "Draft 17: 12 steps off. Dot accused Dev.",
  ]
  expect steps_at(tab, css(".plot line:last-child"), "y2") == 12
  expect tab.count(css(".plot line.adjusted")) == 10 and tab.count(css(".plot line.switched")) == 6
  expect tab.count(css(".legend .switched")) == 1
  expect tab.has_text(css(".journey .note"), "a blank counts here as level 3")
}

test "switches that changed no figure get no sentence" {
  expect ending_for("2102??????").texts(css(".journey > p")) == [
    "Picking got you no closer, and your 4 adjustments took you 7 steps closer. "
      + "No draft was closer than the one you handed in.",
  ]
}

test "blanking what was right is a loss" {
  expect ending_after(["3333633333", "3333?33333"]).texts(css(".journey > p")) == [
    "Picking got you no closer, and your 1 adjustment took you 3 steps closer. "
      + "Blanks took you 3 steps further away. "
      + "Draft 2 was your best likeness, 3 steps closer than the one you handed in.",
  ]
}

test "a draft's verdict leaves its blanks out, though its height doesn't" {
  tab = ending_after(["5333333130", "5?????31?0"])
  expect caption(tab, 4) == "Draft 4: 18 steps off. Dot would have accused nobody."
  expect caption(tab, 10) == "Draft 10: 18 steps off. Dot accused Dev."
  expect tab.attribute("Draft 4", "class") == "plain dot dot-too_close"
  expect tab.attribute("Draft 10", "class") == "plain dot dot-caught"
}

test "the note is there if any draft has a blank, even one that was gone back on" {
  tab = start_sketching()
  has_blank = each(true, false)
  draw(tab, if has_blank { "?333333333" } else { "2333333333" })
  tab.click("Go back")
  hand_in_and_skip(tab)
  expect tab.texts(css(".journey h2")) == ["No fiddling in this portrait"]
  expect tab.count(css(".journey :is(.note, .switched)")) == if has_blank { 3 } else { 0 }
}

test "a portrait with a blank isn't called perfect, even at the top of the chart" {
  tab = ending_for("200165?121")
  expect caption(tab, 11) == "Draft 11: 0 steps off. Dot accused Dev."
  expect not tab.screen().lower_ascii().contains("perfect")
  expect tab.texts(css(".gridline")) == ["0 off", "10 off", "20 off"]
  expect ending_for("2001653121").texts(css(".gridline")) == ["perfect", "10 off", "20 off"]
}

test "blanks alone can get an innocent guest accused, which is no fiddling" {
  tab = ending_for("?333?333?3")
  expect tab.texts(css(".lineup small")) == [14, 15, 15, 14, 14, 11].map(steps => "{steps} steps")
  expect tab.texts(css(".lineup li:has(.suspicion) strong")) == ["Nico"]
  expect tab.texts(css("h1")) == ["Wrong guest! It was Dev."]
  expect tab.texts(css(".journey h2")) == ["No fiddling in this portrait"]
  expect tab.texts(css(".draft figcaption > *")) == ["Draft 4: 19 steps off", "Dot accused Nico."]
  expect not tab.has_text(css(".legend"), "gone back on")
}

test "a blank that was gone back on takes \"perfect\" off the chart, but not off the portrait" {
  tab = desk_after(["2001653121", "200165?121"])
  tab.click("Go back")
  hand_in_and_skip(tab)
  expect tab.count(css(".plot .dot")) == 11
  expect tab.attribute(css(".dot[aria-describedby=handed-in]"), "aria-label") == "Draft 10"
  expect tab.is_visible("A perfect likeness, down to the last freckle!")
  expect tab.texts(css(".gridline"))[0] == "0 off"
  expect tab.has_text(css(".legend"), "gone back on")
}
