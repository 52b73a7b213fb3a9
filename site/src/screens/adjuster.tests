// The ten sliders. How one is moved is tested in drags.tests and runs.tests.
import test_tabs
import ../helpers/playing { open_sliders, slide, start_sketching }
import ../helpers/reading { portrait }

with test_tabs

test "each slider changes its own feature, and going back undoes them in turn" {
  tab = open_sliders(start_sketching())
  var seen: List<Text> = []
  for i, feature in Feature.all {
    seen.push(portrait(tab))
    slide(tab, feature.label, [0, 1, 2, 4, 5, 6, 0, 6, 1, 5][i])
  }

  expect portrait(tab) == "0124560615"
  for earlier in reverse seen {
    tab.click("Go back")
    expect portrait(tab) == earlier
  }

  expect tab.value("Nose") == "3"
}

test "a screen reader is told where a slider is, and which way it runs" {
  tab = start_sketching()
  for _ in 0..6 { tab.click("Mine is closer") }
  expect tab.attribute("Nose", "aria-valuetext") == "4 of 7, from button to big"
  slide(tab, "Nose", 6)
  expect tab.attribute("Nose", "aria-valuetext") == "7 of 7, from button to big"
}
