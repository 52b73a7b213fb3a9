import test_tabs { css }
import ../helpers/notation { face_of, portrait_of }
import ../helpers/playing { ending_for }
import ../helpers/reading { drawn }

with test_tabs

test "each feature is compared with the thief's, even if someone else was accused" {
  // The thief is 2001653121.
  tab = ending_for("3165143333")
  expect drawn(tab, ".likeness figure:first-child") == "3165143333"
  expect drawn(tab, ".likeness figure:last-child") == "2001653121"
  expect tab.texts(css(".likeness .miss"))
    == ["1 off", "1 off", "6 off", "4 off", "5 off", "1 off", "spot on", "2 off", "1 off", "2 off"]
  expect tab.is_visible("You were 23 steps off in all, with 1 of the 10 features spot on.")

  curls = ".likeness li:nth-child(3)"
  expect tab.attribute(css("{curls} .drawn"), "style")?.contains(" 100%") == true
  expect tab.attribute(css("{curls} .true"), "style")?.contains(" 0%") == true
}

test "a perfect likeness is cheered" {
  expect ending_for("2001653121").is_visible("A perfect likeness, down to the last freckle!")
}

test "each scale says which way it runs" {
  tab = ending_for("3165143333")
  expect tab.texts(css(".likeness li small")).chunks(2).map(ends => ends.join(" to ")) == [
    "cropped to long", "fair to dark", "straight to curly", "narrow to round", "beady to huge",
    "thin to bushy", "button to big", "tiny to wide", "small to large", "none to lots",
  ]
}

test "the summary covers just what was drawn, and a portrait with blanks is never perfect" {
  dev = face_of("2001653121")
  expect summary(portrait_of("2101??????"), dev)
    == "You were 1 step off on the 4 features you drew, with 3 spot on."
  expect summary(portrait_of("200???????"), dev)
    == "You were 0 steps off on the 3 features you drew, with 3 spot on."
}

test "a blank's row has just the thief's level, and isn't spot on even if that's level 3" {
  tab = ending_for("200165?121")
  expect tab.is_visible("You were 0 steps off on the 9 features you drew, with 9 spot on.")
  expect tab.is_visible("Dev was 21 steps closer to your portrait than anyone else. Elementary!")
  expect tab.texts(css(".evidence figcaption")) == ["Ada", "Dev"]

  nose = ".likeness li:nth-child(7)"
  expect tab.texts(css("{nose} .miss")) == ["not seen"]
  expect tab.count(css("{nose} :is(.drawn, .gap, .exact)")) == 0
  expect tab.attribute(css("{nose} .true"), "style")?.contains(" 50%") == true
}
