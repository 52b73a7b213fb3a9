import test_tabs { BrowserTab, css, wait }
import ../helpers/playing {
  draw, ending_after, ending_for, hand_in, hand_in_and_skip, open_sliders, start_sketching,
}
import ../helpers/pointing { middle_of, press_at }
import ../helpers/reading { drawn, expect_drafts, photographed, portrait }

with test_tabs

fn labeled(tab: BrowserTab, label: Str) -> List<Text> {
  tab.texts(css(".lineup li:has({label}) strong"))
}

test "a good likeness catches the thief" {
  tab = ending_for("2001653333")
  expect tab.texts(css("h1")) == ["Caught! Dev took the cake."]
  expect tab.is_visible("Dev was 20 steps closer to your portrait than anyone else. Elementary!")
  expect tab.texts(css(".lineup strong")) == ["Ada", "Pia", "Zuzu", "Dev", "Effie", "Nico"]
  expect tab.texts(css(".lineup small"))
    == ["27 steps", "25 steps", "29 steps", "5 steps", "31 steps", "25 steps"]
  expect drawn(tab, ".accusation .poster") == "2001653333"
  expect drawn(tab, ".lineup li:nth-child(4)") == "2001653121"
  expect labeled(tab, ".suspicion") == ["Dev"] and labeled(tab, ".stamp") == ["Dev"]
}

test "every guest in the lineup is drawn as they were invented" {
  tab = ending_for("3333333333")
  expect List.filled_by(6, i => photographed(tab, ".lineup li:nth-child({i + 1})")) == [
    "3165140201 171", "5461364651 175", "4615325005 412", "2001653121 252", "4565146053 463",
    "0304011455 237",
  ]
}

test "a likeness of someone else gets them accused" {
  tab = ending_for("3165143333")
  expect tab.texts(css("h1")) == ["Wrong guest! It was Dev."]
  expect tab.is_visible("Sorry, Ada! But you were 4 steps closer to the portrait than anyone else.")
  expect labeled(tab, ".suspicion") == ["Ada"] and tab.texts(css(".suspicion")) == ["Accused"]
  expect labeled(tab, ".frosting") == ["Dev"]
}

test "on a near tie nobody is accused" {
  // Ada is 14 steps from this, and Effie and Nico are 16.
  tab = ending_for("3335132333")
  expect tab.texts(css("h1")) == ["Too close to call. It was Dev."]
  expect tab.has_text(css(".bubble"), "It could be Ada, Effie or Nico.")
  expect labeled(tab, ".suspicion") == ["Ada", "Effie", "Nico"]
  expect tab.texts(css(".suspicion")) == ["Maybe", "Maybe", "Maybe"]
}

test "Dot names everyone in a near tie, nearest first, with equals in lineup order" {
  (levels, names) = each(
    ("3333333333", "Ada, Pia, Zuzu, Dev, Effie or Nico"),
    ("4??5?3????", "Zuzu, Effie or Ada"),
    ("3303333333", "Dev, Nico or Zuzu"),
    ("2303333333", "Dev, but it could just as well be Nico"),
    ("2303233333", "Nico, but it could just as well be Dev"),
  )

  expect ending_for(levels).texts(css(".bubble"))
    == ["It could be {names}. I won't accuse anyone on a near tie."]
}

test "guesses get Nico accused, and blanks in their place catch Dev, whatever the guesses were" {
  guesses = each("2102114455", "2102333333", "2102666666")
  if guesses == "2102114455" {
    expect labeled(ending_for(guesses), ".suspicion") == ["Nico"]
  }

  tab = ending_after([guesses, "2102??????"])
  expect drawn(tab, ".accusation .poster") == "2102??????"
  expect tab.texts(css(".lineup small")) == [10, 13, 11, 2, 15, 6].map(steps => "{steps} steps")
  expect tab.texts(css("h1")) == ["Caught! Dev took the cake."]
  expect tab.is_visible("Dev was 4 steps closer to your portrait than anyone else. Elementary!")

  unseen = List<Text>.filled(6, "not seen")
  expect tab.texts(css(".evidence figcaption")) == ["Nico", "Dev"]
  expect tab.texts(css(".evidence .feature")) == [
    "Hair length", "Hair color", "Face shape", "Curls", "Eyes", "Eyebrows", "Nose", "Mouth", "Ears",
    "Freckles",
  ]
  expect tab.texts(css(".evidence .pull"))
    == ["2 toward Dev", "1 toward Dev", "1 toward Dev", "no difference"] + unseen
  expect tab.count(css(".evidence .bar")) == 3

  expect tab.is_visible("You were 2 steps off on the 4 features you drew, with 2 spot on.")
  expect tab.texts(css(".likeness .miss")) == ["spot on", "1 off", "spot on", "1 off"] + unseen
  expect drawn(tab, ".likeness figure:first-child") == "2102??????"

  tab.reload()
  expect drawn(tab, ".gallery li:first-child svg:first-child") == "2102??????"
  expect tab.texts(css(".gallery li:first-child > :is(strong, small)"))
    == ["Dev was caught", "Rookie · 2 steps off · 6 blank"]
}

test "three features can leave a near tie" {
  tab = ending_for("4??5?3????")
  expect tab.texts(css(".lineup small"))
    == ["2 steps", "8 steps", "1 step", "8 steps", "1 step", "7 steps"]
  expect labeled(tab, ".suspicion") == ["Ada", "Zuzu", "Effie"]
}

test "Dot measures each guest in turn, and accuses before the thief is shown" {
  tab = start_sketching()
  draw(tab, "3165143333")
  hand_in(tab)
  wait(1s)
  expect tab.texts(css(".lineup small")) == ["9 steps", "21 steps", "?", "?", "?", "?"]
  expect tab.count(css(".suspicion")) == 0
  wait(4s)
  expect tab.has_text(css(".bubble"), "Ada! I accuse you!")
  expect tab.count(css(".frosting")) == 0 and tab.is_visible("Who took the cake?")
  wait(2s)
  expect labeled(tab, ".frosting") == ["Dev"]
}

test "skipping to the answer stays there" {
  tab = ending_for("2001653333")
  wait(1s)
  expect tab.is_visible("Next case")
}

test "handing in early asks first, and handing in after the rounds doesn't" {
  tab = start_sketching()
  tab.click("Show Dot")
  tab.click("Keep sketching")
  for _ in 0..6 { tab.click("Pick face 1") }
  tab.click("Show Dot")
  expect tab.is_visible("Who took the cake?")
}

test "the next case has a new thief and a clean sketchbook" {
  tab = ending_for("2001653333")
  tab.click("Next case")
  wait(3s)
  expect drawn(tab, ".thief") != "2001653121"
  wait(7s)
  expect portrait(tab) == "3333333333" and tab.is_visible("Round 1 of 6")
  expect tab.count(css(".drafts li")) == 1
}

test "the next case is at the same difficulty, and opens at the rounds" {
  tab = open_sliders(start_sketching(number: 1234, level: "sleuth"))
  hand_in_and_skip(tab)
  tab.click("Next case")
  wait(10s)
  expect tab.texts(css(".case"))[0].ends_with("Sleuth")
  expect tab.texts(css("[role=tab][aria-selected=true]")) == ["Pick the closest"]
  expect tab.is_visible("Round 1 of 6")
  expect_drafts(tab, ["3333333333"])
}

test "skipping a moment too late doesn't start the next case" {
  tab = start_sketching()
  hand_in(tab)
  wait(6200ms)
  skip = middle_of(tab, "Skip to the answer")
  wait(500ms)
  press_at(tab, :mouse, skip)
  expect tab.texts(css("h1")) == ["Too close to call. It was Dev."]
}

// This holds wherever the layout puts the buttons.
test "no button that appears by itself can be pressed before it's been seen, and all can soon after" {
  tab = start_sketching(level: each("rookie", "legend"))
  hand_in(tab)
  var on_show = tab.texts(css("main button")), unseen_for = 0ms
  for _ in 0..100 {
    wait(100ms)
    unseen_for -= 100ms
    buttons = tab.texts(css("main button"))
    if buttons != on_show { (on_show, unseen_for) = (buttons, 700ms) }

    // The chart's dots only choose which draft is shown.
    if unseen_for > 0ms { expect tab.texts(css("main button:enabled:not(.dot)")) == [] }
  }

  expect tab.texts(css("main button:enabled:not(.dot)"))
    == ["Next case", "Back to the kitchen", "Challenge a friend"]
}
