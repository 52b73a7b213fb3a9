import test_tabs { css }
import ../helpers/playing { draw, start_sketching }
import ../helpers/reading { offers, portrait }

with test_tabs

test "the face that's picked becomes the portrait, and the next round builds on it" {
  tab = start_sketching()
  expect portrait(tab) == "3333333333" and tab.is_visible("Round 1 of 6")
  expect tab.is_visible("Look at the hair length and hair color. Which is closest?")
  expect offers(tab).all(offer => offer.ends_with("33333333"))

  place = each(0, 5)
  picked = offers(tab)[place]
  tab.click("Pick face {place + 1}")
  expect portrait(tab) == picked and tab.is_visible("Round 2 of 6")
  expect offers(tab).all(offer => offer.starts_with(picked[..2]))
}

test "going back restores the portrait and the same six faces" {
  tab = start_sketching()
  expect tab.is_disabled("Go back")
  tab.click("Pick face 2")
  tab.click("Show six more")
  before = (portrait(tab), offers(tab))
  tab.click("Pick face 4")
  tab.click("Go back")
  expect (portrait(tab), offers(tab)) == before and tab.is_visible("Round 2 of 6")
}

test "six more stays in the round, and keeping mine moves on" {
  tab = start_sketching()
  first_six = offers(tab)
  tab.click("Show six more")
  expect offers(tab) != first_six and tab.is_visible("Round 1 of 6")
  tab.click("Mine is closer")
  expect portrait(tab) == "3333333333" and tab.is_visible("Round 2 of 6")
}

test "the last round asks about the whole face" {
  tab = start_sketching()
  for _ in 0..5 { tab.click("Mine is closer") }
  expect tab.is_visible("Round 6 of 6")
  expect tab.is_visible("Now the whole face. Is one of these closer?")
}

test "the last round leads to the sliders, and going back returns to it" {
  tab = start_sketching()
  for _ in 0..6 { tab.click("Pick face 1") }
  expect tab.count(css(".slider")) == 10
  tab.click("Go back")
  expect tab.is_visible("Round 6 of 6")
  tab.click("Pick face 2")
  tab.click("Pick the closest")
  tab.click("Pick face 2")
  expect tab.is_visible("Extra round")
}

test "no guest is on the page while the witness sketches" {
  tab = start_sketching()

  // These are the portrait, its one draft and the six offers.
  expect tab.count(css(".figure.sketched")) == 8
  expect tab.count(css(".figure:not(.sketched)")) == tab.count(css(".dot .figure"))
}

// If the variations were dealt from the case's number, they'd be tied to the thief.
test "two witnesses to the same case are offered different faces" {
  expect offers(start_sketching()) != offers(start_sketching())
}

test "with one of its features blank, a round offers the other's six remaining levels" {
  tab = start_sketching()
  first_six = offers(tab)
  (switch, asked, expected) = each(
    ("Didn't see hair color", "hair length", ["0?", "1?", "2?", "4?", "5?", "6?"]),
    ("Didn't see hair length", "hair color", ["?0", "?1", "?2", "?4", "?5", "?6"]),
  )

  tab.click(switch)
  expect tab.is_visible("Draft 2") and tab.is_visible("Round 1 of 6")
  expect tab.is_visible("Look at the {asked}. Which is closest?")
  expect offers(tab).sorted() == expected.map(hair => "{hair}33333333")
  tab.click("Go back")
  expect portrait(tab) == "3333333333" and offers(tab) == first_six
}

test "with both blank, a round has no offers, and just leads on to the next" {
  tab = start_sketching()
  first_six = offers(tab)
  switches = ["Didn't see hair length", "Didn't see hair color"]
  for switch in switches { tab.click(switch) }
  for key in ["1", "2", "3", "4", "5", "6", "s"] { tab.press(key) }
  expect tab.is_visible("You didn't see the hair length or hair color.")
  expect tab.is_visible("Draft 3") and tab.texts(css(".picker button")) == ["Next round"]
  expect switches.all(switch => tab.is_checked(switch) and not tab.is_disabled(switch))

  if each(true, false) { tab.double_click("Next round") } else { tab.press("m") }
  expect portrait(tab) == "??33333333" and tab.is_visible("Draft 4")
  expect tab.is_visible("Round 2 of 6") and offers(tab).all(offer => offer.starts_with("??"))
  tab.click("Go back")
  expect tab.is_visible("Draft 3") and tab.is_visible("Round 1 of 6")
  expect tab.count(css(".offer")) == 0
  for _ in 0..2 { tab.click("Go back") }
  expect offers(tab) == first_six
}

test "each round has the switches of its own features, and says why one is disabled" {
  tab = start_sketching()
  draw(tab, "060???????")
  tab.click("Pick the closest")
  for round, names in [
    ["hair length", "hair color"],
    ["face shape", "curls"],
    ["eyes", "eyebrows"],
    ["nose", "mouth"],
    ["ears", "freckles"],
  ] {
    expect tab.texts(css(".switches label")) == names.map(name => "Didn't see {name}")
    expect tab.count(css(".switches input:disabled")) == max(2 - round, 0)
    expect tab.is_visible("Dot needs at least three features.") == (round < 2)
    tab.click(if round < 2 { "Mine is closer" } else { "Next round" })
  }

  expect tab.count(css(".switches")) == 0
}

test "a whole-face round has six different offers, even with seven blanks" {
  tab = start_sketching()
  draw(tab, "060???????")
  tab.click("Pick the closest")
  for _ in 0..5 { tab.press("m") }
  expect tab.is_visible("Round 6 of 6")
  allowed = ["141", "142", "151", "152", "241", "242", "251", "252"].map(hair => "{hair}???????")
  for _ in 0..8 {
    expect Set.of(offers(tab)).size == 6 and offers(tab).all(offer => allowed.has(offer))
    tab.click("Show six more")
  }
}
