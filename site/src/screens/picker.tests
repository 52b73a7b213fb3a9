import test_tabs { css }
import ../helpers { offers, portrait, start_sketching }

with test_tabs

test "the face that's picked becomes the portrait, and the next round builds on it" {
  tab = start_sketching()
  expect portrait(tab) == "3333333333" and tab.is_visible("Round 1 of 6")
  expect tab.is_visible("Look at the hair length and hair color. Which is closest?")
  expect offers(tab).all(offer => offer.ends_with("33333333"))

  place = each(0, 5)
  picked = offers(tab)[place]
  tab.click("Pick face {place + 1}")
  expect portrait(tab) == picked and tab.is_visible("Round 2 of 6")
  expect offers(tab).all(offer => offer.starts_with(picked[..2]))
}

test "going back restores the portrait and the same six faces" {
  tab = start_sketching()
  expect tab.is_disabled("Go back")
  tab.click("Pick face 2")
  tab.click("Show six more")
  before = (portrait(tab), offers(tab))
  tab.click("Pick face 4")
  tab.click("Go back")
  expect (portrait(tab), offers(tab)) == before and tab.is_visible("Round 2 of 6")
}

test "six more stays in the round, and keeping mine moves on" {
  tab = start_sketching()
  first_six = offers(tab)
  tab.click("Show six more")
  expect offers(tab) != first_six and tab.is_visible("Round 1 of 6")
  tab.click("Mine is closer")
  expect portrait(tab) == "3333333333" and tab.is_visible("Round 2 of 6")
}

test "a double click picks once" {
  tab = start_sketching()
  tab.double_click(each("Pick face 3", "Mine is closer"))
  expect tab.is_visible("Round 2 of 6")
}

test "no guest is on the page while the witness sketches" {
  tab = start_sketching()

  // These are the portrait, its one draft and the six offers.
  expect tab.count(css(".figure.sketched")) == 8
  expect tab.count(css(".figure:not(.sketched)")) == tab.count(css(".dot .figure"))
}

// If the variations were dealt from the case's number, they'd be tied to the thief.
test "two witnesses to the same case are offered different faces" {
  expect offers(start_sketching(number: 7)) != offers(start_sketching(number: 7))
}
