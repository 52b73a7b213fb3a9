import test_tabs { css }
import ../helpers/playing { slide, start_sketching }
import ../helpers/reading { drawn, portrait }

with test_tabs

test "every draft is shown and can be restored, even after the sketch has branched" {
  tab = start_sketching()
  var made: List<Text> = [portrait(tab)]
  for pick in ["Pick face 1", "Pick face 5", "Pick face 3"] {
    tab.click(pick)
    made.push(portrait(tab))
  }

  tab.click("Back to draft 2")
  tab.click("Adjust features")
  slide(tab, "Freckles", 6)
  made.push(made[1][..9] + "6")

  for i, draft in made {
    expect drawn(tab, ".drafts li:nth-child({i + 1})") == draft
    tab.click("Back to draft {i + 1}")
    expect portrait(tab) == draft
    expect tab.texts(css(".drafts [aria-pressed=true]")) == ["{i + 1}"]
  }

  // Draft 5 was made from draft 2, so that's what comes before it.
  tab.click("Go back")
  expect portrait(tab) == made[1]
}
