import test_tabs { BrowserTab, css }
import ../helpers/playing { ending_for }
import ../helpers/reading { photographed }

with test_tabs

fn bars(tab: BrowserTab) -> List<Text> {
  lengths = tab.texts(css(".evidence .bar"))
  features = tab.texts(css(".evidence li:has(.bar) .feature"))
  List.filled_by(features.size, i => "{features[i]} {lengths[i]}")
}

test "a catch is explained against the runner-up" {
  // The portrait is 2001333333, Dev is 2001653121, and Nico, who comes second, is 0304011455.
  tab = ending_for("2001333333")
  expect tab.is_visible("What gave Dev away")
  expect tab.texts(css(".evidence figcaption")) == ["Nico", "Dev"]
  expect photographed(tab, ".evidence figure:first-child") == "0304011455 237"
  expect photographed(tab, ".evidence figure:last-child") == "2001653121 252"
  expect bars(tab) == [
    "Hair color 3 toward Dev", "Face shape 3 toward Dev", "Hair length 2 toward Dev",
    "Nose 2 toward Dev", "Ears 1 toward Dev", "Mouth 1 toward Nico",
  ]
  expect tab.texts(css(".evidence .against .feature")) == ["Mouth"]
  expect tab.texts(css(".evidence .idle .feature")) == ["Curls", "Eyes", "Eyebrows", "Freckles"]
  expect tab.is_visible(
    "The hair color and face shape did most to point to Dev, and the mouth to Nico."
  )
}

test "a bar's length is its share of the whole scale" {
  tab = ending_for("2001333333")
  expect tab.attribute(css(".evidence li:first-child .bar"), "style")?.contains("50%") == true
}

test "a false accusation is explained against the real thief" {
  // The portrait is 3165143333, Ada is 3165140201, and Dev is 2001653121.
  tab = ending_for("3165143333")
  expect tab.is_visible("What pointed to Ada")
  expect tab.is_visible("The curls did most to point to Ada, and the nose to Dev.")
  expect bars(tab).first() == "Curls 6 toward Ada" and bars(tab).last() == "Nose 3 toward Dev"
}

test "a tie is explained between the two best matches" {
  tab = ending_for("3335132333")
  expect tab.is_visible("Why Dot couldn't decide")
  expect tab.texts(css(".evidence figcaption")) == ["Effie", "Ada"]
}

test "the summary copes when nothing pulls one way, or either way" {
  (idle, nose) = (Clue { feature: :ears, weight: 0 }, Clue { feature: :nose, weight: 2 })
  expect summary([idle], "Ada", "Bo") == "Nothing in your portrait told Ada and Bo apart."
  expect summary([nose, idle], "Ada", "Bo")
    == "The nose did most to point to Ada. Nothing pointed to Bo."
}

test "blanks come last, even after a clue that points the other way" {
  // Dev is 2001653121, and Nico is 0304011455.
  tab = ending_for("2?01???3??")
  expect tab.texts(css(".evidence figcaption")) == ["Nico", "Dev"]
  expect tab.texts(css(".evidence .feature")) == [
    "Face shape", "Hair length", "Curls", "Mouth", "Hair color", "Eyes", "Eyebrows", "Nose", "Ears",
    "Freckles",
  ]
  expect tab.texts(css(".evidence .pull"))
    == ["3 toward Dev", "2 toward Dev", "no difference", "1 toward Nico"]
      + List<Text>.filled(6, "not seen")
  expect tab.is_visible("The face shape did most to point to Dev, and the mouth to Nico.")
}
