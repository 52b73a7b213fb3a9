// Steps that the page tests share.
import test_tabs { BrowserTab, css, open_tab, wait }
import ./rules/face { Face, Feature }

// A face is written as its ten levels, such as "3333333333".
pub fn digits(face: Face) -> Text { face.levels.map(level => "{level}").join("") }

// Reads back the one face that's drawn inside `selector`.
pub fn drawn(tab: BrowserTab, selector: Str) -> Text {
  tab.attribute(css("{selector} .figure"), "data-levels") else panic("every figure has levels")
}

pub fn start_case(number: Int, level: Str) -> BrowserTab {
  tab = open_tab("/?case={number}&level={level}")
  tab.set_frame_rate(10)
  tab.click("Watch the door")
  tab
}

pub fn start_sketching(number: Int = 7, level: Str = "legend") -> BrowserTab {
  tab = start_case(number, level)
  wait(10s)
  tab
}

pub fn portrait(tab: BrowserTab) -> Text { drawn(tab, ".easel") }

pub fn offers(tab: BrowserTab) -> List<Text> {
  List.filled_by(6, i => drawn(tab, ".offer:nth-child({i + 1})"))
}

pub fn slide(tab: BrowserTab, label: Str, level: Int) { tab.type(label, "{level}") }

// Sets the sliders from top to bottom, which makes a draft for each one that moves.
pub fn draw(tab: BrowserTab, levels: Str) {
  tab.click("Adjust features")
  for i, feature in Feature.all {
    level = Int(levels[i]) - '0'
    if tab.value(feature.label) != "{level}" { slide(tab, feature.label, level) }
  }
}

pub fn hand_in(tab: BrowserTab) {
  tab.click("Show Dot")
  if tab.is_visible("Show her") { tab.click("Show her") }
}

// The endings are tested on rookie case 7, whose guests are:
//   Ada 3165140201   Pia   5461364651   Zuzu 4615325005
//   Dev 2001653121   Effie 4565146053   Nico 0304011455
// Dev is the thief.
pub fn ending_for(levels: Str) -> BrowserTab {
  tab = start_sketching(number: 7, level: "rookie")
  draw(tab, levels)
  hand_in(tab)
  tab.click("Skip to the answer")
  tab
}
