// Plays a case through its buttons, sliders and keys.
import test_tabs { BrowserTab, open_blank_tab, open_tab, wait }
import ../rules/face { Feature }
import ./pointing { Hand }

pub fn start_case(number: Int, level: Str) -> BrowserTab {
  tab = open_tab("/?case={number}&level={level}")
  tab.set_frame_rate(10)
  tab.click("Watch the door")
  tab
}

pub fn start_sketching(number: Int = 7, level: Str = "legend") -> BrowserTab {
  tab = start_case(number, level)
  wait(10s)
  tab
}

// Begins to sketch rookie case 7 in a window of this size, which has a touch screen for a finger.
pub fn start_on_screen(hand: Hand, width: Int, height: Int = 800) -> BrowserTab {
  tab = open_blank_tab()
  if hand == :finger { tab.add_touch_screen() }
  tab.resize(width, height)
  tab.visit("/?case=7&level=rookie")
  tab.set_frame_rate(10)
  tab.click("Watch the door")
  wait(10s)
  tab
}

pub fn slide(tab: BrowserTab, label: Str, level: Int) { tab.type(label, "{level}") }

pub fn press_keys(tab: BrowserTab, label: Str, keys: [Str]) {
  tab.focus(label)
  for key in keys { tab.press(key) }
}

pub fn switch_for(feature: Feature) -> Text { "Didn't see {feature.label.lower_ascii()}" }

// Sets the sliders from top to bottom, which makes a draft for each one that moves. At a ? it turns
// on the switch instead.
pub fn draw(tab: BrowserTab, levels: Str) {
  tab.click("Adjust features")
  for i, feature in Feature.all {
    level = Int(levels[i]) - '0'
    if levels[i] == '?' {
      tab.click(switch_for(feature))
    } else if tab.value(feature.label) != "{level}" {
      slide(tab, feature.label, level)
    }
  }
}

pub fn hand_in(tab: BrowserTab) {
  tab.click("Show Dot")
  if tab.is_visible("Show her") { tab.click("Show her") }
}

// The endings are tested on rookie case 7, whose guests are:
//   Ada 3165140201   Pia   5461364651   Zuzu 4615325005
//   Dev 2001653121   Effie 4565146053   Nico 0304011455
// Dev is the thief.
pub fn ending_for(levels: Str) -> BrowserTab { ending_after([levels]) }

// Draws each of these in turn, and hands in the last.
pub fn ending_after(stages: [Str]) -> BrowserTab {
  tab = start_sketching(number: 7, level: "rookie")
  for levels in stages { draw(tab, levels) }
  hand_in(tab)
  tab.click("Skip to the answer")
  tab
}
