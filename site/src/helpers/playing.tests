// Plays a case through its buttons, sliders and keys. Unless a test asks for another, it's Rookie
// case 7, whose thief is Dev and whose guests are:
//   Ada 3165140201   Pia   5461364651   Zuzu 4615325005
//   Dev 2001653121   Effie 4565146053   Nico 0304011455
import test_tabs { BrowserTab, open_blank_tab, wait }
import ../rules/face { Feature }
import ./pointing { Hand }

fn watch_door(tab: BrowserTab, number: Int, level: Str) {
  tab.visit("/?case={number}&level={level}")
  tab.set_frame_rate(10)
  tab.click("Watch the door")
}

pub fn start_case(number: Int, level: Str) -> BrowserTab {
  tab = open_blank_tab()
  watch_door(tab, number, level)
  tab
}

pub fn start_sketching(number: Int = 7, level: Str = "rookie") -> BrowserTab {
  tab = start_case(number, level)
  wait(10s)
  tab
}

// Starts sketching in a window of this size, which has a touch screen for a finger.
pub fn start_on_screen(hand: Hand, width: Int, height: Int = 800) -> BrowserTab {
  tab = open_blank_tab()
  if hand == :finger { tab.add_touch_screen() }
  tab.resize(width, height)
  watch_door(tab, 7, "rookie")
  wait(10s)
  tab
}

// The pause keeps the next click or tap from counting as the second of a pair.
pub fn open_sliders(tab: BrowserTab) -> BrowserTab {
  tab.click("Adjust features")
  wait(1s)
  tab
}

pub fn slide(tab: BrowserTab, label: Str, level: Int) { tab.type(label, "{level}") }

pub fn press_keys(tab: BrowserTab, label: Str, keys: [Str]) {
  tab.focus(label)
  for key in keys { tab.press(key) }
}

pub fn switch_for(feature: Feature) -> Text { "Didn't see {feature.label.lower_ascii()}" }

// Sets the sliders from top to bottom, which makes a draft for each one that moves. At a ? it turns
// on the switch instead.
pub fn draw(tab: BrowserTab, levels: Str) {
  tab.click("Adjust features")
  for i, feature in Feature.all {
    level = Int(levels[i]) - '0'
    if levels[i] == '?' {
      tab.click(switch_for(feature))
    } else if tab.value(feature.label) != "{level}" {
      slide(tab, feature.label, level)
    }
  }
}

// Starts sketching, and draws each of these in turn.
pub fn desk_after(stages: [Str]) -> BrowserTab {
  tab = start_sketching()
  for levels in stages { draw(tab, levels) }
  tab
}

pub fn hand_in(tab: BrowserTab) {
  tab.click("Show Dot")
  if tab.is_visible("Show her") { tab.click("Show her") }
}

pub fn hand_in_and_skip(tab: BrowserTab) {
  hand_in(tab)
  tab.click("Skip to the answer")
}

pub fn ending_after(stages: [Str]) -> BrowserTab {
  tab = desk_after(stages)
  hand_in_and_skip(tab)
  tab
}

pub fn ending_for(levels: Str) -> BrowserTab { ending_after([levels]) }
