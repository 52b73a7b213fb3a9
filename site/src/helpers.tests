// Steps that the page tests share.
import test_tabs { BrowserTab, css, open_tab, wait }
import ./rules/face { Face }

// A face is written as its ten levels, such as "3333333333".
pub fn digits(face: Face) -> Text { face.levels.map(level => "{level}").join("") }

// Reads back the one face that's drawn inside `selector`.
pub fn drawn(tab: BrowserTab, selector: Str) -> Text {
  tab.attribute(css("{selector} .figure"), "data-levels") else panic("every figure has levels")
}

pub fn start_case(number: Int, level: Str) -> BrowserTab {
  tab = open_tab("/?case={number}&level={level}")
  tab.set_frame_rate(10)
  tab.click("Watch the door")
  tab
}

pub fn start_sketching(number: Int = 7, level: Str = "legend") -> BrowserTab {
  tab = start_case(number, level)
  wait(10s)
  tab
}

pub fn portrait(tab: BrowserTab) -> Text { drawn(tab, ".easel") }

pub fn offers(tab: BrowserTab) -> List<Text> {
  List.filled_by(6, i => drawn(tab, ".offer:nth-child({i + 1})"))
}

pub fn slide(tab: BrowserTab, label: Str, level: Int) { tab.type(label, "{level}") }
