// Steps that the page tests share.
import test_tabs { BrowserTab, css, open_tab }
import ./rules/face { Face }

// A face is written as its ten levels, such as "3333333333".
pub fn digits(face: Face) -> Text { face.levels.map(level => "{level}").join("") }

// Reads back the one face that's drawn inside `selector`.
pub fn drawn(tab: BrowserTab, selector: Str) -> Text {
  tab.attribute(css("{selector} .figure"), "data-levels") else panic("every figure has levels")
}

pub fn start_case(number: Int, level: Str) -> BrowserTab {
  tab = open_tab("/?case={number}&level={level}")
  tab.set_frame_rate(10)
  tab.click("Watch the door")
  tab
}
