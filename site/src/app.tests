import test_tabs { css, open_tab }

test "the first screen sets the scene" with test_tabs {
  expect open_tab("/").texts(css("h1")) == ["Sketch the Cake Thief"]
}
