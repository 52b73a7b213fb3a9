import test_tabs { css, open_tab }

with test_tabs

test "each difficulty says what it is, and one can be chosen" {
  tab = open_tab("/")
  expect tab.texts(css(".difficulties small")) == [
    "6-second look", "6 friends", "4-second look", "8 cousins", "2-second look", "8 look-alikes",
  ]
  expect tab.texts(css("[aria-pressed=true] strong")) == ["Rookie"]
  tab.click(css("strong", text: "Legend"))
  expect tab.texts(css("[aria-pressed=true] strong")) == ["Legend"]
}

test "a friend's link is good for one look" {
  tab = open_tab("/?case=42&level=sleuth")
  expect tab.texts(css(".invitation")) == ["A friend has sent you case 42."]
  expect tab.texts(css("[aria-pressed=true] strong")) == ["Sleuth"]
  tab.click("Watch the door")
  tab.reload()
  expect tab.count(css(".invitation")) == 0
}

test "a damaged link gives an ordinary game" {
  tab = open_tab(each("/?case=0", "/?case=10000&level=x", "/?case=cake", "/?case=&level="))
  expect tab.count(css(".invitation")) == 0
  tab.click("Watch the door")
  expect tab.is_visible("Shh… footsteps. Watch the door!")
}

test "a friend's case is only offered at the friend's difficulty" {
  tab = open_tab("/?case=42&level=sleuth")
  tab.click(css("strong", text: "Rookie"))
  expect tab.count(css(".invitation")) == 0
  tab.click(css("strong", text: "Sleuth"))
  tab.click("Watch the door")
  expect tab.is_visible("Case 42 · Sleuth")
}

test "a link that has lost its difficulty isn't taken for a friend's case" {
  expect open_tab("/?case=42&level=legend.").count(css(".invitation")) == 0
}

test "a link that's cut short or run on offers the friend's own case, or none" {
  link = "/?case=4217&level=legend"
  arrived = each(
    List.filled_by(link.size, i => copy link[..i + 1]) + [".", ")", "%20"].map(it => link + it)
  )
  tab = open_tab(arrived)
  is_offered = tab.count(css(".invitation")) > 0
  expect is_offered or arrived != link
  tab.click("Watch the door")
  if is_offered { expect tab.texts(css(".case")) == ["Case 4217 · Legend"] }
}
