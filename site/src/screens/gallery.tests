import json
import test_tabs { BrowserTab, css, open_blank_tab, open_tab, wait }
import ../helpers/notation { digits, portrait_of }
import ../helpers/playing { draw, ending_for, hand_in_and_skip, start_sketching }
import ../helpers/reading { drawn }
import ../rules/casebook { Casebook }
import ../rules/face { plain_face }
import ../rules/party { Difficulty, Party }

with test_tabs

test "finished cases from every tab are filed once each, and outlast a reload" {
  first = ending_for("2001653333")
  _ = ending_for("3165143333")
  first.reload()
  expect first.texts(css(".gallery h2 small")) == ["1 caught in 2 cases"]
  expect first.texts(css(".gallery strong")) == ["Dev got away", "Dev was caught"]
  expect first.texts(css(".gallery li small")) == ["Rookie · 23 steps off", "Rookie · 5 steps off"]
  expect drawn(first, ".gallery li:first-child svg:first-child") == "3165143333"
  expect drawn(first, ".gallery li:first-child svg:last-child") == "2001653121"
}

test "two cases that are under way at once are both filed" {
  tabs = [start_sketching(), start_sketching(number: 9999, level: "legend")]
  for tab in tabs { tab.click("Show Dot") }
  for tab in tabs { tab.click("Show her") }
  for tab in tabs {
    tab.click("Skip to the answer")
    tab.click("Back to the kitchen")
    expect tab.texts(css(".gallery strong")) == ["Otto got away", "Dev got away"]
    expect tab.texts(css(".gallery h2 small")) == ["0 caught in 2 cases"]
  }
}

test "a case that was given up isn't filed" {
  tab = start_sketching()
  tab.click("Give up")
  tab.click("Let them go")
  expect tab.count(css(".gallery")) == 0
}

test "a damaged casebook doesn't stop the game" {
  tab = open_tab("/")
  tab.store(:local, "casebook", `{"played":1,"recent":[{"number":0}]}`)
  tab.reload()
  expect tab.is_visible("Watch the door") and tab.count(css(".gallery")) == 0
}

test "a full disk doesn't spoil the ending, which tells of it" {
  tab = start_sketching()
  is_full = each(true, false)
  tab.set_storage_full(is_full)
  hand_in_and_skip(tab)
  expect tab.is_visible("Too close to call. It was Dev.")
  expect tab.is_visible("Your casebook couldn't be saved on this device.") == is_full
}

// This is the text that the first version saved. It also shows that a browser invents the same
// guests as the rules' own tests do, which aren't run as JavaScript.
test "a casebook from an earlier visit shows the same thieves" {
  entries = [
    `{"number":9999,"difficulty":"legend","portrait":{"levels":[3,5,0,6,4,1,1,0,5,2]}}`,
    `{"number":1234,"difficulty":"sleuth","portrait":{"levels":[3,4,0,1,1,4,5,0,1,6]}}`,
    `{"number":7,"difficulty":"rookie","portrait":{"levels":[2,0,0,1,6,5,3,1,2,2]}}`,
  ]

  tab = open_tab("/")
  tab.store(:local, "casebook", `{"played":9,"caught":4,"recent":[` + entries.join(",") + "]}")
  tab.reload()
  expect tab.texts(css(".gallery h2 small")) == ["4 caught in 9 cases"]
  expect tab.texts(css(".gallery strong")) == ["Otto was caught", "Juno got away", "Dev was caught"]
  expect tab.texts(css(".gallery li small"))
    == ["Legend · 0 steps off", "Sleuth · 18 steps off", "Rookie · 1 step off"]
  for i, thief in ["3506411052", "5450415306", "2001653121"] {
    expect drawn(tab, ".gallery li:nth-child({i + 1}) svg:last-child") == thief
  }
}

const hidden = "Hidden until this case is played"

fn cards(tab: BrowserTab) -> List<Text> { tab.texts(css(".gallery li > :is(strong, p)")) }

fn finish_case(tab: BrowserTab, levels: Str) {
  tab.click("Watch the door")
  wait(10s)
  draw(tab, levels)
  hand_in_and_skip(tab)
  tab.click("Back to the kitchen")
}

test "a friend's link hides its own case in the casebook, until that's been played" {
  set_time_limit(120s)
  tab = open_blank_tab()
  tab.set_frame_rate(10)
  for level in ["rookie", "legend"] {
    tab.visit("/?case=7&level={level}")
    finish_case(tab, "3333333333")
  }

  legend = "Effie got away"
  tab.visit("/?case=7&level=rookie")
  expect tab.texts(css(".gallery h2 small")) == ["0 caught in 2 cases"]
  expect cards(tab) == [legend, hidden]
  tab.click(css("strong", text: "Sleuth"))
  expect cards(tab) == [legend, hidden]

  tab.click(css("strong", text: "Rookie"))
  finish_case(tab, "2001653121")
  expect tab.texts(css(".gallery h2 small")) == ["1 caught in 3 cases"]
  expect cards(tab) == ["Dev was caught", legend, "Dev got away"]

  tab.visit("/?case=7&level=rookie")
  expect cards(tab) == [hidden, legend, hidden]
  for address in ["/?case=8&level=rookie", "/"] {
    tab.visit(address)
    expect cards(tab) == ["Dev was caught", legend, "Dev got away"]
  }
}

// There are few enough of these that a link and a card often match, in one half or in both.
type Number = Int where 7 <= it <= 8
data Played { number: Number, difficulty: Difficulty, was_caught: Bool }
type Shelf = List<Played> where 1 <= it.size <= 6

fn saved_text(shelf: [Played]) -> Text {
  recent = shelf.map(played => Entry {
    number: played.number,
    difficulty: played.difficulty,
    face: if played.was_caught {
      Party(played.number, played.difficulty).thief_face()
    } else {
      plain_face
    },
  })

  json.encode(Casebook { played: 9, caught: 4, recent })
}

// Nothing is drawn or labeled on the first screen but the kitchen, Dot and the cards that show.
fn expect_cards(tab: BrowserTab, shelf: [Played], is_secret: fn(Played) -> Bool) {
  expect tab.texts(css(".gallery h2 small")) == ["4 caught in 9 cases"]
  expect tab.count(css(".figure")) == 1 + 2 * shelf.count(played => not is_secret(played))
  expect tab.count(css(".gallery li")) == shelf.size
  for i, played in shelf {
    card = ".gallery li:nth-child({i + 1})"
    party = Party(played.number, played.difficulty)
    if is_secret(played) {
      expect tab.texts(css(card)) == [hidden]
      expect tab.count(css("{card} *")) == 1
      expect tab.count(css(":is({card}, {card} *):is(.caught, [aria-label], [style])")) == 0
    } else {
      fate = if played.was_caught { "was caught" } else { "got away" }
      expect tab.texts(css("{card} strong")) == ["{party.name(party.thief)} {fate}"]
      expect drawn(tab, "{card} svg:last-child") == digits(party.thief_face())
    }
  }
}

fn start_and_give_up(tab: BrowserTab) {
  tab.click("Watch the door")
  wait(10s)
  for button in ["Give up", "Let them go"] { tab.click(button) }
}

test "whatever is in the casebook and whatever is pressed, just the link's case is kept secret" (
  shelf: Shelf,
  number: Number,
  difficulty: Difficulty,
) {
  set_time_limit(120s)
  tab = open_tab("/?case={number}&level={difficulty.name}")
  tab.set_frame_rate(4)

  // The cases arrive from another tab, and are then there from the start.
  tab.store(:local, "casebook", saved_text(shelf))
  expect_cards(tab, shelf, it => it.number == number and it.difficulty == difficulty)
  tab.reload()
  for choice in Difficulty.all {
    tab.click(css("strong", text: choice.label))
    if choice != difficulty { start_and_give_up(tab) }
    expect_cards(tab, shelf, it => it.number == number and it.difficulty == difficulty)
  }

  tab.click(css("strong", text: difficulty.label))
  start_and_give_up(tab)
  expect_cards(tab, shelf, _ => false)
  expect tab.stored(:local, "casebook") == saved_text(shelf)
}

test "a damaged link hides nothing" {
  shelf = [Played { number: 7, difficulty: :rookie, was_caught: true }]
  tab = open_tab(each("/?case=7", "/?level=rookie", "/?case=7&level=rookie."))
  tab.store(:local, "casebook", saved_text(shelf))
  expect_cards(tab, shelf, _ => false)
}

test "a card shows its portrait's blanks and counts them" {
  tab = open_tab("/")
  texts = ["2102??????", "????653121", "200165?121", "2102114455"]
  recent = texts.map(text => Entry(7, :rookie, portrait_of(text)))
  tab.store(:local, "casebook", json.encode(Casebook { played: 4, recent }))
  for i, text in texts {
    expect drawn(tab, ".gallery li:nth-child({i + 1}) svg:first-child") == text
  }

  expect cards(tab) == ["Dev was caught", "Dev was caught", "Dev was caught", "Dev got away"]
  expect tab.texts(css(".gallery li small")) == [
    "Rookie · 2 steps off · 6 blank", "Rookie · 0 steps off · 4 blank",
    "Rookie · 0 steps off · 1 blank", "Rookie · 22 steps off",
  ]
}
