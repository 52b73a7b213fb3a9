import random { Rng }
import test_tabs { BrowserTab, css }
import ./helpers { drawn, portrait, slide, start_sketching }
import ./rules/sketchbook { Offer }

with test_tabs

type Step =
  | pick(offer: Offer, by_key: Bool)
  | keep_mine(by_key: Bool)
  | deal_again(by_key: Bool)
  | adjust(Feature, Level)
  | go_back(by_key: Bool)
  | turn_to(place: Int)

data ModelDraft { levels: Text, parent: Int }

fn press_or_click(tab: BrowserTab, by_key: Bool, key: Str, button: Str) {
  if by_key { tab.press(key) } else { tab.click(button) }
}

fn steps_apart(a: Str, b: Str) -> Int { List.filled_by(10, i => (Int(a[i]) - b[i]).abs()).sum() }

// These are the guests of rookie case 7.
const suspects: List<Text> = [
  "3165140201", "5461364651", "4615325005", "2001653121", "4565146053", "0304011455",
]

fn headline_for(levels: Str) -> Text {
  steps = suspects.map(suspect => steps_apart(levels, suspect))
  ranked = steps.sorted()
  if ranked[1] - ranked[0] <= 2 { return "Too close to call. It was Dev." }
  if steps[3] == ranked[0] { "Caught! Dev took the cake." } else { "Wrong guest! It was Dev." }
}

// Takes the steps on the page and in a plain list of drafts, and then hands the portrait in.
fn play_beside_model(steps: [Step]) {
  tab = start_sketching(number: 7, level: "rookie")
  var drafts: List<ModelDraft> = [ModelDraft { levels: "3333333333", parent: 0 }], open = 0
  for step in steps {
    if step is :pick(_, _) | :keep_mine(_) | :deal_again(_) { tab.click("Pick the closest") }
    mine = copy drafts[open].levels
    var made: Text? = none
    match step {
      :pick(offer, by_key) => {
        made = drawn(tab, ".offer:nth-child({offer + 1})")
        press_or_click(tab, by_key, "{offer + 1}", "Pick face {offer + 1}")
      }
      :keep_mine(by_key) => {
        made = mine
        press_or_click(tab, by_key, "m", "Mine is closer")
      }
      :deal_again(by_key) => press_or_click(tab, by_key, "s", "Show six more")
      :adjust(feature, level) => {
        levels = "{mine[..Int(feature)]}{level}{mine[Int(feature) + 1..]}"
        if levels != mine { made = levels }
        tab.click("Adjust features")
        slide(tab, feature.label, level)
      }
      :go_back(by_key) => {
        expect tab.is_disabled("Go back") == (open == 0)
        press_or_click(tab, by_key or open == 0, "ctrl+z", "Go back")
        open = drafts[open].parent
      }
      :turn_to(place) => {
        open = place % drafts.size
        tab.click("Back to draft {open + 1}")
      }
    }

    if made is some(levels) {
      drafts.push(ModelDraft { levels, parent: open })
      open = drafts.size - 1
    }

    expect portrait(tab) == drafts[open].levels
    expect tab.texts(css(".poster small")) == ["Draft {open + 1}"]
  }

  expect tab.count(css(".drafts li")) == drafts.size
  for i, draft in drafts {
    expect drawn(tab, ".drafts li:nth-child({i + 1})") == draft.levels
  }

  helpers.hand_in(tab)
  tab.click("Skip to the answer")
  handed_in = drafts[open].levels
  expect drawn(tab, ".accusation .poster") == handed_in
  expect tab.texts(css(".lineup small"))
    == suspects.map(suspect => steps_apart(handed_in, suspect).with_noun("step", "steps"))
  expect tab.texts(css("h1")) == [headline_for(handed_in)]
}

fn random_step(edit dice: Rng) -> Step {
  by_key = dice.chance(0.5)
  match dice.below(9) {
    0 | 1 => :pick(Offer(dice.below(6)), by_key)
    2 => :keep_mine(by_key)
    3 => :deal_again(by_key)
    4 | 5 | 6 => :adjust(Feature.all[dice.below(10)], Level(dice.below(7)))
    7 => :go_back(by_key)
    else => :turn_to(dice.below(100))
  }
}

// A page takes seconds to play, so this plays a few long sessions where a generated parameter would
// play hundreds of short ones.
test "a random session agrees with a plain list of drafts" {
  set_time_limit(120s)
  var dice = random.new(each(1..=4)), steps = List<Step>()
  for _ in 0..30 { steps.push(random_step(edit dice)) }
  play_beside_model(steps)
}

test "every kind of step agrees with that list, by key and by button" {
  set_time_limit(120s)
  by_key = each(true, false)
  play_beside_model([
    :go_back(by_key), :pick(1, by_key), :keep_mine(by_key), :deal_again(by_key), :pick(5, by_key),
    :adjust(:eyes, 6), :adjust(:eyes, 6), :go_back(by_key), :go_back(by_key), :adjust(:ears, 0),
    :turn_to(4), :go_back(by_key),
  ])
}
