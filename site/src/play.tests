import random { Rng }
import test_tabs { BrowserTab, css }
import ./helpers/notation { with_mark }
import ./helpers/playing { hand_in_and_skip, slide, start_sketching, switch_for }
import ./helpers/reading { drawn, portrait }
import ./rules/face { Feature, Level }
import ./rules/sketchbook { Offer }

with test_tabs

type Key = left | right | home | end

type Step =
  | pick(offer: Offer, by_key: Bool)
  | keep_mine(by_key: Bool)
  | deal_again(by_key: Bool)
  | adjust(Feature, Level)
  | run(Feature, keys: List<Key>)
  | switch(Feature)
  | go_back(by_key: Bool)
  | turn_to(place: Int)

data ModelDraft { levels: Text, parent: Int, round: Int }

// The places of the features that each early round is about.
const asked = [(0, 1), (2, 3), (4, 5), (6, 7), (8, 9)]

fn ModelDraft.has_offers(self) -> Bool {
  (first, second) = asked.get(@round) else return true
  @levels[first] != '?' or @levels[second] != '?'
}

// Looks back through the drafts that led to `at` for the last level that a feature had.
fn last_level(drafts: [ModelDraft], at: Int, feature: Feature) -> Text {
  mark = drafts[at].levels[Int(feature)..Int(feature) + 1]
  if mark == "?" { last_level(drafts, drafts[at].parent, feature) } else { mark }
}

table level_after(key: Key, level: Int) -> Int {
  :left  | _ => max(level - 1, 0)
  :right | _ => min(level + 1, 6)
  :home  | _ => 0
  :end   | _ => 6
}

fn press_or_click(tab: BrowserTab, by_key: Bool, key: Str, button: Str) {
  if by_key { tab.press(key) } else { tab.click(button) }
}

fn steps_apart(a: Str, b: Str) -> Int {
  List.filled_by(10, i => if a[i] == '?' { 0 } else { (Int(a[i]) - b[i]).abs() }).sum()
}

// These are the guests of rookie case 7.
const suspects: List<Text> = [
  "3165140201", "5461364651", "4615325005", "2001653121", "4565146053", "0304011455",
]

fn headline_for(levels: Str) -> Text {
  steps = suspects.map(suspect => steps_apart(levels, suspect))
  ranked = steps.sorted()
  if ranked[1] - ranked[0] <= 2 { return "Too close to call. It was Dev." }
  if steps[3] == ranked[0] { "Caught! Dev took the cake." } else { "Wrong guest! It was Dev." }
}

// Takes the steps on the page and in a plain list of drafts, and then hands the portrait in.
fn play_beside_model(steps: [Step]) {
  tab = start_sketching()
  var drafts: List<ModelDraft> = [ModelDraft { levels: "3333333333", parent: 0, round: 0 }]
  var open = 0
  for step in steps {
    if step is :pick(_, _) | :keep_mine(_) | :deal_again(_) { tab.click("Pick the closest") }
    mine = copy drafts[open].levels
    has_offers = drafts[open].has_offers()
    var made: Text? = none
    match step {
      :pick(offer, by_key) => {
        if has_offers { made = drawn(tab, ".offer:nth-child({offer + 1})") }
        expect tab.count(css(".offer")) == if has_offers { 6 } else { 0 }
        if made is some(levels) {
          for i in 0..10 { expect (levels[i] == '?') == (mine[i] == '?') }
        }

        press_or_click(tab, by_key or not has_offers, "{offer + 1}", "Pick face {offer + 1}")
      }
      :keep_mine(by_key) => {
        made = mine
        press_or_click(tab, by_key, "m", if has_offers { "Mine is closer" } else { "Next round" })
      }
      :deal_again(by_key) => press_or_click(tab, by_key or not has_offers, "s", "Show six more")
      :adjust(feature, level) => {
        tab.click("Adjust features")
        is_blank = mine[Int(feature)] == '?'
        expect tab.is_disabled(feature.label) == is_blank
        if not is_blank {
          levels = with_mark(mine, feature, "{level}")
          if levels != mine { made = levels }
          slide(tab, feature.label, level)
        }
      }
      :run(feature, keys) => if mine[Int(feature)] != '?' {
        tab.click("Adjust features")
        var level = Int(mine[Int(feature)]) - '0'
        for key in keys {
          tab.press_in(feature.label, key.name)
          level = level_after(key, level)
          levels = with_mark(mine, feature, "{level}")
          made = if levels != mine { some(levels) } else { none }
          expect portrait(tab) == levels
          expect tab.count(css(".drafts li")) == drafts.size + if made is none { 0 } else { 1 }
        }
      }
      :switch(feature) => {
        tab.click("Adjust features")
        if mine[Int(feature)] == '?' {
          made = with_mark(mine, feature, last_level(drafts, open, feature))
        } else if mine.bytes.count(mark => mark == '?') < 7 {
          made = with_mark(mine, feature, "?")
        }

        expect tab.is_disabled(switch_for(feature)) == (made is none)
        if made is not none { tab.click(switch_for(feature)) }
      }
      :go_back(by_key) => {
        expect tab.is_disabled("Go back") == (open == 0)
        press_or_click(tab, by_key or open == 0, "ctrl+z", "Go back")
        open = drafts[open].parent
      }
      :turn_to(place) => {
        open = place % drafts.size
        tab.click("Back to draft {open + 1}")
      }
    }

    if made is some(levels) {
      round = drafts[open].round + if step is :pick(_, _) | :keep_mine(_) { 1 } else { 0 }
      drafts.push(ModelDraft { levels, parent: open, round })
      open = drafts.size - 1
    }

    expect portrait(tab) == drafts[open].levels
    expect tab.texts(css(".poster small")) == ["Draft {open + 1}"]
  }

  expect tab.count(css(".drafts li")) == drafts.size
  for i, draft in drafts {
    expect drawn(tab, ".drafts li:nth-child({i + 1})") == draft.levels
  }

  hand_in_and_skip(tab)
  handed_in = drafts[open].levels
  expect drawn(tab, ".accusation .poster") == handed_in
  expect tab.texts(css(".lineup small"))
    == suspects.map(suspect => steps_apart(handed_in, suspect).with_noun("step", "steps"))
  expect tab.texts(css("h1")) == [headline_for(handed_in)]
}

fn random_step(edit dice: Rng) -> Step {
  by_key = dice.chance(0.5)
  match dice.below(9) {
    0 | 1 => :pick(Offer(dice.below(6)), by_key)
    2 => :keep_mine(by_key)
    3 => :deal_again(by_key)
    4 | 5 | 6 => :adjust(Feature.all[dice.below(10)], Level(dice.below(7)))
    7 => :go_back(by_key)
    else => :turn_to(dice.below(100))
  }
}

// A page takes seconds to play, so this plays a few long sessions where a generated parameter would
// play hundreds of short ones.
test "a random session agrees with a plain list of drafts" {
  set_time_limit(120s)
  var dice = random.new(each(1..=4)), steps = List<Step>()
  for _ in 0..30 { steps.push(random_step(edit dice)) }
  play_beside_model(steps)
}

test "a random session with many blanks agrees with that list too" {
  set_time_limit(120s)
  var dice = random.new(each(1..=4)), steps = List<Step>()
  for _ in 0..30 {
    steps.push(:switch(Feature.all[dice.below(10)]))
    steps.push(random_step(edit dice))
  }

  play_beside_model(steps)
}

test "a random session with runs of key presses agrees with that list too" {
  set_time_limit(120s)
  var dice = random.new(each(1..=4)), steps = List<Step>()
  for _ in 0..12 {
    // So few sliders are used that a run often follows another on the same one.
    feature = Feature.all[dice.below(3)]
    var keys = List<Key>()
    for _ in 0..=dice.below(4) {
      keys.push(Key.all[dice.below(if dice.chance(0.7) { 2 } else { 4 })])
    }

    steps.push(:run(feature, keys))
    steps.push(if dice.chance(0.15) { :switch(feature) } else { random_step(edit dice) })
  }

  play_beside_model(steps)
}

test "the list agrees on an eighth blank, a round with no offers and a level that comes back" {
  set_time_limit(120s)
  by_key = each(true, false)
  play_beside_model(
    [Step.adjust(:curls, 6)] + Feature.all.map(feature => Step.switch(feature)) + [
      :pick(0, by_key), :deal_again(by_key), :keep_mine(by_key), :adjust(:curls, 1),
      :switch(:curls),
      :pick(2, by_key), :switch(:curls), :switch(:curls), :go_back(by_key),
    ]
  )
}

test "every kind of step agrees with that list, by key and by button" {
  set_time_limit(120s)
  by_key = each(true, false)
  play_beside_model([
    :go_back(by_key), :pick(1, by_key), :keep_mine(by_key), :deal_again(by_key), :pick(5, by_key),
    :adjust(:eyes, 6), :adjust(:eyes, 6), :go_back(by_key), :go_back(by_key), :adjust(:ears, 0),
    :turn_to(4), :go_back(by_key),
  ])
}
