// The six faces that a witness chooses among. They're made from the portrait and a seed, and
// this file knows nothing of the party, so they can't lead the witness toward the thief.
import random { Rng }
import ./face { Feature, Level, plain_face, top_level }
import ./portrait { Portrait }

pub const offer_count = 6

// The early rounds each try out two features, so that there's never too much to compare at once.
const themes: List<(Feature, Feature)> = [
  (:hair_length, :hair_color),
  (:head, :curls),
  (:eyes, :eyebrows),
  (:nose, :mouth),
  (:ears, :freckles),
]

// After the themes comes one round about the whole face. A witness can ask for more of those.
pub const planned_rounds = themes.size + 1

const nudges_per_offer = 3

// Rounds count from 0. This is none if the round is about the whole face.
pub fn theme_of(round: Int) -> (Feature, Feature)? { themes.get(round) }

// A round has nothing to offer if both of its features are blank.
pub fn has_offers(portrait: Portrait, round: Int) -> Bool {
  (first, second) = theme_of(round) else return true
  not (portrait.is_blank(first) and portrait.is_blank(second))
}

pub fn variations(portrait: Portrait, round: Int, seed: Int) -> List<Portrait> {
  claim never panics
  claim terminates
  claim result.size
    == if theme_of(round) is some((first, second))
        and portrait.level(first) is none
        and portrait.level(second) is none {
          0
        } else {
          6
        }

  // No offer fills in a blank, or makes one.
  claim every offer in result { has_same_blanks(offer, portrait) }

  // A themed round leaves the other features alone, and between them the portrait and the offers
  // have every level of its two. So the right level is always there, without anyone knowing it.
  claim if theme_of(round) is some((first, second)) {
    every feature: Feature {
      if (feature == first or feature == second) and not portrait.is_blank(feature) {
        every level: Level {
          portrait.level(feature) == some(level)
            or any offer in result { offer.level(feature) == some(level) }
        }
      } else {
        every offer in result { offer.level(feature) == portrait.level(feature) }
      }
    }
  }

  if not has_offers(portrait, round) { return [] }

  var dice = random.stream(seed, round)
  if theme_of(round) is some((first, second)) {
    explore(portrait, first, second, edit dice)
  } else {
    refine(portrait, edit dice)
  }
}

pub spec fn has_same_blanks(a: Portrait, b: Portrait) -> Bool {
  every feature: Feature { a.is_blank(feature) == b.is_blank(feature) }
}

// A scale has six levels besides the portrait's, so each of them is offered exactly once. Those
// that are dealt for a blank come to nothing, since a blank can't be adjusted.
fn explore(portrait: Portrait, first: Feature, second: Feature, edit dice: Rng) -> List<Portrait> {
  face = portrait.filled_from(plain_face)
  firsts = other_levels(face.level(first), edit dice)
  seconds = other_levels(face.level(second), edit dice)
  List.filled_by(offer_count, i => portrait.adjusted(first, firsts[i]).adjusted(second, seconds[i]))
}

fn other_levels(current: Level, edit dice: Rng) -> List<Level> {
  claim result.size == offer_count
  claim every level: Level { result.has(level) == (level != current) }

  var levels = List<Level>()
  for level in 0..=top_level {
    if level != current { levels.push(level) }
  }

  dice.shuffle(edit levels)
  levels
}

// No two of these have steps of the same sizes, so they make six different faces of any portrait.
const spare_nudges: [[Int; nudges_per_offer]; offer_count] = [
  [1, -1, 2],
  [-1, 2, 1],
  [2, 1, -1],
  [-1, -2, 2],
  [-2, 1, -2],
  [2, -2, -1],
]

// The offers take turns through the features that are drawn, so every one of those gets a try.
fn refine(portrait: Portrait, edit dice: Rng) -> List<Portrait> {
  drawn = portrait.drawn()
  features = dice.sample(drawn, drawn.size)
  var offers = List<Portrait>()
  for place in 0..offer_count {
    var turn = List<Feature>(), nudges = List<Int>()
    for i in 0..nudges_per_offer {
      turn.push(features[(place * nudges_per_offer + i) % features.size])
      nudges.push([-2, -1, -1, 1, 1, 2][dice.below(6)])
    }

    // With blanks the same turn can come round again, and the dice may repeat an earlier offer.
    // There are at most five of those, so one of the spares is new.
    var offer = varied(portrait, turn, nudges)
    for spare in spare_nudges {
      if offers.has(offer) { offer = varied(portrait, turn, spare) }
    }

    offers.push(offer)
  }

  offers
}

fn varied(portrait: Portrait, features: [Feature], nudges: [Int]) -> Portrait {
  require nudges.size == features.size and nudges.all(steps => 1 <= steps.abs() <= 2)
  claim has_same_blanks(result, portrait)

  var offer = portrait
  for i, feature in features {
    if portrait.level(feature) is some(level) {
      offer = offer.adjusted(feature, nudged(level, nudges[i]))
    }
  }

  offer
}

// Moves one or two steps, and turns round if that would run off the scale.
fn nudged(level: Level, steps: Int) -> Level {
  require 1 <= steps.abs() <= 2
  claim (result - level).abs() == steps.abs()

  Level.of(level + steps) else Level(level - steps)
}
