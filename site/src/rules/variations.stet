// The six faces that a witness chooses among. They're made from the portrait and a seed, and
// this file knows nothing of the party, so they can't lead the witness toward the thief.
import random { Rng }
import ./face { Face, Feature, Level, top_level }

pub const offer_count = 6

// The early rounds each try out two features, so that there's never too much to compare at once.
const themes: List<(Feature, Feature)> = [
  (:hair_length, :hair_color),
  (:head, :curls),
  (:eyes, :eyebrows),
  (:nose, :mouth),
  (:ears, :freckles),
]

// After the themes comes one round about the whole face. A witness can ask for more of those.
pub const planned_rounds = themes.size + 1

const nudges_per_offer = 3

// Rounds count from 0. This is none if the round is about the whole face.
pub fn theme_of(round: Int) -> (Feature, Feature)? { themes.get(round) }

pub fn variations(portrait: Face, round: Int, seed: Int) -> List<Face> {
  claim never panics
  claim terminates
  claim result.size == 6

  // A themed round leaves the other features alone, and between them the portrait and the offers
  // have every level of its two. So the right level is always there, without anyone knowing it.
  claim if theme_of(round) is some((first, second)) {
    every feature: Feature {
      if feature == first or feature == second {
        every level: Level {
          level == portrait.level(feature) or any offer in result { offer.level(feature) == level }
        }
      } else {
        every offer in result { offer.level(feature) == portrait.level(feature) }
      }
    }
  }

  var dice = random.stream(seed, round)
  if theme_of(round) is some((first, second)) {
    explore(portrait, first, second, edit dice)
  } else {
    refine(portrait, edit dice)
  }
}

// A scale has six levels besides the portrait's, so each of them is offered exactly once.
fn explore(portrait: Face, first: Feature, second: Feature, edit dice: Rng) -> List<Face> {
  firsts = other_levels(portrait.level(first), edit dice)
  seconds = other_levels(portrait.level(second), edit dice)
  List.filled_by(offer_count, i => portrait.adjusted(first, firsts[i]).adjusted(second, seconds[i]))
}

fn other_levels(current: Level, edit dice: Rng) -> List<Level> {
  claim result.size == offer_count
  claim every level: Level { result.has(level) == (level != current) }

  var levels = List<Level>()
  for level in 0..=top_level {
    if level != current { levels.push(level) }
  }

  dice.shuffle(edit levels)
  levels
}

// The offers take turns through the features, so no two are alike, and every feature gets a try.
fn refine(portrait: Face, edit dice: Rng) -> List<Face> {
  features = dice.sample(Feature.all, Feature.all.size)
  var offers = List.filled(offer_count, portrait)
  for turn in 0..offer_count * nudges_per_offer {
    feature = features[turn % features.size]
    edit offer = offers[turn / nudges_per_offer]
    offer = offer.adjusted(feature, nudged(portrait.level(feature), edit dice))
  }

  offers
}

// Moves one or two steps, and turns round if that would run off the scale.
fn nudged(level: Level, edit dice: Rng) -> Level {
  claim 1 <= (result - level).abs() <= 2

  steps = [-2, -1, -1, 1, 1, 2][dice.below(6)]
  Level.of(level + steps) else Level(level - steps)
}
