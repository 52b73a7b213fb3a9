// How the detective decides. She's given a portrait and the guests' faces, and nothing else, so she
// can't know who the thief is.
import ./face { Face, Feature }
import ./portrait { Portrait }

// If the two best matches are within this many steps of each other, she won't accuse either.
pub const near_tie = 2

// The two guests who look most like a portrait, by their places in the lineup.
pub data Finding { nearest: Size, runner_up: Size, lead: Int }

pub fn Finding.accused(self) -> Size? {
  if @lead > near_tie { @nearest } else { none }
}

pub fn examine(portrait: Portrait, lineup: [Face]) -> Finding {
  require lineup.size >= 2

  claim result.nearest < lineup.size and result.runner_up < lineup.size
  claim result.nearest != result.runner_up
  claim result.lead >= 0
  claim result.lead
    == portrait.drawn_steps_to(lineup[result.runner_up])
      - portrait.drawn_steps_to(lineup[result.nearest])
  claim every other in 0..lineup.size {
    other == result.nearest
      or portrait.drawn_steps_to(lineup[other]) >= portrait.drawn_steps_to(lineup[result.runner_up])
  }

  // She accuses a guest exactly when nobody else comes near to matching as well.
  claim every guest in 0..lineup.size {
    (result.accused() == some(guest)) == stands_out(guest, portrait, lineup)
  }

  steps = lineup.map(face => portrait.drawn_steps_to(face))
  (nearest, runner_up) = two_lowest(steps)
  Finding { nearest, runner_up, lead: steps[runner_up] - steps[nearest] }
}

// The margin is written out, so that a slip in `near_tie` can't change the claims along with it.
pub spec fn stands_out(guest: Int, portrait: Portrait, lineup: [Face]) -> Bool {
  require 0 <= guest < lineup.size

  every other in 0..lineup.size {
    other == guest
      or portrait.drawn_steps_to(lineup[other]) - portrait.drawn_steps_to(lineup[guest]) >= 3
  }
}

// Returns the places of the lowest number and the next lowest.
fn two_lowest(numbers: [Int]) -> (Size, Size) {
  require numbers.size >= 2
  claim result.0 < numbers.size and result.1 < numbers.size and result.0 != result.1
  claim numbers[result.0] <= numbers[result.1]
  claim every i in 0..numbers.size { i == result.0 or numbers[i] >= numbers[result.1] }

  var lowest: Size = 0, next: Size = 1
  if numbers[1] < numbers[0] { (lowest, next) = (1, 0) }
  for at in 2..numbers.size {
    if numbers[at] < numbers[lowest] {
      (lowest, next) = (at, lowest)
    } else if numbers[at] < numbers[next] {
      next = at
    }
  }

  (lowest, next)
}

// How many steps one feature of the portrait counts toward a guest and away from their rival. It's
// negative if the feature looks more like the rival's.
pub data Clue { feature: Feature, weight: Int, is_blank: Bool = false }

// The strongest clues come first, and the blanks come last.
pub spec fn is_ranked(found: [Clue]) -> Bool {
  every i in 1..found.size {
    found[i].is_blank or (not found[i - 1].is_blank and found[i - 1].weight >= found[i].weight)
  }
}

// Returns a clue for each feature.
pub fn clues(portrait: Portrait, guest: Face, rival: Face) -> List<Clue> {
  claim every feature: Feature { result.count(clue => clue.feature == feature) == 1 }

  // The clues account for the whole of the guest's lead.
  claim result.sum(clue => clue.weight)
    == portrait.drawn_steps_to(rival) - portrait.drawn_steps_to(guest)
  claim every clue in result {
    clue.weight == portrait.steps_in(clue.feature, rival) - portrait.steps_in(clue.feature, guest)
  }

  claim every clue in result { clue.is_blank == portrait.is_blank(clue.feature) }
  claim is_ranked(result)

  var found = List<Clue>()
  for at, feature in Feature.all {
    invariant found.sum(clue => clue.weight)
      == Feature.all[..at].sum(done => portrait.steps_in(done, rival))
        - Feature.all[..at].sum(done => portrait.steps_in(done, guest))

    weight = portrait.steps_in(feature, rival) - portrait.steps_in(feature, guest)
    found.push(Clue { feature, weight, is_blank: portrait.is_blank(feature) })
  }

  found.sort_by(clue => (clue.is_blank, -clue.weight))
  found
}

// A blank never counts for or against anyone: Dot would find just the same if the guests had any
// other levels there.
pub proof fn blanks_count_for_nobody(portrait: Portrait, lineup: [Face], others: [Face]) {
  require lineup.size >= 2 and others.size == lineup.size
  require every guest in 0..lineup.size {
    every feature: Feature {
      portrait.is_blank(feature) or lineup[guest].level(feature) == others[guest].level(feature)
    }
  }

  claim every guest in 0..lineup.size {
    portrait.drawn_steps_to(lineup[guest]) == portrait.drawn_steps_to(others[guest])
  }

  claim examine(portrait, lineup).accused() == examine(portrait, others).accused()
}
