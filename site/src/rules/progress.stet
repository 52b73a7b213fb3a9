// Whether the portrait got better or worse as the witness worked on it.
import ./face { Face, steps_between }
import ./sketchbook { Sketchbook }

// A gain is a number of steps toward the thief, so a negative one is a loss. Only the changes that
// led to the open draft count, and not those that the witness went back on.
pub data Progress {
  steps_off: List<Int>,
  picking_gain: Int,
  fiddling_gain: Int,
  adjustments: Int,
  best: Size,
}

pub fn progress_of(book: Sketchbook, truth: Face) -> Progress {
  claim result.steps_off == book.drafts.map(draft => steps_between(draft.face, truth))

  // Between them, picking and fiddling account for the whole journey.
  claim result.picking_gain + result.fiddling_gain
    == result.steps_off[0] - result.steps_off[book.open_at]
  claim if result.adjustments == 0 { result.fiddling_gain == 0 }

  // No draft beats the best, and the open draft is the best unless another really is better.
  claim result.best < book.drafts.size
  claim every steps in result.steps_off { result.steps_off[result.best] <= steps }
  claim result.best == book.open_at
    or result.steps_off[result.best] < result.steps_off[book.open_at]

  steps_off = book.drafts.map(draft => steps_between(draft.face, truth))
  var picking_gain = 0, fiddling_gain = 0, adjustments = 0
  var at = book.open_at
  while at != 0 {
    invariant picking_gain + fiddling_gain == steps_off[at] - steps_off[book.open_at]

    draft = book.drafts[at]
    gain = steps_off[draft.parent] - steps_off[at]
    if draft.origin is :adjusted(_) {
      fiddling_gain += gain
      adjustments += 1
    } else {
      picking_gain += gain
    }

    at = draft.parent
  }

  best = lowest(steps_off, book.open_at)
  Progress { steps_off, picking_gain, fiddling_gain, adjustments, best }
}

// Returns the place of the lowest number. A tie goes to `favorite`, and then to the earliest.
fn lowest(numbers: [Int], favorite: Size) -> Size {
  require favorite < numbers.size

  var best = favorite
  for at, number in numbers {
    if number < numbers[best] { best = at }
  }

  best
}
