// Whether the portrait got better or worse as the witness worked on it.
import ./face { Face, plain_face, steps_between }
import ./portrait { Portrait }
import ./sketchbook { Origin, Sketchbook }

// A gain is a number of steps toward the thief, so a negative one is a loss. Only the changes that
// led to the open draft count, and not those that the witness went back on.
pub data Progress {
  charted_steps: List<Int>,
  picking_gain: Int,
  fiddling_gain: Int,
  blanking_gain: Int,
  adjustments: Int,
  best: Size,

  // A blank can happen to count as the thief's level, but that doesn't make a portrait perfect.
  is_zero_perfect: Bool,
}

// This is the chart's count. It has to compare drafts with different blanks, so a blank is as on
// the starting face.
fn charted_steps_to(portrait: Portrait, truth: Face) -> Int {
  claim result == range_list(0, 10).sum(i => ((portrait.levels[i] else 3) - truth.levels[i]).abs())

  steps_between(portrait.filled_from(plain_face), truth)
}

type Way = picking | fiddling | blanking

spec fn way_of(origin: Origin) -> Way {
  match origin {
    :adjusted(_) => :fiddling
    :switched(_) => :blanking
    else => :picking
  }
}

// These two go over the changes that led to draft `at`, and add up their gains or count them.
spec fn gained_by(way: Way, book: Sketchbook, truth: Face, at: Size) -> Int {
  require at < book.drafts.size
  decreases at

  if at == 0 { return 0 }
  draft = book.drafts[at]
  gain = charted_steps_to(book.drafts[draft.parent].portrait, truth)
    - charted_steps_to(draft.portrait, truth)
  gained_by(way, book, truth, draft.parent) + if way_of(draft.origin) == way { gain } else { 0 }
}

spec fn adjustments_behind(book: Sketchbook, at: Size) -> Int {
  require at < book.drafts.size
  decreases at

  if at == 0 { return 0 }
  draft = book.drafts[at]
  adjustments_behind(book, draft.parent) + if draft.origin is :adjusted(_) { 1 } else { 0 }
}

pub fn progress_of(book: Sketchbook, truth: Face) -> Progress {
  claim result.charted_steps == book.drafts.map(draft => charted_steps_to(draft.portrait, truth))

  // Between them, picking, fiddling and blanks account for the whole journey.
  claim result.picking_gain + result.fiddling_gain + result.blanking_gain
    == result.charted_steps[0] - result.charted_steps[book.open_at]
  claim if result.adjustments == 0 { result.fiddling_gain == 0 }

  // Fiddling is credited with the adjustments that led to the open draft, and with nothing else.
  claim result.fiddling_gain == gained_by(:fiddling, book, truth, book.open_at)
  claim result.adjustments == adjustments_behind(book, book.open_at)

  // Blanks are credited with the switches that led to it, on or off.
  claim result.blanking_gain == gained_by(:blanking, book, truth, book.open_at)

  // No draft beats the best, and the open draft is the best unless another really is better.
  claim result.best < book.drafts.size
  claim every steps in result.charted_steps { result.charted_steps[result.best] <= steps }
  claim result.best == book.open_at
    or result.charted_steps[result.best] < result.charted_steps[book.open_at]

  charted_steps = book.drafts.map(draft => charted_steps_to(draft.portrait, truth))
  var picking_gain = 0, fiddling_gain = 0, blanking_gain = 0, adjustments = 0
  var at = book.open_at
  while at != 0 {
    invariant picking_gain + fiddling_gain + blanking_gain
      == charted_steps[at] - charted_steps[book.open_at]
    invariant fiddling_gain + gained_by(:fiddling, book, truth, at)
      == gained_by(:fiddling, book, truth, book.open_at)
    invariant blanking_gain + gained_by(:blanking, book, truth, at)
      == gained_by(:blanking, book, truth, book.open_at)
    invariant adjustments + adjustments_behind(book, at) == adjustments_behind(book, book.open_at)

    draft = book.drafts[at]
    gain = charted_steps[draft.parent] - charted_steps[at]
    if draft.origin is :adjusted(_) {
      fiddling_gain += gain
      adjustments += 1
    } else if draft.origin is :switched(_) {
      blanking_gain += gain
    } else {
      picking_gain += gain
    }

    at = draft.parent
  }

  best = lowest(charted_steps, book.open_at)
  is_zero_perfect = not book.drafts.any(
    draft => draft.portrait.has_blanks() and charted_steps_to(draft.portrait, truth) == 0
  )
  Progress {
    charted_steps,
    picking_gain,
    fiddling_gain,
    blanking_gain,
    adjustments,
    best,
    is_zero_perfect,
  }
}

// Returns the place of the lowest number. A tie goes to `favorite`, and then to the earliest.
fn lowest(numbers: [Int], favorite: Size) -> Size {
  require favorite < numbers.size

  var best = favorite
  for at, number in numbers {
    if number < numbers[best] { best = at }
  }

  best
}
