import ./face { plain_face }
import ./sketchbook { Move, book_after }

const thief = plain_face.adjusted(:nose, 6).adjusted(:ears, 1)

test "an adjustment that was gone back on is charted, but isn't counted" {
  book = book_after([:adjust(:nose, 6), :adjust(:ears, 1), :go_back, :adjust(:eyes, 2)])
  expect progress_of(book, thief) == Progress {
    charted_steps: [5, 2, 0, 3],
    picking_gain: 0,
    fiddling_gain: 2,
    blanking_gain: 0,
    adjustments: 2,
    best: 2,
    is_zero_perfect: true,
  }
}

test "picks and adjustments are each credited with their own steps" {
  var book = book_after([:adjust(:mouth, 0)])
  truth = book.offers()[4].filled_from(plain_face).adjusted(:mouth, 3)
  hair_steps = steps_between(plain_face, truth)
  book.apply(:pick(4))
  book.apply(:adjust(:eyes, 4))
  progress = progress_of(book, truth)
  expect (progress.picking_gain, progress.fiddling_gain) == (hair_steps, -4)
}

test "a draft that only equals the one handed in isn't called better" {
  book = book_after([:adjust(:nose, 5), :adjust(:nose, 4), :adjust(:ears, 2)])
  expect progress_of(book, thief).charted_steps == [5, 3, 4, 3]
  expect progress_of(book, thief).best == 3
}

test "a blank is charted as level 3, and only the switches that were kept are credited" {
  book = book_after([
    :adjust(:nose, 6), :adjust(:eyes, 4), :switch(:eyes), :switch(:nose), :switch(:nose), :go_back,
  ])

  expect progress_of(book, thief) == Progress {
    charted_steps: [5, 2, 3, 2, 5, 2],
    picking_gain: 0,
    fiddling_gain: 2,
    blanking_gain: -2,
    adjustments: 2,
    best: 1,
    is_zero_perfect: true,
  }
}

test "0 steps off isn't called perfect if a draft with a blank is there" {
  exact: List<Move> = [:adjust(:nose, 6), :adjust(:ears, 1)]
  expect progress_of(book_after(exact + [:switch(:nose)]), thief).is_zero_perfect
  expect not progress_of(book_after(exact + [:switch(:eyes), :go_back]), thief).is_zero_perfect
}
