import ../helpers/notation { portrait_of }

pub fn book_after(moves: [Move]) -> Sketchbook {
  var book = Sketchbook(1)
  for move in moves { book.apply(move) }
  book
}

test "going back retraces the changes one at a time, and stops at the plain face" {
  var book = book_after([:pick(2)])
  picked = book.portrait()
  book.apply(:adjust(:nose, 6))
  book.apply(:go_back)
  expect book.portrait() == picked and book.round() == 1
  book.apply(:go_back)
  expect book.portrait() == plain_portrait and not book.can_go_back()
  book.apply(:go_back)
  expect book.portrait() == plain_portrait and book.drafts.size == 3
}

test "a change to an old draft starts a branch, and keeps the later drafts" {
  book = book_after([:pick(0), :pick(1), :pick(2), :turn_to(1), :adjust(:ears, 0), :keep_mine])
  expect book.drafts.size == 6
  expect book.lineage() == [0, 1, 4, 5]
  expect book.round() == 2
}

test "dealing again changes the offers, and makes no draft" {
  book = book_after([:deal_again])
  expect book.offers() != book_after([]).offers() and book.drafts.size == 1
}

test "an adjustment that changes nothing makes no draft" {
  expect book_after([:adjust(:nose, 3)]).drafts.size == 1
}

test "any portrait that was ever on show can be had back" (moves: List<Move>) {
  var book = Sketchbook(1), seen = List<(Size, Portrait)>()
  for move in moves {
    book.apply(move)
    seen.push((book.open_at, book.portrait()))
  }

  for (draft, portrait) in seen {
    book.apply(:turn_to(draft))
    expect book.portrait() == portrait
  }
}

test "going back after keeping mine returns to the round before, and its offers" {
  before = book_after([:pick(2), :deal_again])
  restored = book_after([:pick(2), :deal_again, :keep_mine, :go_back])
  expect (restored.open_at, restored.round()) == (1, 1)
  expect restored.offers() == before.offers()
}

test "a blank keeps its level through picks and adjustments, on each branch" {
  var book =
    book_after([:adjust(:nose, 6), :switch(:nose), :pick(0), :adjust(:nose, 1), :keep_mine])
  expect book.portrait().blanks() == [:nose] and (book.drafts.size, book.round()) == (5, 2)
  for move in [Move.turn_to(0), :adjust(:nose, 0), :switch(:nose), :turn_to(4), :switch(:nose)] {
    book.apply(move)
  }

  expect book.portrait().level(:nose) == some(6)
  book.apply(:turn_to(6))
  book.apply(:switch(:nose))
  expect book.portrait() == portrait_of("3333330333") and book.round() == 0
}

test "an eighth blank is refused" {
  book = book_after(Feature.all.map(feature => Move.switch(feature)))
  expect book.portrait() == portrait_of("???????333") and book.drafts.size == 8
}

test "a round with no offers has nothing to pick or to deal again" {
  blanked: List<Move> = [:switch(:hair_length), :switch(:hair_color)]
  expect book_after(blanked).offers() == []
  expect book_after(blanked + [:pick(0), :deal_again]) == book_after(blanked)
}
