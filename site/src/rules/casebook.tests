import ./party { Party }

test "the newest six cases are kept, and all are counted" {
  var book = Casebook {}
  for number in 1..=8 { book.file(Game(Party(number, :rookie), 0)) }
  expect book.recent.map(entry => entry.number) == [8, 7, 6, 5, 4, 3]
  expect (book.played, book.caught) == (8, 0)
}
