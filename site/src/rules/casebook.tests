import ../helpers/notation { portrait_of }
import ./party { Party }

test "the newest six cases are kept, and all are counted" {
  var book = Casebook {}
  for number in 1..=8 { book.file(Game(Party(number, :rookie), 0)) }
  expect book.recent.map(entry => entry.number) == [8, 7, 6, 5, 4, 3]
  expect (book.played, book.caught) == (8, 0)
}

test "a portrait is read back with its blanks" (portrait: Portrait) {
  saved = json.encode(Entry(7, :rookie, portrait))
  expect json.try_decode<Entry>(saved)?.portrait() == portrait
}

// If this fails, casebooks that have been saved can't be read.
test "blanks are saved by name, and eight of them are refused" {
  start = `{"number":7,"difficulty":"rookie","portrait":{"levels":[0,6,0,3,3,3,3,3,3,3]},"blanks":[`
  seven = `"head","eyes","eyebrows","nose","mouth","ears","freckles"]}`
  expect json.try_decode<Entry>(start + seven)?.portrait() == portrait_of("060???????")
  expect json.try_decode<Entry>(start + `"curls",` + seven) is none
}
