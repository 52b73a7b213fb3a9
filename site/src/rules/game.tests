import ./party { Difficulty }
import ./portrait { plain_portrait }
import ./sketchbook { Offer }

test "the portrait can only change between the glimpse and handing in" {
  var game = Game(Party(1, :rookie), 1)
  game.act(:sketch(:adjust(:ears, 0)))
  game.act(:hand_in)
  expect game.stage == :glimpse
  game.act(:lose_sight)
  game.act(:sketch(:adjust(:nose, 6)))
  game.act(:hand_in)
  game.act(:lose_sight)
  game.act(:sketch(:go_back))
  expect game.stage == :handed_in
  expect game.book.portrait() == plain_portrait.adjusted(:nose, 6)
}

// Plays the planned rounds with a perfect memory, but never deals again or adjusts anything.
fn solves_by_picking(party: Party, seed: u32) -> Bool {
  var game = Game(party, seed)
  game.act(:lose_sight)
  while not game.book.has_done_rounds() {
    steps = game.book.offers().map(offer => offer.steps_to(party.thief_face()))
    closest = steps.find(steps.min() else panic("there are offers")) else panic("it's in the list")
    game.act(:sketch(:pick(Offer(closest))))
  }

  game.finding().accused() == some(party.thief)
}

test "good picks alone solve most cases" {
  difficulty = each(Difficulty.all)
  var solved = 0
  for number in 1..=200 {
    if solves_by_picking(Party(number, difficulty), u32(number * 7)) { solved += 1 }
  }

  expect solved > 140
}
