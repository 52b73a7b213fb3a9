import ../helpers/notation { portrait_of }
import ./party { Difficulty }
import ./portrait { plain_portrait }
import ./sketchbook { Offer }

test "the portrait can only change between the glimpse and handing in" {
  var game = Game(Party(1, :rookie), 1)
  game.act(:sketch(:adjust(:ears, 0)))
  game.act(:press(:eyes, 0))
  game.act(:hand_in)
  expect game.stage == :glimpse
  game.act(:lose_sight)
  game.act(:sketch(:adjust(:nose, 6)))
  game.act(:hand_in)
  game.act(:lose_sight)
  game.act(:sketch(:go_back))
  game.act(:press(:nose, 5))
  expect game.stage == :handed_in
  expect game.book.portrait() == plain_portrait.adjusted(:nose, 6)
}

fn sketched(actions: [Action]) -> Game {
  var game = Game(Party(7, :rookie), 1)
  game.act(:lose_sight)
  for action in actions { game.act(action) }
  game
}

fn has_drafts(game: Game, faces: [Str]) -> Bool {
  game.book.drafts.map(draft => draft.portrait) == faces.map(face => portrait_of(face))
}

test "a run of presses makes one draft" {
  game = sketched([:press(:nose, 4), :press(:nose, 5), :press(:nose, 6)])
  expect has_drafts(game, ["3333333333", "3333336333"]) and game.book.open_at == 1
}

test "a run that comes back leaves the drafts as they were, with the same one open" {
  branched: List<Action> = [:sketch(:pick(0)), :sketch(:pick(1)), :sketch(:turn_to(1))]
  expect sketched(branched + [:press(:nose, 4), :press(:nose, 3)]).book == sketched(branched).book
}

test "a press on another slider starts another run" {
  expect has_drafts(sketched([:press(:nose, 5), :press(:ears, 2), :press(:nose, 4)]), [
    "3333333333", "3333335333", "3333335323", "3333334323",
  ])
}

test "a run is over once it's been ended, or a move has been made" {
  between = each(Action.end_run, Action.sketch(:deal_again), Action.sketch(:turn_to(1)))
  expect has_drafts(sketched([:press(:nose, 4), between, :press(:nose, 3)]), [
    "3333333333", "3333334333", "3333333333",
  ])
}

// Plays the planned rounds with a perfect memory, but never deals again or adjusts anything.
fn solves_by_picking(party: Party, seed: u32) -> Bool {
  var game = Game(party, seed)
  game.act(:lose_sight)
  while not game.book.has_done_rounds() {
    steps = game.book.offers().map(offer => offer.drawn_steps_to(party.thief_face()))
    closest = steps.find(steps.min() else panic("there are offers")) else panic("it's in the list")
    game.act(:sketch(:pick(Offer(closest))))
  }

  game.finding().accused() == some(party.thief)
}

test "good picks alone solve most cases" {
  difficulty = each(Difficulty.all)
  var solved = 0
  for number in 1..=200 {
    if solves_by_picking(Party(number, difficulty), u32(number * 7)) { solved += 1 }
  }

  expect solved > 140
}
