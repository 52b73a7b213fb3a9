// The case that's being played. The screens read it from here, and ask here for every change.
import router
import ./rules/game { Action, Game }
import ./rules/party { CaseNumber, Difficulty, Party, last_case }
import ./rules/sketchbook { Move }

pub var current: Game? = none
pub var difficulty = difficulty_in_address() else Difficulty.rookie

// The case that a friend's link asks for, until it's been started.
pub var invitation = case_in_address()

fn difficulty_in_address() -> Difficulty? { Difficulty.from_name(try router.query("level")) }

fn case_in_address() -> CaseNumber? { CaseNumber.of(try (try router.query("case")).to_int()) }

pub fn choose_difficulty(choice: Difficulty) { @difficulty = choice }

pub fn start_case() {
  number = @invitation else CaseNumber(1 + Random.below(last_case))
  @current = Game(Party(number, @difficulty), u32(Random.below(1 << 32)))

  // Otherwise a reload would offer a second look at the same thief.
  if @invitation.take() is not none { router.replace("?") }
}

pub fn act(action: Action) {
  if edit @current is some(game) { game.act(action) }
}

pub fn sketch(move: Move) { act(:sketch(move)) }

pub fn leave_case() { @current = none }
