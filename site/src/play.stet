// The case that's being played. The screens read it from here, and ask here to start or leave one.
// Every change in between comes through sketching.stet.
import router
import storage
import ./rules/casebook { Casebook, Link }
import ./rules/game { Action, Game }
import ./rules/party { CaseNumber, Difficulty, Party, last_case }

// The case is private, so that a screen can't read more of it than its stage allows.
var current: Game? = none
pub live screen = @current?.screen()
pub live stage = @current?.stage

pub live case_title =
  @current.map(game => "Case {game.party.number} · {game.party.difficulty.label}")

pub var difficulty = difficulty_in_address() else Difficulty.rookie

// The ending tells of a failed save. The slot's own notice would stay on through the next look.
live saved = storage.slot("casebook", Casebook {}, shows_notice: false)
pub live past_cases = @saved.value
pub live has_save_failed = @saved.has_failed

pub live has_done_rounds = @current?.book.has_done_rounds() else false

// The case that a friend's link asks for, until it's been started. The invitation stands only at
// the link's own difficulty, but its cards stay hidden at all of them.
var link = link_in_address()
pub live invitation = if @link?.difficulty == @difficulty { @link?.number } else { none }
pub live cards = @saved.value.cards(@link)

fn difficulty_in_address() -> Difficulty? { Difficulty.from_name(try router.query("level")) }

fn link_in_address() -> Link? {
  number = try CaseNumber.of(try (try router.query("case")).to_int())
  Link { number, difficulty: try difficulty_in_address() }
}

pub fn choose_difficulty(choice: Difficulty) { @difficulty = choice }

pub fn start_case() {
  // The offers' seed is drawn afresh once the party is settled, so neither can depend on the other.
  claim before Party.new(_, _) { not Random.below(1 << 32) called }
  claim before Game.new(_, seed) { last Random.below(1 << 32) returned seed }

  // Drawing again until the offers suited the thief would tie them together too.
  claim before Random.below(limit) { limit != 1 << 32 or not Random.below(1 << 32) called }

  number = @invitation else CaseNumber(1 + Random.below(last_case))
  @current = Game(Party(number, @difficulty), u32(Random.below(1 << 32)))

  // Otherwise a reload would offer a second look at the same thief.
  if @invitation is not none {
    @link = none
    router.replace("?")
  }
}

pub fn act(action: Action) {
  if edit @current is some(game) { game.act(action) }
}

pub fn hand_in() {
  if @stage != :sketching { return }

  act(:hand_in)
  finished = copy @current else return
  @saved.change(book => book.file(finished))
}

pub fn leave_case() { @current = none }
