// The case that's being played. The screens read it from here, and ask here for every change.
import router
import storage
import ./rules/casebook { Casebook, Link }
import ./rules/face { Feature, Level }
import ./rules/game { Action, Game }
import ./rules/party { CaseNumber, Difficulty, Party, last_case }
import ./rules/sketchbook { Move }

pub table Tool | label: Str {
  pick         | "Pick the closest"
  adjust       | "Adjust features"
}

// The case is private, so that a screen can't read more of it than its stage allows.
var current: Game? = none
pub live screen = @current?.screen()
pub live stage = @current?.stage

pub live case_title =
  @current.map(game => "Case {game.party.number} · {game.party.difficulty.label}")

pub var difficulty = difficulty_in_address() else Difficulty.rookie

pub var tool = Tool.pick

// Where a slider is being held. It shows on the portrait, and becomes a draft once it's let go.
pub var held: (Feature, Level)? = none

// The ending tells of a failed save. The slot's own notice would stay on through the next look.
live saved = storage.slot("casebook", Casebook {}, shows_notice: false)
pub live past_cases = @saved.value
pub live has_save_failed = @saved.has_failed

live has_done_rounds = @current?.book.has_done_rounds() else false

// The case that a friend's link asks for, until it's been started. The invitation stands only at
// the link's own difficulty, but its cards stay hidden at all of them.
var link = link_in_address()
pub live invitation = if @link?.difficulty == @difficulty { @link?.number } else { none }
pub live cards = @saved.value.cards(@link)

fn difficulty_in_address() -> Difficulty? { Difficulty.from_name(try router.query("level")) }

fn link_in_address() -> Link? {
  number = try CaseNumber.of(try (try router.query("case")).to_int())
  Link { number, difficulty: try difficulty_in_address() }
}

pub fn choose_difficulty(choice: Difficulty) { @difficulty = choice }

pub fn start_case() {
  // The offers' seed is drawn afresh once the party is settled, so neither can depend on the other.
  claim before Party.new(_, _) { not Random.below(1 << 32) called }
  claim before Game.new(_, seed) { last Random.below(1 << 32) returned seed }

  // Drawing again until the offers suited the thief would tie them together too.
  claim before Random.below(limit) { limit != 1 << 32 or not Random.below(1 << 32) called }

  number = @invitation else CaseNumber(1 + Random.below(last_case))
  @current = Game(Party(number, @difficulty), u32(Random.below(1 << 32)))
  (@tool, @held) = (:pick, none)

  // Otherwise a reload would offer a second look at the same thief.
  if @invitation is not none {
    @link = none
    router.replace("?")
  }
}

pub fn act(action: Action) {
  if edit @current is some(game) { game.act(action) }
}

pub fn sketch(move: Move) {
  had_done_rounds = @has_done_rounds
  @held = none
  act(:sketch(move))

  // The last round leads on to the sliders, and going back from there returns to it.
  if @has_done_rounds != had_done_rounds {
    @tool = if @has_done_rounds { :adjust } else { :pick }
  }
}

pub fn hold(feature: Feature, level: Level) {
  if @held is some((other, _)) and other != feature { let_go() }
  @held = (feature, level)
}

pub fn let_go() {
  if @held is some((feature, level)) { sketch(:adjust(feature, level)) }
}

pub fn end_run() { act(:end_run) }

// Another finger may still be on a slider, and these two keep what it's done.
pub fn press(feature: Feature, level: Level) {
  let_go()
  act(:press(feature, level))
}

pub fn switch(feature: Feature) {
  let_go()
  sketch(:switch(feature))
}

// A slider jumps to a finger as it lands, before the browser knows that the finger is scrolling.
pub fn drop_held() { @held = none }

pub fn choose_tool(choice: Tool) {
  let_go()
  @tool = choice
}

pub fn hand_in() {
  if @stage != :sketching { return }

  let_go()
  act(:hand_in)
  finished = copy @current else return
  @saved.change(book => book.file(finished))
}

pub fn leave_case() { @current = none }
