// Whether the portrait got better or worse along the way, in words and draft by draft.
import ../art/cartoon { Sketch }
import ../rules/detective
import ../rules/face { middle_level }
import ../rules/game { Game }
import ../rules/progress { Progress, progress_of }
import ./chart { Chart }

pub view Journey(game: Game) {
  live progress = progress_of(game.book, game.party.thief_face())
  var shown = @progress.best

  <section class="journey panel report">
    <h2>{title(@progress)}</h2>
    <p>"{gains(@progress)}{blanking(@progress)} {hindsight(@progress, game.book.open_at)}"</p>
    <div class="beside">
      <Chart game={game} progress={@progress} shown={edit @shown}/>
      <figure class="draft">
        <Sketch portrait={game.book.drafts[@shown].portrait}/>
        <figcaption aria-live="polite">
          <strong>"Draft {@shown + 1}: {steps(@progress.charted_steps[@shown])} off"</strong>
          <span>{what_if(game, @shown)}</span>
        </figcaption>
      </figure>
    </div>
    if game.book.drafts.any(draft => draft.portrait.has_blanks()) {
      <small class="note">
        "To compare drafts, a blank counts here as level {middle_level}, the middle of its scale, as on "
        "the starting face. Dot's verdicts still leave blanks out."
      </small>
    }
  </section>
}

fn steps(count: Int) -> Text { count.with_noun("step", "steps") }

fn title(progress: Progress) -> Str {
  if progress.adjustments == 0 { return "No fiddling in this portrait" }
  if progress.fiddling_gain > 0 { return "Fiddling made it better" }
  if progress.fiddling_gain < 0 { return "Fiddling made it worse" }
  "Fiddling made no difference"
}

fn gains(progress: Progress) -> Text {
  picking = "Picking {effect(progress.picking_gain)}"
  if progress.adjustments == 0 { return "{picking}." }

  adjustments = progress.adjustments.with_noun("adjustment", "adjustments")
  "{picking}, and your {adjustments} {effect(progress.fiddling_gain)}."
}

fn blanking(progress: Progress) -> Text {
  if progress.blanking_gain == 0 { "" } else { " Blanks {effect(progress.blanking_gain)}." }
}

fn effect(gain: Int) -> Text {
  if gain > 0 { return "took you {steps(gain)} closer" }
  if gain < 0 { return "took you {steps(-gain)} further away" }
  "got you no closer"
}

fn hindsight(progress: Progress, handed_in: Size) -> Text {
  if progress.best == handed_in { return "No draft was closer than the one you handed in." }

  lost = progress.charted_steps[handed_in] - progress.charted_steps[progress.best]
  "Draft {progress.best + 1} was your best likeness, {steps(lost)} closer than the one you handed in."
}

fn what_if(game: Game, draft: Size) -> Text {
  verb = if draft == game.book.open_at { "Dot" } else { "Dot would have" }
  match detective.examine(game.book.drafts[draft].portrait, game.party.faces).accused() {
    some(guest) => "{verb} accused {game.party.name(guest)}."
    none => "{verb} accused nobody."
  }
}
