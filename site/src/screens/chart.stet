// A dot for each draft, which is higher the closer it came. A line joins it to the draft that it
// was made from, so going back shows as a fork.
import ../rules/game { Game, Outcome, outcome_of }
import ../rules/progress { Progress }
import ../rules/sketchbook { Draft }
import ./plot { Gridline, Place, Plot }

table meaning(outcome: Outcome) -> Str {
  :caught      => "catches the thief"
  :too_close   => "too close to call"
  :wrong_guest => "wrong guest"
}

pub view Chart(game: Game, progress: Progress, edit shown: Size) {
  live drafts = game.book.drafts
  live kept = game.book.lineage()
  live plot = Plot(progress.charted_steps)

  <div class="chart">
    <div class="plot" role="group" aria-label="Steps off, for each draft">
      <Gridlines lines={@plot.gridlines} is_zero_perfect={progress.is_zero_perfect}/>
      <Joins drafts={@drafts} kept={@kept} places={@plot.places}/>
      <Dots game={game} plot={@plot} shown={edit @shown}/>
    </div>
    <Numbers count={@drafts.size}/>
    <Legend
      has_switches={@drafts.any(draft => draft.origin is :switched(_))}
      has_forks={@kept.size < @drafts.size}
    />
  </div>
}

view Gridlines(lines: [Gridline], is_zero_perfect: Bool) {
  for line in lines key line.steps {
    <span class="gridline" style.top="{line.top}%">
      <span>
        if line.steps == 0 and is_zero_perfect { "perfect" } else { "{line.steps} off" }
      </span>
    </span>
  }
}

// `kept` has the drafts that led to the one that was handed in.
view Joins(drafts: [Draft], kept: [Size], places: [Place]) {
  <svg aria-hidden={true}>
    for i in 1..drafts.size {
      (from, to) = (places[drafts[i].parent], places[i])
      <line
        class.adjusted={drafts[i].origin is :adjusted(_)}
        class.switched={drafts[i].origin is :switched(_)}
        class.abandoned={not kept.has(i)}
        x1="{from.left}%"
        y1="{from.top}%"
        x2="{to.left}%"
        y2="{to.top}%"
      />
    }
  </svg>
}

// Dots overlap, so the one that hears a pointer needn't be the one that it's pointing at. A dot's
// own click is just for the keyboard.
view Dots(game: Game, plot: Plot, edit shown: Size) {
  <div
    class="dots"
    on.pointerover={@shown = plot.nearest_to(event)}
    on.pointermove={@shown = plot.nearest_to(event)}
    on.pointerup={@shown = plot.nearest_to(event)}
  >
    for i, draft in game.book.drafts key i {
      <button
        class="plain dot dot-{outcome_of(draft.portrait, game.party).name}"
        style.left="{plot.places[i].left}%"
        style.top="{plot.places[i].top}%"
        aria-label="Draft {i + 1}"
        aria-describedby={if i == game.book.open_at { "handed-in" } else { none }}
        aria-pressed={i == @shown}
        on.click={if event.click_count == 0 { @shown = i }}
      ></button>
    }
    <Flag place={plot.places[game.book.open_at]}/>
  </div>
}

// The label is above the plot, where no dot can be, and an arrow leads down from it.
view Flag(place: Place) {
  <span id="handed-in" class="flag" aria-hidden={true} style.--left="{place.left}%">
    "handed in"
  </span>
  <span class="arrow" style.left="{place.left}%" style.--top="{place.top}%"></span>
}

// The style sheet hides those that there's no room for. A screen reader has the dots' own labels.
view Numbers(count: Size) {
  <div class="numbers" aria-hidden={true} style.--count={count} style.--digits={"{count}".size}>
    for i in 0..count { <span style.--place={i}>"{i + 1}"</span> }
  </div>
}

view Legend(has_switches: Bool, has_forks: Bool) {
  <ul class="legend">
    <li><span class="swatch"></span> "a pick"</li>
    <li><span class="swatch adjusted"></span> "an adjustment"</li>
    if has_switches {
      <li><span class="swatch switched"></span> "a \"Didn't see\" switch"</li>
    }
    if has_forks {
      <li><span class="swatch abandoned"></span> "gone back on"</li>
    }
    for outcome in Outcome.all {
      <li><span class="dot dot-{outcome.name}"></span> {meaning(outcome)}</li>
    }
  </ul>
}
