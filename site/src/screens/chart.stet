// A dot for each draft, which is higher the closer it came. A line joins it to the draft that it
// was made from, so going back shows as a fork.
import ../rules/face { plain_face }
import ../rules/game { Game, Outcome, outcome_of }

const steps_per_gridline = 10

table meaning(outcome: Outcome) -> Str {
  :caught      => "catches the thief"
  :too_close   => "too close to call"
  :wrong_guest => "wrong guest"
}

pub view Chart(game: Game, steps_off: List<Int>, edit shown: Size) {
  live book = game.book
  live gridlines = max(steps_off.max() else 0, 1).ceil_div(steps_per_gridline)
  live floor = @gridlines * steps_per_gridline
  live kept = @book.lineage()

  // A blank can happen to match here, but that doesn't make a portrait perfect.
  live is_top_perfect = not @book.drafts.any(draft => {
    draft.portrait.has_blanks()
      and draft.portrait.filled_from(plain_face) == game.party.thief_face()
  })

  // Each draft's place, in percent from the left and from the top.
  live places = List.filled_by(
    steps_off.size,
    i => ((F64(i) + 0.5) / F64(steps_off.size) * 100.0, F64(steps_off[i]) / F64(@floor) * 100.0),
  )

  fn show_nearest(pointer: PointerEvent) {
    gaps = @places.map(((left, top)) => {
      (left / 100.0 * pointer.width - pointer.x).hypot(top / 100.0 * pointer.height - pointer.y)
    })

    @shown =
      List.filled_by(gaps.size, i => i).min_by(i => gaps[i]) else panic("there's a first draft")
  }

  <div class="chart">
    <div class="plot" role="group" aria-label="Steps off, for each draft">
      for line in 0..=@gridlines {
        <span class="gridline" style.top="{F64(line) / F64(@gridlines) * 100.0}%">
          <span>
            if line == 0 and @is_top_perfect {
              "perfect"
            } else {
              "{line * steps_per_gridline} off"
            }
          </span>
        </span>
      }
      <svg aria-hidden={true}>
        for i in 1..@book.drafts.size {
          (from, to) = (@places[@book.drafts[i].parent], @places[i])
          <line
            class.adjusted={@book.drafts[i].origin is :adjusted(_)}
            class.switched={@book.drafts[i].origin is :switched(_)}
            class.abandoned={not @kept.has(i)}
            x1="{from.0}%"
            y1="{from.1}%"
            x2="{to.0}%"
            y2="{to.1}%"
          />
        }
      </svg>

      // Dots overlap, so the one that hears a pointer needn't be the one that it's pointing at. A
      // dot's own click is just for the keyboard.
      <div
        class="dots"
        on.pointerover={show_nearest(event)}
        on.pointermove={show_nearest(event)}
        on.pointerup={show_nearest(event)}
      >
        for i, draft in @book.drafts key i {
          <button
            class="plain dot dot-{outcome_of(draft.portrait, game.party).name}"
            style.left="{@places[i].0}%"
            style.top="{@places[i].1}%"
            aria-label="Draft {i + 1}"
            aria-describedby={if i == @book.open_at { "handed-in" } else { none }}
            aria-pressed={i == @shown}
            on.click={if event.click_count == 0 { @shown = i }}
          ></button>
        }
        <Flag place={@places[@book.open_at]}/>
      </div>
    </div>
    <Numbers count={@book.drafts.size}/>
    <Legend
      has_switches={@book.drafts.any(draft => draft.origin is :switched(_))}
      has_forks={@kept.size < @book.drafts.size}
    />
  </div>
}

// The label is above the plot, where no dot can be, and an arrow leads down from it.
view Flag(place: (F64, F64)) {
  <span id="handed-in" class="flag" aria-hidden={true} style.--left="{place.0}%">"handed in"</span>
  <span class="arrow" style.left="{place.0}%" style.--top="{place.1}%"></span>
}

// The style sheet hides those that there's no room for. A screen reader has the dots' own labels.
view Numbers(count: Size) {
  <div class="numbers" aria-hidden={true} style.--count={count} style.--digits={"{count}".size}>
    for i in 0..count { <span style.--place={i}>"{i + 1}"</span> }
  </div>
}

view Legend(has_switches: Bool, has_forks: Bool) {
  <ul class="legend">
    <li><span class="swatch"></span> "a pick"</li>
    <li><span class="swatch adjusted"></span> "an adjustment"</li>
    if has_switches {
      <li><span class="swatch switched"></span> "a \"Didn't see\" switch"</li>
    }
    if has_forks {
      <li><span class="swatch abandoned"></span> "gone back on"</li>
    }
    for outcome in Outcome.all {
      <li><span class="dot dot-{outcome.name}"></span> {meaning(outcome)}</li>
    }
  </ul>
}
