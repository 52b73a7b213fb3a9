// Where the chart's gridlines and dots go. Its top is 0 steps off, and its foot is a gridline.

const steps_per_gridline = 10

// Both are in percent, from the plot's left and from its top.
pub data Place { left: F64, top: F64 }

pub data Gridline { steps: Int, top: F64 }

// `places` has one for each draft.
pub data Plot { gridlines: List<Gridline>, places: List<Place> }

pub fn Plot.new(charted_steps: [Int]) -> Plot {
  bands = max(charted_steps.max() else 0, 1).ceil_div(steps_per_gridline)
  Plot {
    gridlines: List.filled_by(bands + 1, line => Gridline {
      steps: line * steps_per_gridline,
      top: F64(line) / F64(bands) * 100.0,
    }),
    places: List.filled_by(charted_steps.size, draft => Place {
      left: (F64(draft) + 0.5) / F64(charted_steps.size) * 100.0,
      top: F64(charted_steps[draft]) / F64(bands * steps_per_gridline) * 100.0,
    }),
  }
}

// Returns the draft whose dot is nearest to a pointer, whose event the whole plot has heard.
pub fn Plot.nearest_to(self, pointer: PointerEvent) -> Size {
  gaps = @places.map(place => {
    (x, y) = (place.left / 100.0 * pointer.width, place.top / 100.0 * pointer.height)
    (x - pointer.x).hypot(y - pointer.y)
  })

  List.filled_by(gaps.size, i => i).min_by(i => gaps[i]) else panic("there's a first draft")
}
