// The one look that the witness gets, as the thief ducks past the kitchen door.
import ../art/cartoon { Partygoer }
import ../art/kitchen { Kitchen }
import ../rules/game { Sighting }
import ../sketching

// These are in milliseconds. The case's own time to look comes between the two dashes.
const suspense = 1800.0
const dash = 550.0

type Beat = footsteps | arriving | frozen | fleeing | gone

// Returns what's happening after `elapsed` milliseconds, and how far through it is, from 0 to 1.
fn beat_at(elapsed: F64, look: Duration) -> (Beat, F64) {
  var left = elapsed
  for (beat, length) in [
    (Beat.footsteps, suspense),
    (Beat.arriving, dash),
    (Beat.frozen, F64(look.ms())),
    (Beat.fleeing, dash),
  ] {
    if left < length { return (beat, left / length) }
    left -= length
  }

  (:gone, 1.0)
}

// The thief comes in low from the left, stands up in the doorway, and dives away to the right.
fn pose(beat: Beat, progress: F64) -> Text {
  side = match beat {
    :arriving => -(1.0 - progress).pow(2.0)
    :fleeing => progress.pow(2.0)
    else => 0.0
  }

  "translate({side * 300.0} {side.abs() * 90.0}) rotate({side.abs() * 22.0})"
}

// With reduced motion the dashes aren't shown, so the doorway is empty while they'd be going on.
table without_dashes(beat: Beat) -> Beat {
  :footsteps or :arriving => :footsteps
  :frozen                 => :frozen
  :fleeing or :gone       => :gone
}

table caption(beat: Beat) -> Str {
  :footsteps           => "Shh… footsteps. Watch the door!"
  :arriving or :frozen => "There! Remember that face."
  else                 => "Gone!"
}

pub view Glimpse(sighting: Sighting) {
  var elapsed = 0.0
  var is_motion_reduced = false
  live moment = beat_at(@elapsed, sighting.look)
  live beat = if @is_motion_reduced { without_dashes(@moment.0) } else { @moment.0 }
  live time_left = match @beat {
    :footsteps | :arriving => 1.0
    :frozen => 1.0 - @moment.1
    else => 0.0
  }

  // A hidden tab gets no frames, so counting by frames makes the thief wait for the witness.
  task watch {
    var last_frame = await Window.next_frame()
    while @moment.0 != :gone {
      now = await Window.next_frame()
      @is_motion_reduced = Window.matches_media("(prefers-reduced-motion: reduce)")
      @elapsed += min(now - last_frame, 250.0)
      last_frame = now
    }

    sketching.begin()
  }

  <div class="glimpse">
    <h1 aria-live="assertive">{caption(@beat)}</h1>
    <div class="scene panel">
      <Kitchen label="The kitchen door">
        view in_doorway() {
          if @beat is not :footsteps | :gone {
            <g class="thief" transform={pose(@beat, @moment.1)}>
              <Partygoer face={sighting.face} coloring={sighting.coloring} has_frosting={true}/>
            </g>
          }
        }
      </Kitchen>
    </div>
    <div class="timer" aria-hidden={true}><div style.width="{@time_left * 100.0}%"></div></div>
  </div>
}
