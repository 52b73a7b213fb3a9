// The switch that leaves a feature blank, and what's said about blanks on the desk and the poster.
import ../rules/face { Feature }
import ../rules/portrait { Portrait }
import ../sketching

// A switch can appear under the pointer as a round ends, where a double click would flip it unseen.
pub view Switch(portrait: Portrait, feature: Feature, shows_name: Bool = false) {
  live is_locked = not portrait.can_switch(feature)

  <label class="unseen">
    <input
      type="checkbox"
      role="switch"
      checked={portrait.is_blank(feature)}
      disabled={@is_locked}
      aria-describedby={if @is_locked { "blank-limit" } else { none }}
      data-first-click-only=""
      on.change={sketching.make(:switch(feature))}
    />
    <span>
      "Didn't see" <span class.sr-only={not shows_name}>" {feature.label.lower_ascii()}"</span>
    </span>
  </label>
}

// Says why any of these features' switches are disabled.
pub view Limit(portrait: Portrait, features: [Feature]) {
  <p id="blank-limit" class="limit" aria-live="polite">
    if features.any(feature => not portrait.can_switch(feature)) {
      <span>"Dot needs at least three features."</span>
    }
  </p>
}

pub view BlankList(portrait: Portrait) {
  if portrait.has_blanks() {
    <p class="blank-list">
      "Didn't see: {portrait.blanks().map(feature => feature.label.lower_ascii()).join(", ")}"
    </p>
  }
}
