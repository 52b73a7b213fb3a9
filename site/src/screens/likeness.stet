// The portrait beside the real thief, and how close each feature came.
import ../art/cartoon { Photo, Sketch }
import ../rules/face { Face, Feature, Level, top_level }
import ../rules/party { Party }
import ../rules/portrait { Portrait }

pub view Likeness(portrait: Portrait, party: Party) {
  live truth = party.thief_face()

  <section class="likeness panel report">
    <h2>"How well you remembered"</h2>
    <p>{summary(portrait, @truth)}</p>
    <div class="pair">
      <figure>
        <Sketch portrait={portrait}/>
        <figcaption><span class="mark drawn"></span> "Your portrait"</figcaption>
      </figure>
      <figure>
        <Photo face={@truth} coloring={party.guests[party.thief].coloring} has_frosting={true}/>
        <figcaption><span class="mark true"></span> {party.name(party.thief)}</figcaption>
      </figure>
    </div>
    <ul>
      for feature in Feature.all {
        <Scale feature={feature} portrait={portrait} truth={@truth}/>
      }
    </ul>
  </section>
}

fn summary(portrait: Portrait, truth: Face) -> Text {
  steps = portrait.drawn_steps_to(truth)
  drawn = portrait.drawn()
  exact = drawn.count(feature => portrait.steps_in(feature, truth) == 0)
  off = "You were {steps.with_noun("step", "steps")} off"
  if portrait.has_blanks() {
    return "{off} on the {drawn.size} features you drew, with {exact} spot on."
  }

  if steps == 0 { return "A perfect likeness, down to the last freckle!" }
  "{off} in all, with {exact} of the {Feature.all.size} features spot on."
}

fn along(level: Level) -> F64 { F64(level) / F64(top_level) * 100.0 }

view Scale(feature: Feature, portrait: Portrait, truth: Face) {
  live real = truth.level(feature)
  live steps = portrait.steps_in(feature, truth)

  <li>
    <span class="feature">{feature.label}</span>
    <span class="scale">
      <small>{feature.low}</small>
      <small>{feature.high}</small>
      if portrait.level(feature) is some(drawn) {
        <span
          class="gap"
          style.left="{along(min(drawn, @real))}%"
          style.right="{100.0 - along(max(drawn, @real))}%"
        ></span>
        <span class="mark drawn" style.left="{along(drawn)}%"></span>
      }
      <span class="mark true" style.left="{along(@real)}%"></span>
    </span>
    if portrait.is_blank(feature) {
      <span class="miss">"not seen"</span>
    } else {
      <span class="miss" class.exact={@steps == 0}>
        if @steps == 0 { "spot on" } else { "{@steps} off" }
      </span>
    }
  </li>
}
