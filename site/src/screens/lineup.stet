// The party guests in a row, with how far each is from the portrait.
import ../art/cartoon { Photo }
import ../rules/game { Game }

// How far the ending has got.
pub type Scene = comparing(guest: Size) | verdict | truth

pub view Lineup(game: Game, scene: Scene) {
  <ol class="lineup panel" class.crowded={game.party.guests.size > 6} aria-label="The party guests">
    for guest in 0..game.party.guests.size { <Suspect game={game} guest={guest} scene={scene}/> }
  </ol>
}

view Suspect(game: Game, guest: Size, scene: Scene) {
  live steps = game.drawn_steps_to(guest)
  live is_measured = if scene is :comparing(reached) { guest <= reached } else { true }
  live is_exposed = scene == :truth and guest == game.party.thief
  live label = if scene is :comparing(_) { none } else { suspicion(game, guest) }

  <li class.lit={scene == :comparing(guest) or @label is not none} class.exposed={@is_exposed}>
    <div class="photo">
      <Photo
        face={game.party.faces[guest]}
        coloring={game.party.guests[guest].coloring}
        has_frosting={@is_exposed}
      />
      if @label is some(text) { <span class="suspicion">{text}</span> }
      if @is_exposed { <span class="stamp">"Thief"</span> }
    </div>
    <strong>{game.party.name(guest)}</strong>
    <small>
      if @is_measured { {@steps.with_noun("step", "steps")} } else { "?" }
    </small>
  </li>
}

fn suspicion(game: Game, guest: Size) -> Text? {
  if game.finding().accused() == some(guest) { return "Accused" }
  if game.finding().accused() is none and game.is_in_the_running(guest) { return "Maybe" }
  none
}
