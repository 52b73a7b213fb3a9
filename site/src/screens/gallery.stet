// The latest portraits, each beside the thief that it was meant to be.
import ../art/cartoon { Photo, Sketch }
import ../rules/casebook { Entry }
import ../rules/game { outcome_of }
import ../rules/party { Party }

pub view Gallery(played: Size, caught: Size, cards: [Entry?]) {
  <section class="gallery">
    <h2>
      "Your casebook "
      <small>"{caught} caught in {played.with_noun("case", "cases")}"</small>
    </h2>
    <ol>
      for i, card in cards key i {
        if card is some(entry) {
          <Card entry={entry}/>
        } else {
          <li class="panel secret"><p>"Hidden until this case is played"</p></li>
        }
      }
    </ol>
  </section>
}

view Card(entry: Entry) {
  live party = Party(entry.number, entry.difficulty)
  live portrait = entry.portrait()
  live is_caught = outcome_of(@portrait, @party) == :caught
  live fate = if @is_caught { "was caught" } else { "got away" }
  live blanks = @portrait.blanks().size
  live steps = @portrait.drawn_steps_to(@party.thief_face())

  <li class="panel" class.caught={@is_caught}>
    <div class="faces">
      <Sketch portrait={@portrait}/>
      <Photo
        face={@party.thief_face()}
        coloring={@party.guests[@party.thief].coloring}
        has_frosting={true}
      />
    </div>
    <strong>"{@party.name(@party.thief)} {@fate}"</strong>
    <small>
      "{entry.difficulty.label} · {@steps.with_noun("step", "steps")} off"
      if @blanks > 0 { " · " <span class="blanks">"{@blanks} blank"</span> }
    </small>
  </li>
}
