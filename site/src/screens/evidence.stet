// Which features carried the identification, as a tug of war between two guests.
import ../art/cartoon { Photo }
import ../rules/detective { Clue }
import ../rules/game { Game, Outcome }

// No feature can pull harder than the length of its scale.
const strongest_pull = 6.0

pub view Evidence(game: Game) {
  live party = game.party
  live nearest = game.finding().nearest
  live rival = game.rival()
  live found = game.clues()
  live (name, rival_name) = (@party.name(@nearest), @party.name(@rival))

  <section class="evidence panel report">
    <h2>{title(game.outcome(), @name)}</h2>
    <p>{summary(@found, @name, @rival_name)}</p>
    <div class="ends">
      <Contender game={game} guest={@rival}/>
      <small>"Each bar is how many steps closer your portrait was to one than to the other."</small>
      <Contender game={game} guest={@nearest}/>
    </div>
    <ul>
      for clue in @found key clue.feature {
        <Pull clue={clue} toward={if clue.weight > 0 { @name } else { @rival_name }}/>
      }
    </ul>
  </section>
}

fn title(outcome: Outcome, name: Str) -> Text {
  match outcome {
    :caught => "What gave {name} away"
    :wrong_guest => "What pointed to {name}"
    :too_close => "Why Dot couldn't decide"
  }
}

fn summary(found: [Clue], name: Str, rival: Str) -> Text {
  toward = strongest(found.filter(clue => clue.weight > 0))
    else return "Nothing in your portrait told {name} and {rival} apart."
  against = strongest(found.reversed().filter(clue => clue.weight < 0))
    else return "The {toward} did most to point to {name}. Nothing pointed to {rival}."
  "The {toward} did most to point to {name}, and the {against} to {rival}."
}

// Names the first clue, and any others that are just as strong.
fn strongest(ranked: [Clue]) -> Text? {
  first = try ranked.first()
  var names =
    ranked.filter(clue => clue.weight == first.weight).map(clue => clue.feature.label.lower_ascii())
  last = try names.pop()
  if names.is_empty() { last } else { "{names.join(", ")} and {last}" }
}

view Contender(game: Game, guest: Size) {
  <figure>
    <Photo face={game.party.faces[guest]} coloring={game.party.guests[guest].coloring}/>
    <figcaption>{game.party.name(guest)}</figcaption>
  </figure>
}

view Pull(clue: Clue, toward: Str) {
  <li class.against={clue.weight < 0} class.idle={clue.weight == 0}>
    <span class="feature">{clue.feature.label}</span>
    <span class="pull">
      if clue.weight != 0 {
        <span class="bar" style.width="{F64(clue.weight.abs()) / strongest_pull * 100.0}%">
          "{clue.weight.abs()}"
          <span class="sr-only">" toward {toward}"</span>
        </span>
      } else if clue.is_blank {
        "not seen"
      } else {
        "no difference"
      }
    </span>
  </li>
}
