// Dot walks along the lineup and gives her verdict, and then the truth comes out.
import ../art/cartoon { Sketch }
import ../art/dot { DotSays }
import ../play
import ../rules/game { Game }
import ./blanks { BlankList }
import ./challenge { Challenge }
import ./evidence { Evidence }
import ./journey { Journey }
import ./likeness { Likeness }
import ./lineup { Lineup, Scene }

pub view Ending(game: Game) {
  var reached = Scene.comparing(0)
  var is_skipped = false
  var has_settled = false
  live scene = if @is_skipped { Scene.truth } else { @reached }

  task investigate {
    for guest in 0..game.party.guests.size {
      @reached = :comparing(guest)
      await sleep(650ms)
    }

    @reached = :verdict
    await sleep(2600ms)
    @reached = :truth

    // The buttons appear where "Skip" was, and a click may still be on its way to that.
    await sleep(1s)
    @has_settled = true
  }

  <div class="ending">
    <div class="accusation">
      <figure class="poster">
        <figcaption>"Wanted"</figcaption>
        <Sketch portrait={game.book.portrait()} label="Your portrait"/>
        <BlankList portrait={game.book.portrait()}/>
      </figure>
      <div class="speech">
        <h1 class={if @scene == :truth { game.outcome().name } else { "pending" }}>
          if @scene == :truth { {headline(game)} } else { "Who took the cake?" }
        </h1>
        <DotSays><p>{speech(game, @scene)}</p></DotSays>
        <fieldset class="next" disabled={@scene == :truth and not @is_skipped and not @has_settled}>
          if @scene == :truth {
            <button class="primary" on.click={play.start_case()}>"Next case"</button>
            <button on.click={play.leave_case()}>"Back to the kitchen"</button>
            <Challenge party={game.party}/>
          } else {
            <button class="ghost" on.click={@is_skipped = true}>"Skip to the answer"</button>
          }
        </fieldset>
      </div>
    </div>
    if play.has_save_failed {
      <p class="alert warning" role="alert">"Your casebook couldn't be saved on this device."</p>
    }
    <Lineup game={game} scene={@scene}/>
    if @scene == :truth {
      <div class="reports">
        <Evidence game={game}/>
        <Likeness portrait={game.book.portrait()} party={game.party}/>
        <Journey game={game}/>
      </div>
    }
  </div>
}

fn headline(game: Game) -> Text {
  thief = game.party.name(game.party.thief)
  match game.outcome() {
    :caught => "Caught! {thief} took the cake."
    :wrong_guest => "Wrong guest! It was {thief}."
    :too_close => "Too close to call. It was {thief}."
  }
}

fn speech(game: Game, scene: Scene) -> Text {
  finding = game.finding()
  nearest = game.party.name(finding.nearest)
  match (scene, game.outcome()) {
    (:comparing(_), _) => "Hmm. I'll count how many steps each guest is from your portrait…"
    (_, :too_close) => "It could be {maybes(game)}. I won't accuse anyone on a near tie."
    (:verdict, _) => "Nobody looks as much like this portrait as… {nearest}! I accuse you!"
    (:truth, :caught) =>
      "{nearest} was {finding.lead} steps closer to your portrait than anyone else. Elementary!"
    (:truth, :wrong_guest) =>
      "Sorry, {nearest}! But you were {finding.lead} steps closer to the portrait than anyone else."
  }
}

fn maybes(game: Game) -> Text {
  var names = game.front_runners().map(guest => game.party.name(guest))
  last = names.pop() else panic("the nearest guest is always in the running")
  if names is [only] { return "{only}, but it could just as well be {last}" }
  "{names.join(", ")} or {last}"
}
