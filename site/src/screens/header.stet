// The bar above every screen, and the rules that it opens.
import icons { Icon }
import widgets/dialog
import widgets/shortcuts
import ../keys
import ../play
import ../rules/detective { near_tie }
import ../rules/face { Feature, top_level }

fn give_up() {
  is_sure = await dialog.confirm(
    "Give up on this case?",
    detail: "Your drafts will be thrown away, and the thief will go free.",
    accept: "Let them go",
    decline: "Keep sketching",
  )

  if is_sure { play.leave_case() }
}

pub view Header() {
  var shows_rules = false

  <header>
    if play.case_title is some(title) {
      <strong class="wide-only">"Sketch the Cake Thief"</strong>
      <span class="case">{title}</span>
    }
    <div class="buttons">
      if play.stage == :sketching {
        <button class="ghost small" on.click={await give_up()}>"Give up"</button>
      }

      // A dialog would cover the one look at the thief.
      if play.stage != :glimpse {
        <button class="ghost small" aria-label="How to play" on.click={@shows_rules = true}>
          <Icon name={icons.circle_question_mark}/>
          <span class.wide-only={play.stage is not none}>"How to play"</span>
        </button>
      }
    </div>
  </header>
  if @shows_rules { <Rules on.close={@shows_rules = false}/> }
}

view Rules(on.close) {
  <dialog.Dialog class="roomy" aria-labelledby="rules-title" on.close={on.close()}>
    <div class="rules">
      <h2 id="rules-title" tabindex="-1" autofocus>"How to play"</h2>
      <ol>
        <li><strong>"Watch."</strong> " The thief passes the door just once."</li>
        <li>
          <strong>"Sketch."</strong>
          " Pick the closest of six faces, round after round, and then adjust single features."
          " The faces on offer know nothing about the thief, so they're no hint."
          " You can go back to any draft."
        </li>
        <li>
          <strong>"Don't guess."</strong>
          " If you missed a feature, switch on \"Didn't see\" to leave it blank."
          " A blank never counts for or against anyone, but Dot needs at least three features."
        </li>
        <li>
          <strong>"Show Dot."</strong>
          " A face has {Feature.all.size} features, each with {top_level + 1} settings that are a step apart."
          " She adds up the steps from your portrait to each guest, on the features you drew, and accuses the nearest."
          " If someone else is within {near_tie} steps of that, she accuses nobody."
          " Skin, shirts and hats don't count."
        </li>
      </ol>
      <details class="wide-only">
        <summary>"Keys for sketching"</summary>
        <shortcuts.Sheet commands={keys.all_commands()}/>
      </details>
      <button class="primary" on.click={on.close()}>"Got it"</button>
    </div>
  </dialog.Dialog>
}
