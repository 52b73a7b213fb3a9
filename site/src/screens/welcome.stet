// The first screen, which sets the scene.
import ../art/dot { Dot }
import ../art/kitchen { Kitchen }
import ../play
import ../rules/party { Difficulty }
import ./gallery { Gallery }

pub view Welcome() {
  <div class="welcome">
    <div class="pitch">
      <h1>"Sketch the " <em>"Cake Thief"</em></h1>
      <p>
        "Half the birthday cake is gone, and you're the only witness. Catch one glimpse of the thief, "
        "rebuild the face from memory, and see whether Detective Dot can pick them out of the party."
      </p>
      <Difficulties/>
      if play.invitation is some(number) {
        <p class="invitation">"A friend has sent you case {number}."</p>
      }
      <button class="primary big" autofocus on.click={play.start_case()}>"Watch the door"</button>
    </div>
    <div class="scene panel">
      <Kitchen label="A kitchen with half a cake, frosting footprints and a very young detective">
        <g transform="translate(668 352) scale(1.05)"><Dot/></g>
      </Kitchen>
    </div>
  </div>
  if play.past_cases.played > 0 {
    <Gallery played={play.past_cases.played} caught={play.past_cases.caught} cards={play.cards}/>
  }
}

table crowd(difficulty: Difficulty) -> Str {
  :rookie => "friends"
  :sleuth => "cousins"
  :legend => "look-alikes"
}

view Difficulties() {
  <div class="difficulties" role="group" aria-label="Difficulty">
    for choice in Difficulty.all {
      <button
        class="plain"
        aria-pressed={choice == play.difficulty}
        on.click={play.choose_difficulty(choice)}
      >
        <strong>{choice.label}</strong>
        <small>"{choice.look.ms() / 1000}-second look"</small>
        <small>"{choice.guest_count} {crowd(choice)}"</small>
      </button>
    }
  </div>
}
