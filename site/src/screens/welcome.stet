// The first screen, which sets the scene.
import ../art/dot { Dot }
import ../art/kitchen { Kitchen }

pub view Welcome() {
  <div class="welcome">
    <div class="pitch">
      <h1>"Sketch the " <em>"Cake Thief"</em></h1>
      <p>
        "Half the birthday cake is gone, and you're the only witness. Catch one glimpse of the thief, "
        "rebuild the face from memory, and see whether Detective Dot can pick them out of the party."
      </p>
    </div>
    <div class="scene panel">
      <Kitchen label="A kitchen with half a cake, frosting footprints and a very young detective">
        <g transform="translate(668 352) scale(1.05)"><Dot/></g>
      </Kitchen>
    </div>
  </div>
}
