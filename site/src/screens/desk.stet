// Where the witness builds a likeness, with the portrait on one side and the tools on the other.
import icons { Icon }
import ../art/cartoon { Sketch }
import ../play
import ../rules/sketchbook { Sketchbook }
import ./picker { Picker }

pub view Desk(book: Sketchbook) {
  <div class="desk">
    <h1 class="sr-only">"Sketch the thief"</h1>
    <section class="easel" aria-label="Your portrait">
      <figure class="poster">
        <figcaption>"Wanted"</figcaption>
        <Sketch face={book.portrait()} label="Your portrait"/>
        <small>"Draft {book.open_at + 1}"</small>
      </figure>
      <div class="actions">
        <button disabled={not book.can_go_back()} on.click={play.sketch(:go_back)}>
          <Icon name={icons.undo_2}/>
          "Go back"
        </button>
      </div>
    </section>
    <section class="tools panel" aria-label="Tools"><Picker book={book}/></section>
  </div>
}
