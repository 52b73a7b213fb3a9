// Every draft so far, any of which can be turned back to.
import ../art/cartoon { Sketch }
import ../rules/sketchbook { Sketchbook }
import ../sketching

// These can move under the pointer when the tools above them change, so a double click's second
// half is ignored.
pub view Drafts(book: Sketchbook) {
  <section class="drafts" aria-labelledby="drafts-title">
    <h2 id="drafts-title">"Your drafts " <small>"Choose one to go back to it."</small></h2>
    <ol>
      for i, draft in book.drafts key i {
        <li>
          <button
            class="plain"
            aria-label="Back to draft {i + 1}"
            aria-pressed={i == book.open_at}
            data-first-click-only=""
            on.click={sketching.make(:turn_to(i))}
          >
            <Sketch portrait={draft.portrait}/>
            <span>{i + 1}</span>
          </button>
        </li>
      }
    </ol>
  </section>
}
