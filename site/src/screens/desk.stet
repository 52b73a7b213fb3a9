// Where the witness builds a likeness, with the portrait on one side and the tools on the other.
import icons { Icon }
import widgets/dialog
import widgets/tabs
import ../art/cartoon { Sketch }
import ../rules/sketchbook { Sketchbook }
import ../sketching { Tool }
import ./adjuster { Adjuster }
import ./blanks { BlankList }
import ./drafts { Drafts }
import ./picker { Picker }

// Handing in can't be undone, so a witness who has skipped some rounds is asked first.
fn hand_in(book: Sketchbook) {
  is_sure = book.has_done_rounds()
    or await dialog.confirm(
      "Show Dot this portrait now?",
      detail: "You have rounds left, and the portrait can't be changed once you've seen the guests.",
      accept: "Show her",
      decline: "Keep sketching",
    )

  if is_sure { sketching.hand_in() }
}

pub view Desk(book: Sketchbook) {
  live portrait = sketching.with_drag(book.portrait())

  <div class="desk">
    <h1 class="sr-only">"Sketch the thief"</h1>
    <section class="easel" aria-label="Your portrait">
      <figure class="poster">
        <figcaption>"Wanted"</figcaption>
        <Sketch portrait={@portrait} label="Your portrait"/>
        <small>"Draft {book.open_at + 1}"</small>
        <BlankList portrait={@portrait}/>
      </figure>
      <div class="actions">
        <button disabled={not book.can_go_back()} on.click={sketching.make(:go_back)}>
          <Icon name={icons.undo_2}/>
          "Go back"
        </button>
        <button class.primary={book.has_done_rounds()} on.click={await hand_in(book)}>
          <Icon name={icons.search}/>
          "Show Dot"
        </button>
      </div>
    </section>
    <section class="tools panel" aria-label="Tools">
      <tabs.Tabs
        id="tools"
        aria-label="Tools"
        items={Tool.all}
        selected={sketching.tool}
        on.select={sketching.open_tool(value)}
      >
        view label(tool) { {tool.label} }
      </tabs.Tabs>
      <tabs.Panel id="tools">
        match sketching.tool {
          :pick => <Picker book={book}/>
          :adjust => <Adjuster portrait={@portrait}/>
        }
      </tabs.Panel>
    </section>
    <Drafts book={book}/>
  </div>
}
