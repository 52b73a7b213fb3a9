// Where the witness builds a likeness, with the portrait on one side and the tools on the other.
import icons { Icon }
import widgets/tabs
import ../art/cartoon { Sketch }
import ../play { Tool }
import ../rules/sketchbook { Sketchbook }
import ./adjuster { Adjuster }
import ./picker { Picker }

pub view Desk(book: Sketchbook) {
  live portrait = match play.held {
    some((feature, level)) => book.portrait().adjusted(feature, level)
    none => book.portrait()
  }

  <div class="desk">
    <h1 class="sr-only">"Sketch the thief"</h1>
    <section class="easel" aria-label="Your portrait">
      <figure class="poster">
        <figcaption>"Wanted"</figcaption>
        <Sketch face={@portrait} label="Your portrait"/>
        <small>"Draft {book.open_at + 1}"</small>
      </figure>
      <div class="actions">
        <button disabled={not book.can_go_back()} on.click={play.sketch(:go_back)}>
          <Icon name={icons.undo_2}/>
          "Go back"
        </button>
      </div>
    </section>
    <section class="tools panel" aria-label="Tools">
      <tabs.Tabs
        id="tools"
        aria-label="Tools"
        items={Tool.all}
        selected={play.tool}
        on.select={play.choose_tool(value)}
      >
        view label(tool) { {tool.label} }
      </tabs.Tabs>
      <tabs.Panel id="tools">
        match play.tool {
          :pick => <Picker book={book}/>
          :adjust => <Adjuster portrait={@portrait}/>
        }
      </tabs.Panel>
    </section>
  </div>
}
