import router
import site
import widgets/dialog
import ./art/pencil { Hatching }
import ./keys
import ./play
import ./pointers
import ./rules/game
import ./screens/challenge { BrowserCopier, Copier }
import ./screens/desk { Desk }
import ./screens/ending { Ending }
import ./screens/glimpse { Glimpse }
import ./screens/header { Header }
import ./screens/welcome { Welcome }

// Every case is begun by the function that promises it a fresh seed.
claim never uses game.Game.new except [play.start_case]

with Copier = BrowserCopier {}

const config = site.Config { base: "./" }

view Page() {
  // Each stage replaces the whole screen, so it's shown and read from its top.
  task begin_at_top {
    restart on play.stage

    Window.scroll("html", 0, 0)
    if play.stage is not none { Window.focus("screen") }
  }

  // The drafts aren't saved, and the thief won't come past again.
  task guard_the_drafts {
    run while play.stage == :sketching

    await router.ask_before_leaving("Leave this case? Your drafts will be thrown away.")
  }

  <pointers.Watched class="page light" on.keydown={keys.run_shortcut(event)}>
    <Header/>
    <main id="screen" tabindex="-1">
      match play.screen {
        none => <Welcome/>
        some(:glimpse(sighting)) => <Glimpse sighting={sighting}/>
        some(:sketching(book)) => <Desk book={book}/>
        some(:handed_in(game)) => <Ending game={game}/>
      }
    </main>
    <Hatching/>
    <dialog.ConfirmDialog/>
  </pointers.Watched>
}
