import site
import widgets/dialog
import widgets/toasts
import ./keys
import ./play
import ./screens/desk { Desk }
import ./screens/ending { Ending }
import ./screens/glimpse { Glimpse }
import ./screens/header { Header }
import ./screens/welcome { Welcome }

const config = site.Config { base: "./" }

view Page() {
  live stage = play.current?.stage

  // Each stage replaces the whole screen, so it's shown and read from its top.
  task begin_at_top {
    restart on @stage

    Window.scroll("html", 0, 0)
    if @stage is not none { Window.focus("screen") }
  }

  <div class="page light" on.keydown={keys.press(event)}>
    <Header/>
    <main id="screen" tabindex="-1">
      if play.current is some(game) {
        match game.stage {
          :glimpse => <Glimpse party={game.party}/>
          :sketching => <Desk book={game.book}/>
          :handed_in => <Ending game={game}/>
        }
      } else {
        <Welcome/>
      }
    </main>
    <dialog.ConfirmDialog/>
    <toasts.ToastList/>
  </div>
}
