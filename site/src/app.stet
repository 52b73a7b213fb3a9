import site
import widgets/dialog
import ./play
import ./screens/desk { Desk }
import ./screens/ending { Ending }
import ./screens/glimpse { Glimpse }
import ./screens/welcome { Welcome }

const config = site.Config { base: "./" }

view Page() {
  <div class="page light">
    <main>
      if play.current is some(game) {
        match game.stage {
          :glimpse => <Glimpse party={game.party}/>
          :sketching => <Desk book={game.book}/>
          :handed_in => <Ending game={game}/>
        }
      } else {
        <Welcome/>
      }
    </main>
    <dialog.ConfirmDialog/>
  </div>
}
