import site
import ./play
import ./screens/desk { Desk }
import ./screens/glimpse { Glimpse }
import ./screens/welcome { Welcome }

const config = site.Config { base: "./" }

view Page() {
  <div class="page light">
    <main>
      if play.current is some(game) {
        match game.stage {
          :glimpse => <Glimpse party={game.party}/>
          :sketching => <Desk book={game.book}/>
          :handed_in => <h1>"Who was it?"</h1>
        }
      } else {
        <Welcome/>
      }
    </main>
  </div>
}
