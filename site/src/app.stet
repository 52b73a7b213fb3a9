import site
import ./play
import ./screens/glimpse { Glimpse }
import ./screens/welcome { Welcome }

const config = site.Config { base: "./" }

view Page() {
  <div class="page light">
    <main>
      if play.current is some(game) {
        match game.stage {
          :glimpse => <Glimpse party={game.party}/>
          else => <h1>"Who was it?"</h1>
        }
      } else {
        <Welcome/>
      }
    </main>
  </div>
}
