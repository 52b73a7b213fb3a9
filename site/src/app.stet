import site
import ./screens/welcome { Welcome }

const config = site.Config { base: "./" }

view Page() {
  <div class="page light">
    <main><Welcome/></main>
  </div>
}
