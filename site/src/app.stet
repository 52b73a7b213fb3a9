import ./art/cartoon { Photo }
import ./rules/party { Party }

const sample = Party(1, :sleuth)

view Page() {
  <main class="flow">
    <div class="columns">
      for i, face in sample.faces key i {
        <Photo face={face} coloring={sample.guests[i].coloring} label={sample.guests[i].name}/>
      }
    </div>
  </main>
}
