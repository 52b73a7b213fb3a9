// A round of six variations, from which the witness picks the closest.
import icons { Icon }
import ../art/cartoon { Sketch }
import ../art/dot { DotSays }
import ../rules/portrait { Portrait, plain_portrait }
import ../rules/sketchbook { Offer, Sketchbook }
import ../rules/variations { offer_count, planned_rounds, theme_of }
import ../sketching
import ./blanks { Limit, Switch }

fn question(round: Int, portrait: Portrait) -> Text {
  (first, second) = theme_of(round) else return "Now the whole face. Is one of these closer?"
  seen = [first, second].filter(feature => not portrait.is_blank(feature))
  if seen.is_empty() {
    return "You didn't see the {first.label.lower_ascii()} or {second.label.lower_ascii()}."
  }

  "Look at the {seen.map(feature => feature.label.lower_ascii()).join(" and ")}. Which is closest?"
}

fn round_title(round: Int) -> Text {
  if round < planned_rounds { "Round {round + 1} of {planned_rounds}" } else { "Extra round" }
}

// A new round appears under the pointer at once, so a double click would answer it unseen.
pub view Picker(book: Sketchbook) {
  live offers = book.offers()

  <div class="picker">
    <DotSays>
      <small class="round">{round_title(book.round())}</small>
      <p class="question" data-longest={question(book.round(), plain_portrait)}>
        {question(book.round(), book.portrait())}
      </p>
    </DotSays>
    if theme_of(book.round()) is some((first, second)) {
      <div class="switches">
        for feature in [first, second] {
          <Switch portrait={book.portrait()} feature={feature} shows_name={true}/>
        }
      </div>
    }
    <div class="offers">
      for i, offer in @offers key i {
        <button
          class="offer plain"
          aria-label="Pick face {i + 1}"
          data-first-click-only=""
          on.click={sketching.make(:pick(Offer(i)))}
        >
          <div class="dealt" key={offer}><Sketch portrait={offer}/></div>
          <span class="digit">{i + 1}</span>
        </button>
      }
      if not book.has_offers() {
        for _ in 0..offer_count { <div class="gap"></div> }
      }
    </div>
    <div class="others">
      if book.has_offers() {
        <button on.click={sketching.make(:deal_again)}>
          <Icon name={icons.shuffle}/>
          "Show six more"
        </button>
      }
      <button data-first-click-only="" on.click={sketching.make(:keep_mine)}>
        <Icon name={if book.has_offers() { icons.check } else { icons.arrow_right }}/>
        if book.has_offers() { "Mine is closer" } else { "Next round" }
      </button>
    </div>
    if theme_of(book.round()) is some((first, second)) {
      <Limit portrait={book.portrait()} features={[first, second]}/>
    }
  </div>
}
