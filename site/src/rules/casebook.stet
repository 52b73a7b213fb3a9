// The cases that have been played in this browser.
import json { Json }
import ./face { Face, Feature, plain_face }
import ./game { Game }
import ./party { CaseNumber, Difficulty }
import ./portrait { Portrait, least_drawn }

const entries_kept = 6

// The thief and the outcome can be worked out again from these. The blanks are listed beside a
// whole face, which is all that older casebooks have.
pub data Entry {
  number: CaseNumber,
  difficulty: Difficulty,
  face: Face,
  blanks: List<Feature> = [],
} where Feature.all.count(feature => not blanks.has(feature)) >= least_drawn

pub Entry is Json { face as "portrait" }

pub fn Entry.new(number: CaseNumber, difficulty: Difficulty, portrait: Portrait) -> Entry {
  claim result.number == number and result.difficulty == difficulty
  claim result.portrait() == portrait

  Entry { number, difficulty, face: portrait.filled_from(plain_face), blanks: portrait.blanks() }
}

pub fn Entry.portrait(self) -> Portrait {
  claim every feature: Feature {
    result.level(feature) == if @blanks.has(feature) { none } else { some(@face.level(feature)) }
  }

  var levels = Portrait(@face).levels
  for at, feature in Feature.all {
    if @blanks.has(feature) { levels[at] = none }
  }

  Portrait { levels }
}

// `recent` has the newest first. The counts include older cases too.
pub data Casebook { played: Size = 0, caught: Size = 0, recent: List<Entry> = [] }
pub Casebook is Json

pub fn Casebook.file(edit self, game: Game) {
  claim @played == old @played + 1
  claim @caught
    == old @caught + if game.finding().accused() == some(game.party.thief) { 1 } else { 0 }

  // The case goes on top, and only the oldest of six makes way for it.
  claim @recent.size == min(old @recent.size + 1, 6)
  claim @recent[0].number == game.party.number and @recent[0].difficulty == game.party.difficulty
  claim @recent[0].portrait() == game.book.portrait()
  claim every i in 1..@recent.size { @recent[i] == (old @recent)[i - 1] }

  @played += 1
  if game.outcome() == :caught { @caught += 1 }

  @recent.insert(0, Entry(game.party.number, game.party.difficulty, game.book.portrait()))
  @recent.truncate(entries_kept)
}

// What a friend's link asks for. The same number is a different party at another difficulty.
pub data Link { number: CaseNumber, difficulty: Difficulty }

// What may be shown of each recent case, while a link's own is still to be played.
pub fn Casebook.cards(self, link: Link?) -> List<Entry?> {
  // No card has the linked case's party, and so none gives its thief away.
  claim every card in result {
    if card is some(entry) and link is some(unplayed) {
      entry.number != unplayed.number or entry.difficulty != unplayed.difficulty
    }
  }

  // Every case keeps its place, and only the linked one is hidden.
  claim result.size == @recent.size
  claim every i, entry in @recent {
    result[i] == some(entry) or (result[i] is none and link == some(entry.link()))
  }

  @recent.map(entry => if link == some(entry.link()) { none } else { some(entry) })
}

fn Entry.link(self) -> Link { Link { number: @number, difficulty: @difficulty } }
