// The cases that have been played in this browser.
import json { Json }
import ./face { Face }
import ./game { Game }
import ./party { CaseNumber, Difficulty }

const entries_kept = 6

// The thief and the outcome can be worked out again from these.
pub data Entry { number: CaseNumber, difficulty: Difficulty, portrait: Face }
pub Entry is Json

// `recent` has the newest first. The counts include older cases too.
pub data Casebook { played: Size = 0, caught: Size = 0, recent: List<Entry> = [] }
pub Casebook is Json

pub fn Casebook.file(edit self, game: Game) {
  @played += 1
  if game.outcome() == :caught { @caught += 1 }

  party = game.party
  @recent.insert(0, Entry {
    number: party.number,
    difficulty: party.difficulty,
    portrait: game.book.portrait(),
  })

  @recent.truncate(entries_kept)
}
