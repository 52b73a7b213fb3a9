// The cases that have been played in this browser.
import json { Json }
import ./face { Face }
import ./game { Game }
import ./party { CaseNumber, Difficulty }

const entries_kept = 6

// The thief and the outcome can be worked out again from these.
pub data Entry { number: CaseNumber, difficulty: Difficulty, portrait: Face }
pub Entry is Json

// `recent` has the newest first. The counts include older cases too.
pub data Casebook { played: Size = 0, caught: Size = 0, recent: List<Entry> = [] }
pub Casebook is Json

pub fn Casebook.file(edit self, game: Game) {
  claim @played == old @played + 1
  claim @caught
    == old @caught + if game.finding().accused() == some(game.party.thief) { 1 } else { 0 }

  // The case goes on top, and only the oldest of six makes way for it.
  claim @recent.size == min(old @recent.size + 1, 6)
  claim @recent[0].number == game.party.number and @recent[0].difficulty == game.party.difficulty
  claim @recent[0].portrait == game.book.portrait()
  claim every i in 1..@recent.size { @recent[i] == (old @recent)[i - 1] }

  @played += 1
  if game.outcome() == :caught { @caught += 1 }

  party = game.party
  @recent.insert(0, Entry {
    number: party.number,
    difficulty: party.difficulty,
    portrait: game.book.portrait(),
  })

  @recent.truncate(entries_kept)
}
