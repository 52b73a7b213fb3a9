// One case, from the glimpse at the door to the accusation.
import ./detective { Clue, Finding }
import ./face { Face, Feature, Level }
import ./party { Coloring, Party }
import ./portrait { Portrait }
import ./sketchbook { Move, Sketchbook }

pub type Stage = glimpse | sketching | handed_in

// A `press` is a key that has moved a slider to a level.
pub type Action = lose_sight | sketch(Move) | press(Feature, Level) | end_run | hand_in

// A run of key presses on one slider, and the sketchbook as it was before the first of them.
data Run { feature: Feature, before: Sketchbook }

pub type Game {
  pub readonly party: Party,
  pub readonly book: Sketchbook,
  pub readonly stage: Stage,
  run: Run?,
}
  // A run has added one draft at most, and has changed only its own feature's level.
  claim if @run is some(run) {
    0 <= @book.drafts.size - run.before.drafts.size <= 1
      and (every i, draft in run.before.drafts { @book.drafts[i] == draft })
      and every feature: Feature {
        @book.portrait().level(feature) == run.before.portrait().level(feature)
          or (feature == run.feature
            and not @book.portrait().is_blank(feature)
            and not run.before.portrait().is_blank(feature))
      }
  }

// The seed is for the variations. It has to be drawn afresh, and not worked out from the party.
pub fn Game.new(take party: Party, seed: u32) -> Game {
  claim identical(result.party, party) and identical(result.book, Sketchbook(seed))
  claim result.stage == :glimpse and result.run is none

  Game { party, book: Sketchbook(seed), stage: :glimpse, run: none }
}

// This is the only way to change a Game. An action that comes at the wrong stage does nothing.
pub fn Game.act(edit self, action: Action) {
  // The thief and the lineup are fixed.
  claim identical(@party, old @party)

  // There's no second look, and no touching up once the lineup has been seen.
  claim Int(@stage) >= Int(old @stage)
  claim if old @stage != :sketching { identical(@book, old @book) }

  // An action at its own stage moves the case on to the next, and nothing else moves it.
  claim if old @stage == :glimpse {
    @stage == if action == :lose_sight { Stage.sketching } else { :glimpse }
  }

  claim if old @stage == :sketching {
    @stage == if action == :hand_in { Stage.handed_in } else { :sketching }
  }

  // While sketching, every move is made in the sketchbook, and a press is an adjustment that takes
  // the place of its run's last one. Nothing else touches the sketchbook.
  claim if old @stage == :sketching {
    identical(@book, match action {
      :sketch(move) => (old @book).after(move)
      :press(feature, level) => match old @run {
        some(run) if run.feature == feature => run.before.after(:adjust(feature, level))
        else => (old @book).after(:adjust(feature, level))
      }
      else => old @book
    })
  }

  // A press moves just its own feature of the portrait that's on show.
  claim if old @stage == :sketching and action is :press(feature, level) {
    @book.portrait() == (old @book).portrait().adjusted(feature, level)
  }

  // No draft is ever changed or lost, but for the one that a run has made and is still making.
  claim every i in 0..settled_count(old self) { @book.drafts.get(i) == (old @book).drafts[i] }
  claim settled_count(self) >= settled_count(old self) >= (old @book).drafts.size - 1

  // Anything but a press ends a run.
  claim if action is not :press(_, _) { @run is none }

  ongoing = @run.take()
  match (@stage, action) {
    (:glimpse, :lose_sight) => @stage = :sketching
    (:sketching, :sketch(move)) => @book.apply(move)
    (:sketching, :press(feature, level)) => {
      before = if ongoing is some(run) and run.feature == feature { run.before } else { @book }
      @run = Run { feature, before }
      @book = before.after(:adjust(feature, level))
    }
    (:sketching, :hand_in) => @stage = :handed_in
    else => {}
  }
}

// How many drafts there are, without that of a run that's still going.
spec fn settled_count(game: Game) -> Int {
  if game.run is some(run) { run.before.drafts.size } else { game.book.drafts.size }
}

// What can be seen through the door, and for how long.
pub data Sighting { face: Face, coloring: Coloring, look: Duration }

// All that the screens are given at each stage. The party isn't in it until the portrait is in.
pub type Screen = glimpse(Sighting) | sketching(Sketchbook) | handed_in(Game)

pub fn Game.screen(self) -> Screen {
  claim match result {
    // The guest at the door is the thief, just as they are in the lineup.
    :glimpse(sighting) => @stage == :glimpse
      and sighting.face == @party.faces[@party.thief]
      and sighting.coloring == @party.guests[@party.thief].coloring
      and sighting.look == @party.difficulty.look
    :sketching(book) => @stage == :sketching and identical(book, @book)
    :handed_in(game) => @stage == :handed_in and identical(game, self)
  }

  match @stage {
    :glimpse => :glimpse(Sighting {
      face: @party.thief_face(),
      coloring: @party.guests[@party.thief].coloring,
      look: @party.difficulty.look,
    })
    :sketching => :sketching(@book)
    :handed_in => :handed_in(self)
  }
}

pub fn Game.finding(self) -> Finding {
  claim never panics
  claim terminates

  // It's the open draft that she's shown, and this party that she compares it with.
  claim result == detective.examine(@book.drafts[@book.open_at].portrait, @party.faces)

  detective.examine(@book.portrait(), @party.faces)
}

pub fn Game.drawn_steps_to(self, guest: Size) -> Int {
  require guest < @party.faces.size
  claim result == @book.drafts[@book.open_at].portrait.drawn_steps_to(@party.faces[guest])

  @book.portrait().drawn_steps_to(@party.faces[guest])
}

// Whether a guest is the nearest match, or in a near tie with it.
pub fn Game.is_in_the_running(self, guest: Size) -> Bool {
  require guest < @party.faces.size
  claim result
    == every other in 0..@party.faces.size { @drawn_steps_to(guest) - @drawn_steps_to(other) <= 2 }

  @drawn_steps_to(guest) - @drawn_steps_to(@finding().nearest) <= detective.near_tie
}

// Everyone who's in the running, nearest first, with equals in the order of the lineup.
pub fn Game.front_runners(self) -> List<Size> {
  claim every guest in result { guest < @party.faces.size }
  claim every guest in 0..@party.faces.size { result.has(guest) == @is_in_the_running(guest) }
  claim every i in 1..result.size {
    (@drawn_steps_to(result[i - 1]), result[i - 1]) < (@drawn_steps_to(result[i]), result[i])
  }

  var guests = List<Size>()
  for guest in 0..@party.faces.size {
    invariant every other in guests { other < guest }
    invariant every later in 0..guests.size {
      every earlier in 0..later { guests[earlier] < guests[later] }
    }

    if @is_in_the_running(guest) { guests.push(guest) }
  }

  guests.sorted_by(guest => @drawn_steps_to(guest))
}

pub type Outcome = caught | wrong_guest | too_close

// What the detective would make of a portrait. Only here is her answer compared with the truth.
pub fn outcome_of(portrait: Portrait, party: Party) -> Outcome {
  spec accused = detective.examine(portrait, party.faces).accused()
  claim (result == :caught) == (accused == some(party.thief))
  claim (result == :too_close) == (accused is none)

  // Nobody is told that they caught the thief if their portrait is as much like another guest.
  claim if result == :caught {
    every guest, face in party.faces {
      guest == party.thief
        or portrait.drawn_steps_to(face) > portrait.drawn_steps_to(party.faces[party.thief])
    }
  }

  match detective.examine(portrait, party.faces).accused() {
    some(guest) if guest == party.thief => :caught
    some(_) => :wrong_guest
    none => :too_close
  }
}

pub fn Game.outcome(self) -> Outcome {
  claim (result == :caught) == (@finding().accused() == some(@party.thief))
  claim (result == :too_close) == (@finding().accused() is none)

  outcome_of(@book.portrait(), @party)
}

// The guest whom the clues set against the nearest match. After a false accusation, the interesting
// question is what led Dot away from the thief.
pub fn Game.rival(self) -> Size {
  spec finding = @finding()
  claim result < @party.faces.size and result != finding.nearest
  claim if finding.accused() is some(guest) and guest != @party.thief {
    result == @party.thief
  } else {
    every other in 0..@party.faces.size {
      other == finding.nearest or @drawn_steps_to(result) <= @drawn_steps_to(other)
    }
  }

  if @outcome() == :wrong_guest { @party.thief } else { @finding().runner_up }
}

pub fn Game.clues(self) -> List<Clue> {
  claim every feature: Feature { result.count(clue => clue.feature == feature) == 1 }
  claim result.sum(clue => clue.weight)
    == @drawn_steps_to(@rival()) - @drawn_steps_to(@finding().nearest)

  // No feature is blamed for another's steps, and the clues are in order of weight, but for blanks.
  spec portrait = @book.drafts[@book.open_at].portrait
  claim every clue in result {
    clue.weight
      == portrait.steps_in(clue.feature, @party.faces[@rival()])
        - portrait.steps_in(clue.feature, @party.faces[@finding().nearest])
  }

  claim every clue in result { clue.is_blank == portrait.is_blank(clue.feature) }
  claim detective.is_ranked(result)

  // An accusation is never explained by clues that, taken together, point the other way.
  claim if @finding().accused() is not none { result.sum(clue => clue.weight) > 0 }

  detective.clues(@book.portrait(), @party.faces[@finding().nearest], @party.faces[@rival()])
}

// This lets a claim speak of what an action would do.
fn after(game: Game, action: Action) -> Game {
  var next = game
  next.act(action)
  next
}

// Only a run's last press leaves any trace, so a run of any length is the same as that press alone.
pub proof fn a_press_replaces_the_one_before(
  game: Game,
  feature: Feature,
  first: Level,
  last: Level,
) {
  claim identical(
    after(after(game, :press(feature, first)), :press(feature, last)),
    after(game, :press(feature, last)),
  )
}

// And once it's ended, a run of one press leaves the whole case as a drag to that level does.
pub proof fn a_run_is_one_drag(game: Game, feature: Feature, level: Level) {
  require game.run?.feature != feature

  claim identical(
    after(after(game, :press(feature, level)), :end_run),
    after(game, :sketch(:adjust(feature, level))),
  )
}

// Two witnesses who act alike have the same drafts and the same offers, whoever the thief is, and
// their desks are given just the same things.
pub proof fn sketching_ignores_the_party(one: Game, other: Game, action: Action) {
  require identical(one.book, other.book) and identical(one.run, other.run)
  require one.stage == other.stage

  claim identical(after(one, action).book, after(other, action).book)
  claim identical(after(one, action).run, after(other, action).run)
  claim after(one, action).book.offers() == after(other, action).book.offers()
  claim after(one, action).stage == after(other, action).stage
  claim if one.stage == :sketching { identical(one.screen(), other.screen()) }
}

// The same portrait gets the same finding, whoever the thief is and however it was drawn.
pub proof fn the_detective_sees_only_the_portrait(one: Game, other: Game) {
  require one.book.portrait() == other.book.portrait() and one.party.faces == other.party.faces

  claim one.finding() == other.finding()
}
