// The witness's drafts. A draft is never erased or drawn over, so going back to one is exact. Like
// the variations, this file knows nothing of the party.
import ./face { Face, Feature, Level, plain_face }
import ./portrait { Portrait, plain_portrait }
import ./variations { has_offers, offer_count, planned_rounds, variations }

// How a draft came about.
pub type Origin = start | picked | adjusted(Feature) | switched(Feature)

// `parent` is the draft that this one was made from, and `round` counts the picks that led to it.
// `last_drawn` has the level that each feature had most recently, which a blank comes back at.
pub data Draft { portrait: Portrait, last_drawn: Face, origin: Origin, parent: Size, round: Int }

pub type Offer = Int where 0 <= it < offer_count

pub type Move =
  | pick(Offer)
  | keep_mine
  | deal_again
  | adjust(Feature, Level)
  | switch(Feature)
  | turn_to(draft: Size)
  | go_back

pub type Sketchbook {
  pub readonly drafts: List<Draft>,
  pub readonly open_at: Size,
  seed: u32,

  // How many times the witness has asked for six more, in each round.
  redeals: Map<Int, Int>,
}
  claim @open_at < @drafts.size
  claim @drafts[0] == first_draft
  claim every i in 1..@drafts.size { @drafts[i].parent < i }
  claim every draft in @drafts {
    draft.parent < @drafts.size
      and draft.last_drawn == draft.portrait.filled_from(@drafts[draft.parent].last_drawn)
  }

const first_draft = Draft {
  portrait: plain_portrait,
  last_drawn: plain_face,
  origin: :start,
  parent: 0,
  round: 0,
}

pub fn Sketchbook.new(seed: u32) -> Sketchbook {
  claim result.drafts.size == 1 and result.portrait() == plain_portrait

  Sketchbook { drafts: [first_draft], open_at: 0, seed, redeals: Map() }
}

pub fn Sketchbook.portrait(self) -> Portrait { @drafts[@open_at].portrait }

pub fn Sketchbook.round(self) -> Int { @drafts[@open_at].round }

pub fn Sketchbook.has_done_rounds(self) -> Bool { @round() >= planned_rounds }

pub fn Sketchbook.can_go_back(self) -> Bool { @open_at != 0 }

pub fn Sketchbook.has_offers(self) -> Bool { has_offers(@portrait(), @round()) }

pub fn Sketchbook.offers(self) -> List<Portrait> {
  // The offers vary the open draft, in its own round.
  claim any seed: Int {
    result == variations(@drafts[@open_at].portrait, @drafts[@open_at].round, seed)
  }

  variations(@portrait(), @round(), @seed + (@redeals.get(@round()) else 0))
}

pub fn Sketchbook.apply(edit self, move: Move) {
  spec before = old self

  // No move ever changes or loses a draft.
  claim @drafts.size >= before.drafts.size
  claim every i, draft in before.drafts { @drafts[i] == draft }

  claim @portrait() == match move {
    :pick(offer) if before.has_offers() => before.offers()[offer]
    :switch(feature) if before.portrait().can_switch(feature) =>
      before.portrait().switched(feature, before.drafts[before.open_at].last_drawn.level(feature))
    :pick(_) | :switch(_) | :keep_mine | :deal_again => before.portrait()
    :adjust(feature, level) => before.portrait().adjusted(feature, level)
    :turn_to(draft) if draft < before.drafts.size => before.drafts[draft].portrait
    :turn_to(_) => before.portrait()
    :go_back => before.drafts[before.drafts[before.open_at].parent].portrait
  }

  // A change adds one draft, which records where it came from and how. Other moves add none.
  claim @drafts.size == before.drafts.size + if makes_a_draft(before, move) { 1 } else { 0 }
  claim if makes_a_draft(before, move) {
    @drafts[@open_at].parent == before.open_at and match move {
      :adjust(feature, _) =>
        @drafts[@open_at].origin == :adjusted(feature) and @round() == before.round()
      :switch(feature) =>
        @drafts[@open_at].origin == :switched(feature) and @round() == before.round()
      else => @drafts[@open_at].origin == :picked and @round() == before.round() + 1
    }
  }

  claim @open_at == match move {
    :go_back => before.drafts[before.open_at].parent
    :turn_to(draft) if draft < before.drafts.size => draft
    else => if makes_a_draft(before, move) { before.drafts.size } else { before.open_at }
  }

  match move {
    :pick(offer) => if @has_offers() { @add(@offers()[offer], :picked, @round() + 1) }
    :keep_mine => @add(@portrait(), :picked, @round() + 1)
    :deal_again => if @has_offers() { @redeals.get_or_insert(@round(), 0) += 1 }
    :adjust(feature, level) => {
      adjusted = @portrait().adjusted(feature, level)
      if adjusted != @portrait() { @add(adjusted, :adjusted(feature), @round()) }
    }
    :switch(feature) => if @portrait().can_switch(feature) {
      level = @drafts[@open_at].last_drawn.level(feature)
      @add(@portrait().switched(feature, level), :switched(feature), @round())
    }
    :turn_to(draft) => if draft < @drafts.size { @open_at = draft }
    :go_back => @open_at = @drafts[@open_at].parent
  }
}

spec fn makes_a_draft(book: Sketchbook, move: Move) -> Bool {
  match move {
    :pick(_) => book.has_offers()
    :keep_mine => true
    :switch(feature) => book.portrait().can_switch(feature)
    :adjust(feature, level) => book.portrait().level(feature) is some(drawn) and drawn != level
    else => false
  }
}

fn Sketchbook.add(edit self, take portrait: Portrait, origin: Origin, round: Int) {
  last_drawn = portrait.filled_from(@drafts[@open_at].last_drawn)
  @drafts.push(Draft { portrait, last_drawn, origin, parent: @open_at, round })
  @open_at = @drafts.size - 1
}

// Returns the drafts that the open one grew out of, from the first to itself.
pub fn Sketchbook.lineage(self) -> List<Size> {
  claim result.first() == some(0) and result.last() == some(@open_at)
  claim every draft in result { draft < @drafts.size }
  claim every i in 1..result.size {
    @drafts[result[i]].parent == result[i - 1] and result[i] != 0
  }

  var line: List<Size> = [@open_at], at = @open_at
  while at != 0 {
    invariant line.first() == some(@open_at) and line.last() == some(at)
    invariant every i in 1..line.size {
      @drafts[line[i - 1]].parent == line[i] and line[i - 1] != 0
    }

    at = @drafts[at].parent
    line.push(at)
  }

  line.reversed()
}

// Returns the sketchbook as a move would leave it.
pub fn Sketchbook.after(self, move: Move) -> Sketchbook {
  var next = self
  next.apply(move)
  next
}

// Going back straight after a pick, "Mine is closer", an adjustment or a switch returns to the same
// draft, with the same portrait, round and faces on offer.
pub proof fn going_back_undoes_a_change(book: Sketchbook, move: Move) {
  spec changed = book.after(move)
  spec restored = changed.after(:go_back)
  claim if makes_a_draft(book, move) {
    restored.open_at == book.open_at
      and restored.portrait() == book.portrait()
      and restored.round() == book.round()
      and restored.offers() == book.offers()
  }
}

// A blank comes back at the level that it had, whatever else was changed while it was blank.
pub proof fn switching_twice_brings_a_level_back(
  book: Sketchbook,
  feature: Feature,
  between: Move,
) {
  require not book.portrait().is_blank(feature) and book.portrait().can_switch(feature)
  require between is not :go_back | :turn_to(_) and between != :switch(feature)

  spec blanked = book.after(:switch(feature)).after(between)
  claim blanked.portrait().is_blank(feature)
  claim blanked.after(:switch(feature)).portrait().level(feature) == book.portrait().level(feature)
}
