// The witness's drafts. A draft is never erased or drawn over, so going back to one is exact. Like
// the variations, this file knows nothing of the party.
import ./face { Feature, Level }
import ./portrait { Portrait, plain_portrait }
import ./variations { offer_count, planned_rounds, variations }

// How a draft came about.
pub type Origin = blank | picked | adjusted(Feature)

// `parent` is the draft that this one was made from, and `round` counts the picks that led to it.
pub data Draft { portrait: Portrait, origin: Origin, parent: Size, round: Int }

pub type Offer = Int where 0 <= it < offer_count

pub type Move =
  | pick(Offer)
  | keep_mine
  | deal_again
  | adjust(Feature, Level)
  | turn_to(draft: Size)
  | go_back

pub type Sketchbook {
  pub readonly drafts: List<Draft>,
  pub readonly open_at: Size,
  seed: u32,

  // How many times the witness has asked for six more, in each round.
  redeals: Map<Int, Int>,
}
  claim @open_at < @drafts.size
  claim @drafts[0] == first_draft
  claim every i in 1..@drafts.size { @drafts[i].parent < i }

const first_draft = Draft { portrait: plain_portrait, origin: :blank, parent: 0, round: 0 }

pub fn Sketchbook.new(seed: u32) -> Sketchbook {
  claim result.drafts.size == 1 and result.portrait() == plain_portrait

  Sketchbook { drafts: [first_draft], open_at: 0, seed, redeals: Map() }
}

pub fn Sketchbook.portrait(self) -> Portrait { @drafts[@open_at].portrait }

pub fn Sketchbook.round(self) -> Int { @drafts[@open_at].round }

pub fn Sketchbook.has_done_rounds(self) -> Bool { @round() >= planned_rounds }

pub fn Sketchbook.can_go_back(self) -> Bool { @open_at != 0 }

pub fn Sketchbook.offers(self) -> List<Portrait> {
  // The offers vary the open draft, in its own round.
  claim any seed: Int {
    result == variations(@drafts[@open_at].portrait, @drafts[@open_at].round, seed)
  }

  variations(@portrait(), @round(), @seed + (@redeals.get(@round()) else 0))
}

pub fn Sketchbook.apply(edit self, move: Move) {
  spec before = old self

  // No move ever changes or loses a draft.
  claim @drafts.size >= before.drafts.size
  claim every i, draft in before.drafts { @drafts[i] == draft }

  claim @portrait() == match move {
    :pick(offer) => before.offers()[offer]
    :keep_mine | :deal_again => before.portrait()
    :adjust(feature, level) => before.portrait().adjusted(feature, level)
    :turn_to(draft) if draft < before.drafts.size => before.drafts[draft].portrait
    :turn_to(_) => before.portrait()
    :go_back => before.drafts[before.drafts[before.open_at].parent].portrait
  }

  // A change adds one draft, which records where it came from and how. Other moves add none.
  claim @drafts.size == before.drafts.size + if makes_a_draft(before, move) { 1 } else { 0 }
  claim if makes_a_draft(before, move) {
    @drafts[@open_at].parent == before.open_at
      and if move is :adjust(feature, _) {
        @drafts[@open_at].origin == :adjusted(feature) and @round() == before.round()
      } else {
        @drafts[@open_at].origin == :picked and @round() == before.round() + 1
      }
  }

  claim @open_at == match move {
    :go_back => before.drafts[before.open_at].parent
    :turn_to(draft) if draft < before.drafts.size => draft
    else => if makes_a_draft(before, move) { before.drafts.size } else { before.open_at }
  }

  match move {
    :pick(offer) => @add(@offers()[offer], :picked, @round() + 1)
    :keep_mine => @add(@portrait(), :picked, @round() + 1)
    :deal_again => @redeals.get_or_insert(@round(), 0) += 1
    :adjust(feature, level) => {
      adjusted = @portrait().adjusted(feature, level)
      if adjusted != @portrait() { @add(adjusted, :adjusted(feature), @round()) }
    }
    :turn_to(draft) => if draft < @drafts.size { @open_at = draft }
    :go_back => @open_at = @drafts[@open_at].parent
  }
}

spec fn makes_a_draft(book: Sketchbook, move: Move) -> Bool {
  match move {
    :pick(_) | :keep_mine => true
    :adjust(feature, level) => book.portrait().level(feature) is some(drawn) and drawn != level
    else => false
  }
}

fn Sketchbook.add(edit self, take portrait: Portrait, origin: Origin, round: Int) {
  @drafts.push(Draft { portrait, origin, parent: @open_at, round })
  @open_at = @drafts.size - 1
}

// Returns the drafts that the open one grew out of, from the first to itself.
pub fn Sketchbook.lineage(self) -> List<Size> {
  claim result.first() == some(0) and result.last() == some(@open_at)
  claim every draft in result { draft < @drafts.size }
  claim every i in 1..result.size {
    @drafts[result[i]].parent == result[i - 1] and result[i] != 0
  }

  var line: List<Size> = [@open_at], at = @open_at
  while at != 0 {
    invariant line.first() == some(@open_at) and line.last() == some(at)
    invariant every i in 1..line.size {
      @drafts[line[i - 1]].parent == line[i] and line[i - 1] != 0
    }

    at = @drafts[at].parent
    line.push(at)
  }

  line.reversed()
}

// This lets a claim speak of what a move would do.
pub fn Sketchbook.after(self, move: Move) -> Sketchbook {
  var next = self
  next.apply(move)
  next
}

// Going back straight after a pick, "Mine is closer" or an adjustment returns to the same draft,
// with the same portrait, round and six faces on offer.
pub proof fn going_back_undoes_a_change(book: Sketchbook, move: Move) {
  spec changed = book.after(move)
  spec restored = changed.after(:go_back)
  claim if makes_a_draft(book, move) {
    restored.open_at == book.open_at
      and restored.portrait() == book.portrait()
      and restored.round() == book.round()
      and restored.offers() == book.offers()
  }
}
