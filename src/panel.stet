// One panel, from the draft to the last row. Only this module can read the secret motifs.
import random
import ./cards { Card, Threading }
import ./cloth { Cloth }
import ./motifs { Motif }

// Six rows can be shared equally by one, two or three weavers. A longer panel almost always holds.
pub const row_count = 6
pub const max_weavers = 3
const market_size = row_count + 3

pub type Phase = drafting | weaving | finished
pub type IllegalMove = wrong_phase | out_of_turn | no_such_card

// All that's left to chance. The motifs go to the seats in order.
pub data Deal { threading: Threading, market: List<Card>, motifs: List<Motif> }

pub fn deal(seed: u64) -> Deal {
  var rng = random.new(seed)
  Deal {
    threading: Threading.all[rng.below(Threading.all.size)],
    market: rng.sample(cards.deck(), market_size).sorted(),
    motifs: rng.sample(Motif.all, max_weavers),
  }
}

pub data Weaver { name: Text, hand: List<Card> = [] }

// A weaver's position in `weavers` is their seat.
pub type Panel {
  pub readonly threading: Threading,
  pub readonly market: List<Card>,
  pub readonly weavers: List<Weaver>,
  pub readonly cards_drafted: Size = 0,
  pub readonly fabric: Cloth = Cloth.new(),
  motifs: List<Motif>,
}
  claim 1 <= @weavers.size <= 3 and @weavers.size <= @motifs.size
  // Six cards are drafted, and only then are six rows woven.
  claim @cards_drafted <= 6 and @fabric.rows.size <= if @cards_drafted == 6 { 6 } else { 0 }
  // No card is missing, so there's always one to play.
  claim @market.size + @cards_drafted >= 6
  claim every seat, weaver in @weavers {
    weaver.hand.size == cards_held(@weavers.size, seat, @cards_drafted + @fabric.rows.size)
  }
  // **Rows already woven never change.**
  claim every method {
    @fabric.rows.size >= old @fabric.rows.size
      and @fabric.rows[..old @fabric.rows.size] == old @fabric.rows
  }
  // Nor do the seats, the motifs or the threading.
  claim every method { @has_same_setup(old self) }

pub spec fn Panel.moves_made(self) -> Int { @cards_drafted + @fabric.rows.size }

// The seat that makes each of a panel's twelve moves, as NOTES.md gives them.
spec fn turn_order(weaver_count: Int) -> [Int] {
  match weaver_count {
    1 => [0, 0, 0, 0, 0, 0, 0, 0, 0, 0, 0, 0]
    2 => [0, 1, 1, 0, 0, 1, 0, 1, 0, 1, 0, 1]
    else => [0, 1, 2, 2, 1, 0, 0, 1, 2, 0, 1, 2]
  }
}

spec fn cards_held(weaver_count: Int, seat: Int, moves_made: Int) -> Int {
  order = turn_order(weaver_count)
  range_list(0, 12).sum(move => if move >= moves_made or order[move] != seat {
    0
  } else if move < 6 {
    1
  } else {
    -1
  })
}

spec fn Panel.has_same_setup(self, other: Panel) -> Bool {
  @threading == other.threading
    and @motifs == other.motifs
    and @weavers.size == other.weavers.size
    and every seat, weaver in @weavers { weaver.name == other.weavers[seat].name }
}

// This is the same panel as `earlier`, perhaps after some more moves.
pub spec fn Panel.continues(self, earlier: Panel) -> Bool {
  @has_same_setup(earlier)
    and @moves_made() >= earlier.moves_made()
    and earlier.fabric.rows.is_prefix_of(@fabric.rows)
}

// The two panels are the same, except perhaps for their motifs.
pub spec fn Panel.looks_like(self, other: Panel) -> Bool {
  @threading == other.threading
    and @market == other.market
    and @weavers == other.weavers
    and @cards_drafted == other.cards_drafted
    and @fabric == other.fabric
}

pub spec fn Panel.differs_only_in_motif(self, other: Panel, owner: Str) -> Bool {
  @looks_like(other) and every seat, weaver in @weavers {
    weaver.name == owner or @motifs[seat] == other.motifs[seat]
  }
}

// The weavers are as they were, except that the one who was to move now has this hand.
spec fn Panel.has_given_mover(self, hand: [Card], earlier: Panel) -> Bool {
  @weavers == earlier.weavers.with_item_at(earlier.seat_to_move(), Weaver {
    name: earlier.mover().name,
    hand,
  })
}

pub fn Panel.new(names: [Text], dealt: Deal) -> Panel {
  require 1 <= names.size <= max_weavers, names.size <= dealt.motifs.size
  require dealt.market.size >= row_count
  claim result.threading == dealt.threading and result.market == dealt.market
  claim result.cards_drafted == 0 and result.fabric.rows.is_empty()
  claim result.weavers == names.map(name => Weaver { name }) and result.motifs == dealt.motifs

  Panel {
    threading: dealt.threading,
    market: dealt.market,
    weavers: names.map(name => Weaver { name }),
    motifs: dealt.motifs,
  }
}

pub fn Panel.phase(self) -> Phase {
  claim (result is :drafting) == (@moves_made() < 6)
  claim (result is :finished) == (@moves_made() == 12)

  if @cards_drafted < row_count { return :drafting }
  if @fabric.rows.size < row_count { :weaving } else { :finished }
}

pub fn Panel.seat_of(self, name: Str) -> Size? {
  claim (result is none) == every weaver in @weavers { weaver.name != name }
  claim if result is some(seat) { seat < @weavers.size and @weavers[seat].name == name }

  @weavers.find_where(weaver => weaver.name == name)
}

pub fn Panel.seat_for_row(self, row: Size) -> Size { row % @weavers.size }

// The draft goes along the seats and back again, and the weaving goes round them.
pub fn Panel.seat_to_move(self) -> Size {
  claim result < @weavers.size
  claim if @moves_made() < 12 { result == turn_order(@weavers.size)[@moves_made()] }

  if @phase() is not :drafting { return @seat_for_row(@fabric.rows.size) }
  (round, step) = (@cards_drafted / @weavers.size, @cards_drafted % @weavers.size)
  if round % 2 == 0 { step } else { @weavers.size - 1 - step }
}

pub fn Panel.mover(self) -> read Weaver {
  claim result == @weavers[@seat_to_move()]
  claim if @phase() is :weaving { not result.hand.is_empty() }

  @weavers[@seat_to_move()]
}

pub fn Panel.draft(edit self, name: Str, card: Card) fails IllegalMove {
  claim succeeds
    == (old @phase() is :drafting and old @mover().name == name and old @market.has(card))
  claim if fails { identical(self, old self) }
  claim if succeeds {
    @weavers[old @seat_to_move()].hand == old @mover().hand + [card]
  }

  claim if succeeds { is_permutation(@market + [card], old @market) }
  claim if succeeds { @cards_drafted == old @cards_drafted + 1 }
  claim if succeeds { @has_given_mover(old @mover().hand + [card], old self) }
  claim if succeeds and old @market.find(card) is some(at) { @market == (old @market).without(at) }
  claim @fabric == old @fabric

  if @phase() is not :drafting { fail IllegalMove.wrong_phase }
  if @mover().name != name { fail IllegalMove.out_of_turn }
  at = @market.find(card) else fail IllegalMove.no_such_card
  seat = @seat_to_move()
  @weavers[seat].hand.push(@market.remove(at))
  @cards_drafted += 1
}

pub fn Panel.weave(edit self, name: Str, card: Card) fails IllegalMove {
  claim succeeds
    == (old @phase() is :weaving and old @mover().name == name and old @mover().hand.has(card))
  claim if fails { identical(self, old self) }
  claim if succeeds {
    @fabric.rows == old @fabric.rows + [@threading.row_for(card)]
  }

  claim if succeeds {
    is_permutation(@weavers[old @seat_to_move()].hand + [card], old @mover().hand)
  }

  claim if succeeds and old @mover().hand.find(card) is some(at) {
    @has_given_mover((old @mover().hand).without(at), old self)
  }

  claim @market == old @market and @cards_drafted == old @cards_drafted

  if @phase() is not :weaving { fail IllegalMove.wrong_phase }
  if @mover().name != name { fail IllegalMove.out_of_turn }
  seat = @seat_to_move()
  at = @weavers[seat].hand.find(card) else fail IllegalMove.no_such_card
  _ = @weavers[seat].hand.remove(at)
  @fabric.weave(@threading.row_for(card))
}

// Returns a seat's motif, if the viewer may see it. With no viewer, it's for everyone's eyes.
pub fn Panel.motif(self, seat: Size, viewer: Str?) -> Motif? {
  require seat < @weavers.size

  // **A motif is secret until the panel is finished.**
  claim (result is not none) == (@phase() is :finished or viewer == @weavers[seat].name)
  claim if result is some(motif) { motif == @motifs[seat] }

  if @phase() is :finished or viewer == @weavers[seat].name { @motifs[seat] } else { none }
}
