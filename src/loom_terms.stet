// The terms that the loom's claims use. None of this runs.
part of loom

pub spec fn Loom.has_seated(self, name: Str) -> Bool {
  (@current_match is some(current) and current.weavers.has(name))
    or (@latest is some(game)
      and game.moves_made() < 12
      and any weaver in game.weavers { weaver.name == name })
}

// This is 0 when the loom is free.
spec fn Loom.moves_left(self) -> Int {
  if @latest is some(game) { 12 - game.moves_made() } else { 0 }
}

spec fn Loom.continues(self, earlier: Loom) -> Bool {
  @latest is some(game) and earlier.latest is some(earlier_game) and game.continues(earlier_game)
}

spec fn Loom.waits_only_for_line(self) -> Bool {
  if @latest is some(game) and game.moves_made() < 12 { @line.has(game.mover().name) } else { true }
}

// The seconds until the loom is free, if every turn takes as long as it may.
spec fn Loom.longest_wait(self) -> Int {
  if @moves_left() == 0 { 0 } else { @seconds_left + 120 * (@moves_left() - 1) }
}

// ## Moves

spec fn Loom.is_mover(self, name: Str) -> Bool {
  @latest is some(game) and game.moves_made() < 12 and game.mover().name == name
}

spec fn Loom.may_draft(self, name: Str, card: Text) -> Bool {
  @is_mover(name) and @latest is some(game) and game.moves_made() < 6 and game.market.has(card)
}

spec fn Loom.may_weave(self, name: Str, card: Text) -> Bool {
  @is_mover(name)
    and @latest is some(game)
    and game.moves_made() >= 6
    and game.mover().hand.has(card)
}

spec fn Loom.has_drafted(self, earlier: Loom, card: Text) -> Bool {
  @latest is some(game)
    and earlier.latest is some(earlier_game)
    and game.weavers.get(earlier_game.seat_to_move()) is some(weaver)
    and weaver.hand == earlier_game.mover().hand + [card]
}

spec fn Loom.has_woven(self, earlier: Loom, card: Text) -> Bool {
  @latest is some(game)
    and earlier.latest is some(earlier_game)
    and game.fabric.rows.get(earlier_game.fabric.rows.size) == earlier_game.threading.row_for(card)
    and game.weavers.get(earlier_game.seat_to_move()) is some(weaver)
    and if earlier.waits_only_for_line() { weaver.hand.size == earlier_game.mover().hand.size - 1 }
}

// Each weaver who is in `line` has the hand that they had.
spec fn spares_line(before: Panel, after: Panel, line: [Text]) -> Bool {
  every seat, weaver in before.weavers {
    if line.has(weaver.name) { after.weavers.get(seat) == weaver }
  }
}

// Each weaver who was in line, apart from `actor`, has the hand that they had.
spec fn Loom.spares_others_in_line(self, earlier: Loom, actor: Str) -> Bool {
  @latest is some(game)
    and earlier.latest is some(earlier_game)
    and every seat, weaver in earlier_game.weavers {
      if weaver.name != actor and earlier.line.has(weaver.name) { game.weavers.get(seat) == weaver }
    }
}

spec fn Loom.has_new_panel_for(self, names: [Text]) -> Bool {
  @latest is some(game)
    and game.moves_made() == 0
    and game.weavers.size == names.size
    and every seat, weaver in game.weavers { weaver.name == names[seat] }
}

// ## The line and the totals

spec fn has_no_repeats(names: [Text]) -> Bool {
  every later in 0..names.size {
    every earlier in 0..later { names[earlier] != names[later] }
  }
}

// The line has lost `name`, if it was there, and nobody else has joined or left.
spec fn Loom.has_dropped(self, earlier: Loom, name: Str) -> Bool {
  every other: Text {
    @line.has(other) == (other != name and earlier.line.has(other))
  }
}

spec fn points_for(game: Panel, name: Str) -> Int {
  opaque
  if game.phase() is :finished and game.seat_of(name) is some(seat) {
    score.for_seat(game, seat).points
  } else {
    0
  }
}

spec fn has_points_added(before: Map<Text, Int>, after: Map<Text, Int>, game: Panel) -> Bool {
  every name: Text {
    after.has(name) == before.has(name)
      and if before.has(name) { after[name] == before[name] + points_for(game, name) }
  }
}

// Each total is what it was, or 0 if it's new, plus the points from a panel that has just ended.
spec fn Loom.has_totals_after(self, earlier: Loom) -> Bool {
  every name, total in @totals {
    earned = if earlier.moves_left() > 0 and @moves_left() == 0 and @latest is some(game) {
      points_for(game, name)
    } else {
      0
    }

    total == (earlier.totals.get(name) else 0) + earned
  }
}
