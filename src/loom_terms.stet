// The terms that the loom's claims use. None of this runs.
part of loom

pub spec fn Loom.has_seated(self, name: Str) -> Bool {
  (@current_match is some(current) and current.weavers.has(name))
    or (@latest is some(game)
      and game.moves_made() < 12
      and any weaver in game.weavers { weaver.name == name })
}

// This is 0 when no panel is under way.
spec fn Loom.moves_left(self) -> Int {
  if @latest is some(game) { 12 - game.moves_made() } else { 0 }
}

spec fn Loom.continues(self, earlier: Loom) -> Bool {
  @latest is some(game) and earlier.latest is some(earlier_game) and game.continues(earlier_game)
}

spec fn Loom.waits_only_for_line(self) -> Bool {
  if @latest is some(game) and game.moves_made() < 12 { @line.has(game.mover().name) } else { true }
}

// The seconds until the panel is finished, if every turn takes as long as it may.
spec fn Loom.longest_wait(self) -> Int {
  if @moves_left() == 0 { 0 } else { @seconds_left + 120 * (@moves_left() - 1) }
}

// ## Moves

spec fn Loom.is_mover(self, name: Str) -> Bool {
  @latest is some(game) and game.moves_made() < 12 and game.mover().name == name
}

spec fn Loom.may_draft(self, name: Str, card: Text) -> Bool {
  @is_mover(name) and @latest is some(game) and game.moves_made() < 6 and game.market.has(card)
}

spec fn Loom.may_weave(self, name: Str, card: Text) -> Bool {
  @is_mover(name)
    and @latest is some(game)
    and game.moves_made() >= 6
    and game.mover().hand.has(card)
}

spec fn Loom.has_drafted(self, earlier: Loom, card: Text) -> Bool {
  @latest is some(game)
    and earlier.latest is some(earlier_game)
    and game.weavers.get(earlier_game.seat_to_move()) is some(weaver)
    and weaver.hand == earlier_game.mover().hand + [card]
}

spec fn Loom.has_woven(self, earlier: Loom, card: Text) -> Bool {
  @latest is some(game)
    and earlier.latest is some(earlier_game)
    and game.fabric.rows.get(earlier_game.fabric.rows.size) == earlier_game.threading.row_for(card)
    and game.weavers.get(earlier_game.seat_to_move()) is some(weaver)
    and if earlier.waits_only_for_line() { weaver.hand.size == earlier_game.mover().hand.size - 1 }
}

// Each weaver who is in `line` has the hand that they had.
spec fn spares_line(before: Panel, after: Panel, line: [Text]) -> Bool {
  every seat, weaver in before.weavers {
    if line.has(weaver.name) { after.weavers.get(seat) == weaver }
  }
}

// Each weaver who was in line, apart from `actor`, has the hand that they had.
spec fn Loom.spares_others_in_line(self, earlier: Loom, actor: Str) -> Bool {
  @latest is some(game)
    and earlier.latest is some(earlier_game)
    and every seat, weaver in earlier_game.weavers {
      if weaver.name != actor and earlier.line.has(weaver.name) { game.weavers.get(seat) == weaver }
    }
}

spec fn Loom.has_new_panel_for(self, names: [Text]) -> Bool {
  @latest is some(game)
    and game.moves_made() == 0
    and game.weavers.size == names.size
    and every seat, weaver in game.weavers { weaver.name == names[seat] }
}

// No move has been made for a weaver who is in `line`, since the first moves go in seat order.
spec fn awaits_line(game: Panel, line: [Text]) -> Bool {
  every seat, weaver in game.weavers {
    if line.has(weaver.name) { game.moves_made() <= seat }
  }
}

spec fn Loom.has_just_begun(self) -> Bool {
  @latest is some(game) and game.moves_made() < 3 and awaits_line(game, @line)
}

spec fn Loom.has_begun_panel(self, earlier: Loom) -> Bool {
  @has_just_begun()
    and @waits_only_for_line()
    and @seconds_left == 120
    and @line == earlier.line
    and identical(@totals, earlier.totals)
}

// ## The line and the totals

spec fn has_no_repeats(names: [Text]) -> Bool {
  every later in 0..names.size {
    every earlier in 0..later { names[earlier] != names[later] }
  }
}

spec fn Loom.has_same_line_members(self, earlier: Loom) -> Bool {
  every name: Text { @line.has(name) == earlier.line.has(name) }
}

// The line has lost `name`, if it was there, and nobody else has joined or left.
spec fn Loom.has_dropped(self, earlier: Loom, name: Str) -> Bool {
  every other: Text {
    @line.has(other) == (other != name and earlier.line.has(other))
  }
}

spec fn has_points_added(before: Map<Text, Int>, after: Map<Text, Int>, game: Panel) -> Bool {
  every name: Text {
    after.has(name) == before.has(name)
      and if before.has(name) { after[name] == before[name] + points_for(game, name) }
  }
}

// Each total is what it was, or 0 if it's new, plus the points from a panel that has just ended.
spec fn Loom.has_totals_after(self, earlier: Loom) -> Bool {
  every name, total in @totals {
    earned = if earlier.moves_left() > 0 and @moves_left() == 0 and @latest is some(game) {
      points_for(game, name)
    } else {
      0
    }

    total == (earlier.totals.get(name) else 0) + earned
  }
}

// ## Matches

spec fn Loom.is_in_break(self) -> Bool { @current_match is not none and @moves_left() == 0 }

spec fn Loom.has_two_weavers_in_line(self) -> Bool {
  @current_match is some(current) and @line.count(name => current.weavers.has(name)) >= 2
}

spec fn Loom.may_start_match(self, name: Str, rounds: Int) -> Bool {
  @current_match is none
    and @moves_left() == 0
    and @line.has(name)
    and @line.size >= 2
    and (rounds == 1 or @line.size <= 3)
}

// With the most panels, a match is over within 220 minutes.
spec fn Loom.has_new_match_for(self, names: [Text], rounds: Int) -> Bool {
  @current_match is some(current)
    and current.is_fresh()
    and current.weavers == names
    and current.panel_count == rounds * names.size
    and @has_just_begun()
    and @longest_match_wait() <= 220 * 60
}

spec fn Loom.may_cut_break_short(self, name: Str) -> Bool {
  @is_in_break()
    and @current_match is some(current)
    and current.weavers.has(name)
    and @line.has(name)
    and @has_two_weavers_in_line()
}

spec fn Loom.has_ended_break(self, earlier: Loom) -> Bool {
  @has_same_line_members(earlier)
    and if earlier.has_two_weavers_in_line() {
      @current_match == earlier.current_match and @has_just_begun()
    } else {
      @current_match is none and @latest == earlier.latest
    }
}

// `next` is this loom's match, with the scores of the panel that's on it.
spec fn Loom.is_followed_by(self, next: Match) -> Bool {
  @current_match is some(current) and @latest is some(game) and next.follows(current, game)
}

// The panel that's on show has been added to the earlier match, or else it was that match's last.
spec fn Loom.has_recorded_panel(self, earlier: Loom) -> Bool {
  if earlier.current_match is some(before) and before.panels_finished + 1 < before.panel_count {
    @current_match is some(after) and @latest is some(game) and after.follows(before, game)
  } else {
    @current_match is none
  }
}

// A match begins with no points, and then changes only as a panel is finished or a break ends it.
spec fn Loom.has_match_after(self, earlier: Loom) -> Bool {
  if earlier.moves_left() > 0 {
    if @moves_left() == 0 {
      @has_recorded_panel(earlier)
    } else {
      @current_match == earlier.current_match
    }
  } else if @current_match is some(current) {
    if earlier.current_match is some(before) { current == before } else { current.is_fresh() }
  } else {
    not earlier.has_two_weavers_in_line()
  }
}

// The seconds until the match is over, if every turn and break takes as long as it may.
spec fn Loom.longest_match_wait(self) -> Int {
  current = @current_match else return 0
  later_panels = current.panel_count - current.panels_finished - 1
  this_panel = if @moves_left() == 0 { @seconds_left + 24 * 60 } else { @longest_wait() }
  this_panel + later_panels * (30 + 24 * 60)
}
