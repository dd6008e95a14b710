// The terms that the loom's claims use. None of this runs.
part of loom

pub spec fn Loom.has_seated(self, name: Str) -> Bool {
  @latest is some(game)
    and game.moves_made() < 12
    and any weaver in game.weavers { weaver.name == name }
}

// This is 0 when the loom is free.
spec fn Loom.moves_left(self) -> Int {
  if @latest is some(game) { 12 - game.moves_made() } else { 0 }
}

spec fn Loom.continues(self, earlier: Loom) -> Bool {
  @latest is some(game) and earlier.latest is some(earlier_game) and game.continues(earlier_game)
}

spec fn Loom.waits_only_for_line(self) -> Bool {
  if @latest is some(game) and game.moves_made() < 12 { @line.has(game.mover().name) } else { true }
}

// The seconds until the loom is free, if every turn takes as long as it may.
spec fn Loom.longest_wait(self) -> Int {
  if @moves_left() == 0 { 0 } else { @seconds_left + 120 * (@moves_left() - 1) }
}
