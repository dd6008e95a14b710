// A match: who sits where in each of its panels, and the points that they've scored in it.
import ./panel { Panel }
import ./score { points_for }

// A round has one panel for each weaver.
pub type Rounds = Int where 1 <= it <= 3

pub type Match {
  pub readonly weavers: List<Text>,  // They're in the first panel's seat order.
  pub readonly points: List<Int>,    // The match points of each of `weavers`.
  pub readonly panel_count: Size,
  pub readonly panels_finished: Size = 0,
}
  claim 2 <= @weavers.size <= 3 and @points.size == @weavers.size
  // A match is made of whole rounds.
  claim @panel_count % @weavers.size == 0 and 1 <= @panel_count / @weavers.size <= 3

// Which of `weavers` has this seat, once that many panels are finished.
pub spec fn Match.place_of(self, seat: Int, panels_finished: Int) -> Int {
  (seat + panels_finished) % @weavers.size
}

pub spec fn Match.has_seating(self, names: [Text]) -> Bool {
  names.size == @weavers.size
    and every seat, name in names { name == @weavers[@place_of(seat, @panels_finished)] }
}

// **Each weaver has each seat equally often.**
pub proof fn seats_are_shared(current: Match, place: Size, seat: Size) {
  require place < current.weavers.size, seat < current.weavers.size
  claim range_list(0, current.panel_count).count(before => current.place_of(seat, before) == place)
    == current.panel_count / current.weavers.size

  each_round_once(current, place, seat, current.panel_count / current.weavers.size)
}

proof fn each_round_once(current: Match, place: Size, seat: Size, rounds: Int) {
  require place < current.weavers.size, seat < current.weavers.size, rounds >= 0
  claim range_list(0, rounds * current.weavers.size)
      .count(before => current.place_of(seat, before) == place)
    == rounds

  if rounds > 0 {
    each_round_once(current, place, seat, rounds - 1)
    if current.weavers.size == 2 {
      prove range_list(2 * rounds - 2, 2 * rounds)
          .count(before => current.place_of(seat, before) == place)
        == 1
    } else {
      prove range_list(3 * rounds - 3, 3 * rounds)
          .count(before => current.place_of(seat, before) == place)
        == 1
    }
  }
}

pub spec fn Match.is_fresh(self) -> Bool {
  @panels_finished == 0 and every points in @points { points == 0 }
}

// This is `earlier` after one more panel, which was `game`.
pub spec fn Match.follows(self, earlier: Match, game: Panel) -> Bool {
  @weavers == earlier.weavers
    and @panel_count == earlier.panel_count
    and @panels_finished == earlier.panels_finished + 1
    and every at, name in @weavers { @points[at] == earlier.points[at] + points_for(game, name) }
}

pub fn Match.new(weavers: [Text], rounds: Rounds) -> Match {
  require 2 <= weavers.size <= panel.max_weavers
  claim result.is_fresh() and result.weavers == weavers
  claim result.panel_count == rounds * weavers.size

  Match { weavers, points: List.filled(weavers.size, 0), panel_count: rounds * weavers.size }
}

// The seats of the first unfinished panel. After each, the first weaver moves to the last seat.
pub fn Match.seating(self) -> List<Text> {
  claim @has_seating(result)

  first = @panels_finished % @weavers.size
  @weavers[first..] + @weavers[..first]
}

pub fn Match.record(edit self, game: Panel) {
  claim @follows(old self, game)

  for at, name in @weavers {
    invariant @points.size == @weavers.size and every other, points in @points {
      points
        == (old @points)[other] + if other < at { points_for(game, @weavers[other]) } else { 0 }
    }

    seat = game.seat_of(name) else panic("a match's weavers keep their seats")
    @points[at] += score.for_seat(game, seat).points
  }

  @panels_finished += 1
}

pub fn Match.is_played_out(self) -> Bool { @panels_finished == @panel_count }

spec fn Match.is_unbeaten(self, at: Int) -> Bool {
  0 <= at < @points.size and every points in @points { points <= @points[at] }
}

// Those with the most points, in the first panel's seat order.
pub fn Match.leaders(self) -> List<Text> {
  // **The most match points win.**
  claim every name: Text {
    result.has(name) == any at, weaver in @weavers { weaver == name and @is_unbeaten(at) }
  }

  var leaders = List<Text>()
  for at, name in @weavers {
    if @points.all(other => other <= @points[at]) { leaders.push(name) }
  }

  leaders
}
