// A match: who sits where in each of its panels, and the points that they've scored in it.
import ./panel { Panel }
import ./score

// A round has one panel for each weaver.
pub type Rounds = Int where 1 <= it <= 3

pub type Match {
  pub readonly weavers: List<Text>,  // They're in the first panel's seat order.
  pub readonly points: List<Int>,    // The match points of each of `weavers`.
  pub readonly panel_count: Size,
  pub readonly panels_finished: Size = 0,
}

pub fn Match.new(weavers: [Text], rounds: Rounds) -> Match {
  require 2 <= weavers.size <= panel.max_weavers

  Match { weavers, points: List.filled(weavers.size, 0), panel_count: rounds * weavers.size }
}

// The seats of the first unfinished panel. After each, the first weaver moves to the last seat.
pub fn Match.seating(self) -> List<Text> {
  first = @panels_finished % @weavers.size
  @weavers[first..] + @weavers[..first]
}

pub fn Match.record(edit self, game: Panel) {
  for at, name in @weavers {
    seat = game.seat_of(name) else panic("a match's weavers keep their seats")
    @points[at] += score.for_seat(game, seat).points
  }

  @panels_finished += 1
}

pub fn Match.is_played_out(self) -> Bool { @panels_finished == @panel_count }

// Those with the most points, in the first panel's seat order.
pub fn Match.leaders(self) -> List<Text> {
  var leaders = List<Text>()
  for at, name in @weavers {
    if @points.all(other => other <= @points[at]) { leaders.push(name) }
  }

  leaders
}
