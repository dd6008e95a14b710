import ./samples { names, played_out }
import ./views

// Weaves the match's next panel with the first card each time, and returns it.
fn Match.play_panel(edit self, dealt: panel.Deal) -> Panel {
  game = played_out(@seating(), dealt)
  @record(game)
  game
}

test "between panels, the first weaver moves to the last seat" {
  var current = Match(names, 2)
  for seats in ["ann bob cy", "bob cy ann", "cy ann bob", "ann bob cy"] {
    expect current.seating().join(" ") == seats
    _ = current.play_panel(panel.deal(0))
  }
}

test "each weaver has each seat once a round, and the sum of their scores" (seeds: [u64; 9]) {
  (weavers, rounds) = (names[..each(2, 3)], each(1, 2, 3))
  var current = Match(weavers, rounds), games = List<Panel>()
  while not current.is_played_out() {
    games.push(current.play_panel(panel.deal(seeds[games.size])))
    for at, name in weavers {
      expect current.points[at]
        == games.sum(game => score.for_seat(game, game.seat_of(name) else panic("no seat")).points)
    }
  }

  for name in weavers {
    for seat in 0..weavers.size {
      expect games.count(game => game.weavers[seat].name == name) == rounds
    }
  }
}

fn with_points(points: List<Int>) -> Match { Match { ..Match(names[..points.size], 1), points } }

test "the standings put the highest first, and ties in the first panel's seat order" {
  expect views.match_standings(Match(names[..2], 1)) == "Match after 0 of 2 panels: ann 0, bob 0."
  expect views.match_standings(Match { ..with_points([7, 12, -2]), panels_finished: 1 })
    == "Match after 1 of 3 panels: bob 12, ann 7, cy -2."
  expect views.match_standings(Match { ..with_points([3, 5, 3]), panels_finished: 2 })
    == "Match after 2 of 3 panels: bob 5, ann 3, cy 3."
}

test "the most points win, even below zero, and equal points share the match" {
  expect views.match_result(with_points([7, 12, -2])) == "bob wins the match."
  expect views.match_result(with_points([-7, -12, -2])) == "cy wins the match."
  expect views.match_result(with_points([4, 1, 4])) == "ann and cy share the match."
  expect views.match_result(with_points([0, 0, 0])) == "ann and bob and cy share the match."
}
