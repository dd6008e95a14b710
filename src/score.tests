import ./samples { finished, loose_weave, twill }

test "a sound panel pays for motifs, whoever wove them" {
  ann = for_seat(finished(twill), 0)
  expect (ann.places.size, ann.snag_count, ann.points) == (9, 7, 38)
  bob = for_seat(finished(twill), 1)
  expect (bob.places.size, bob.snag_count, bob.points) == (0, 8, -8)
}

test "a failed panel pays for no motif, and its snags still cost" {
  game = finished(["124", "123", "146", "125", "136", "145"])
  expect for_seat(game, 0).points == -2
  expect for_seat(game, 1).points == -4
  bob = for_seat(finished(loose_weave), 1)
  expect not bob.places.is_empty() and bob.points == -4
}
