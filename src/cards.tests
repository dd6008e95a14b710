import ./samples { drawn }

test "the deck has fifty different cards" { expect deck().size == 50 and Set.of(deck()).size == 50 }

test "a card lifts every thread on its shafts" {
  expect Threading.straight.row_for("14") == drawn(["#..#..#..#.."]).rows[0]
  expect Threading.blocks.row_for("126") == drawn(["##.##...#..#"]).rows[0]
}

test "a threading uses every shaft, and none twice in three threads" {
  shafts = each(Threading.all).shafts.bytes
  expect shafts.size == width and Set.of(shafts) == Set.of(shaft_names.bytes)
  for warp in 0..width - 2 { expect Set.of(shafts[warp..warp + 3]).size == 3 }
}
