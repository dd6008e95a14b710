import ./samples { drawn, woven }

fn snags_by_row(lines: [Str]) -> List<Text> {
  List.filled_by(lines.size, row => {
    in_row(drawn(lines), row).map(thread => cloth.thread_name(thread)).join("")
  })
}

test "a row's thread snags at each crossing past the third, on either side" {
  expect snags_by_row(["###...###...", "####.#.#.#.#", "#.....#.#.#."]) == ["", "2", "33"]
}

test "a warp thread snags in each row that leaves it loose" {
  (even, odd, tie) = ("#.#.#.#.#.#.", "##.#.#.#.#..", ".#.#.#.#.#.#")
  expect snags_by_row([even, odd, even, odd, even, tie]) == ["", "", "", "AL", "AL", ""]
}

// Follows one thread, and adds up how far each of its stretches is over three crossings.
fn excess(sides: [Bool]) -> Int {
  var total = 0
  for stretch in sides.chunks_by(side => side) { total += max(stretch.size - 3, 0) }
  total
}

test "the rows' snags add up to the excess of every stretch" (rows: List<cloth.Row>) {
  fabric = woven(rows)
  var expected = rows.sum(row => excess(row))
  for warp in 0..width { expected += excess(rows.map(row => row[warp])) }
  expect List.filled_by(rows.size, row => in_row(fabric, row).size).sum() == expected
}
