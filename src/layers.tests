import ./samples { drawn, woven }

fn upper_layer(lines: [Str]) -> Text? {
  var names = ""
  for thread, is_upper in try find_split(drawn(lines)) {
    if is_upper { names.add(cloth.thread_name(thread)) }
  }

  names
}

test "plain weave and twill hold" {
  expect upper_layer(["#.#.#.#.#.#.", ".#.#.#.#.#.#"]) is none
  expect upper_layer(["##.##.##.##.", ".##.##.##.##", "#.##.##.##.#"]) is none
}

test "a thread that's never tied down comes away, on the face or on the back" {
  expect upper_layer(["#.#.#.#.#.#.", "##.#.#.#.#.#"]) == "A"
  expect upper_layer(["..#.#.#.#.#.", ".#.#.#.#.#.#"]) == "BCDEFGHIJKL12"
}

test "double cloth separates, though every thread goes both over and under" {
  expect upper_layer(["#...#...#...", "###.###.###.", "..#...#...#.", "#.###.###.##"]) == "ACEGIK13"
}

// Tries every way to divide the threads of a small tile, whose crossings are the bits of `tile`.
fn can_be_split(tile: Size, warps: Size, rows: Size) -> Bool {
  for upper in 1..(1 << (warps + rows)) - 1 {
    var is_clean = true
    for crossing in 0..warps * rows {
      warp_side = (upper >> (crossing % warps)) & 1
      row_side = (upper >> (warps + crossing / warps)) & 1
      if warp_side != row_side and ((tile >> crossing) & 1) != warp_side { is_clean = false }
    }

    if is_clean { return true }
  }

  false
}

test "every tile of four threads by three rows agrees with a search of all splits" {
  for tile in 0..1 << 12 {
    fabric = woven(List.filled_by(3, index => {
      var row: cloth.Row = [false; width]
      for warp in 0..width { row[warp] = ((tile >> (4 * index + warp % 4)) & 1) == 1 }
      row
    }))

    expect (find_split(fabric) is not none) == can_be_split(tile, 4, 3)
  }
}
