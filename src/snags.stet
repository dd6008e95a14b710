// Finds the long loose stretches, which weavers call floats.
import ./cloth { Cloth, width }

// A thread may stay on one side for this many crossings. Each further crossing is a snag.
pub const max_float = 3

// The warp thread has now stayed on one side for four rows.
spec fn warp_snags_at(fabric: Cloth, row: Int, warp: Int) -> Bool {
  3 <= row < fabric.rows.size
    and 0 <= warp < width
    and every back in 1..=3 { fabric.rows[row - back][warp] == fabric.rows[row][warp] }
}

// The row's own thread has now stayed on one side for four crossings.
spec fn weft_snags_at(fabric: Cloth, row: Int, warp: Int) -> Bool {
  0 <= row < fabric.rows.size
    and 3 <= warp < width
    and every back in 1..=3 { fabric.rows[row][warp - back] == fabric.rows[row][warp] }
}

pub spec fn count_in_row(fabric: Cloth, row: Int) -> Int {
  range_list(0, width).count(warp => warp_snags_at(fabric, row, warp))
    + range_list(0, width).count(warp => weft_snags_at(fabric, row, warp))
}

// Returns the thread of each snag that this row added. The row's own thread may snag several times.
pub fn in_row(fabric: Cloth, row: Size) -> List<Size> {
  require row < fabric.rows.size

  // **A thread snags at each crossing past the third on one side.**
  claim result.size == count_in_row(fabric, row)

  lifts = fabric.rows[row]
  var threads = List<Size>()
  if row >= max_float {
    for warp in 0..width {
      invariant threads.size == range_list(0, warp).count(each => warp_snags_at(fabric, row, each))

      if fabric.rows[row - max_float..row].all(earlier => earlier[warp] == lifts[warp]) {
        threads.push(warp)
      }
    }
  }

  for warp in max_float..width {
    invariant threads.size
      == range_list(0, width).count(each => warp_snags_at(fabric, row, each))
        + range_list(0, warp).count(each => weft_snags_at(fabric, row, each))

    if lifts[warp - max_float..warp].all(lift => lift == lifts[warp]) { threads.push(width + row) }
  }

  threads
}
