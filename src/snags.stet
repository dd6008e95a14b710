// Finds the long loose stretches, which weavers call floats.
import ./cloth { Cloth, width }

// A thread may stay on one side for this many crossings. Each further crossing is a snag.
pub const max_float = 3

// Returns the thread of each snag that this row added. The row's own thread may snag several times.
pub fn in_row(fabric: Cloth, row: Size) -> List<Size> {
  require row < fabric.rows.size

  lifts = fabric.rows[row]
  var threads = List<Size>()
  if row >= max_float {
    for warp in 0..width {
      if fabric.rows[row - max_float..row].all(earlier => earlier[warp] == lifts[warp]) {
        threads.push(warp)
      }
    }
  }

  for warp in max_float..width {
    if lifts[warp - max_float..warp].all(lift => lift == lifts[warp]) { threads.push(width + row) }
  }

  threads
}
