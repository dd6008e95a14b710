// Decides whether a cloth holds together.
//
// Lifting a thread also lifts each thread that lies over it, and so on. The cloth holds exactly
// when that brings up all of it, whichever thread is lifted first.
import ./cloth { Cloth, width }

// `is_upper` divides the threads into two groups, and at every crossing that the groups share, the
// upper group's thread is on top.
pub spec fn is_split(fabric: Cloth, is_upper: [Bool]) -> Bool {
  lifts_cleanly(fabric, is_upper) and is_upper.has(true) and is_upper.has(false)
}

spec fn lifts_cleanly(fabric: Cloth, is_upper: [Bool]) -> Bool {
  is_upper.size == width + fabric.rows.size and every row in 0..fabric.rows.size {
    every warp in 0..width {
      if is_upper[warp] != is_upper[width + row] { fabric.rows[row][warp] == is_upper[warp] }
    }
  }
}

// Returns, for each thread, whether it's in a layer that lifts off, or none if the cloth holds.
pub fn find_split(fabric: Cloth) -> List<Bool>? {
  // **A cloth fails exactly when it can be split,** and the split that's named is a real one.
  claim if result is some(is_upper) { is_split(fabric, is_upper) }
  claim if result is none {
    every group: [Bool] { not is_split(fabric, group) }
  }

  for start in 0..fabric.thread_count() {
    // Each thread so far brought up the whole cloth, so none is in an upper layer.
    invariant every group: [Bool] {
      if is_split(fabric, group) {
        every thread in 0..start { not group[thread] }
      }
    }

    is_lifted = lift(fabric, start)
    if is_lifted.has(false) { return is_lifted }
  }

  none
}

// Returns the smallest group that has `start` and lifts cleanly.
fn lift(fabric: Cloth, start: Size) -> List<Bool> {
  require start < fabric.thread_count()
  claim lifts_cleanly(fabric, result) and result[start]
  claim every group: [Bool] {
    if lifts_cleanly(fabric, group) and group[start] { is_within(result, group) }
  }

  var is_lifted = List.filled(fabric.thread_count(), false)
  is_lifted[start] = true
  loop {
    decreases is_lifted.count(is_up => not is_up)

    // Only threads that have to come up with `start` are lifted.
    invariant every group: [Bool] {
      if lifts_cleanly(fabric, group) and group[start] { is_within(is_lifted, group) }
    }

    thread = find_thread_above(fabric, is_lifted) else return is_lifted
    is_lifted[thread] = true
  }
}

spec fn is_within(inner: [Bool], outer: [Bool]) -> Bool {
  inner.size == outer.size and every thread in 0..inner.size {
    if inner[thread] { outer[thread] }
  }
}

// Finds a thread that isn't lifted, but lies over one that is.
fn find_thread_above(fabric: Cloth, is_lifted: [Bool]) -> Size? {
  require is_lifted.size == fabric.thread_count()
  claim if result is none { lifts_cleanly(fabric, is_lifted) }
  claim if result is some(thread) { thread < is_lifted.size and not is_lifted[thread] }
  claim if result is some(thread) {
    every group: [Bool] {
      if lifts_cleanly(fabric, group) and is_within(is_lifted, group) { group[thread] }
    }
  }

  for row in 0..fabric.rows.size {
    for warp in 0..width {
      weft = width + row
      (upper, lower) = if fabric.rows[row][warp] { (warp, weft) } else { (weft, warp) }
      if is_lifted[lower] and not is_lifted[upper] { return upper }
    }
  }

  none
}
