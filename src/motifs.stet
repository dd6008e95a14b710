// The motifs that players try to form, and where they occur in a cloth.
import ./cloth { Cloth, width }

const motif_width = 3

// A motif spans two rows, and # is a lifted thread. In each of them just one thread stays on the
// same side, so that none invites more snags than another.
pub table Motif | top: Str | bottom: Str {
  stairs        | "##."    | ".##"
  wave          | ".##"    | "##."
  hook          | "##."    | "#.#"
  claw          | "#.#"    | ".##"
  rain          | "#.."    | ".#."
  spark         | ".#."    | "#.."
  leap          | "#.."    | "..#"
  seeds         | "..#"    | "#.."
}

// The top left crossing of an occurrence.
pub data Place { row: Size, warp: Size }

pub spec fn occurs_at(fabric: Cloth, motif: Motif, row: Int, warp: Int) -> Bool {
  0 <= row < fabric.rows.size - 1 and 0 <= warp <= width - 3 and every step in 0..3 {
    fabric.rows[row][warp + step] == (motif.top[step] == '#')
      and fabric.rows[row + 1][warp + step] == (motif.bottom[step] == '#')
  }
}

pub fn find(fabric: Cloth, motif: Motif) -> List<Place> {
  // **Each occurrence is found once,** and nothing else is.
  claim every place: Place {
    result.count(each => each == place)
      == if occurs_at(fabric, motif, place.row, place.warp) { 1 } else { 0 }
  }

  var places = List<Place>()
  for row in 0..fabric.rows.size - 1 {
    for warp in 0..width - motif_width + 1 {
      invariant every place: Place {
        is_passed = place.row < row or (place.row == row and place.warp < warp)
        places.count(each => each == place)
          == if is_passed and occurs_at(fabric, motif, place.row, place.warp) { 1 } else { 0 }
      }

      if shows(fabric.rows[row], warp, motif.top)
          and shows(fabric.rows[row + 1], warp, motif.bottom) {
        places.push(Place { row, warp })
      }
    }
  }

  places
}

fn shows(row: cloth.Row, first_warp: Size, marks: Str) -> Bool {
  every step in 0..motif_width { row[first_warp + step] == (marks[step] == '#') }
}
