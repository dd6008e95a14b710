// Helpers that several modules' tests share.
import ./cloth { Cloth, Row }

pub fn woven(rows: [Row]) -> Cloth {
  var fabric = Cloth.new()
  for row in rows { fabric.weave(row) }
  fabric
}

// Each line is a row, with # for a lifted thread.
pub fn drawn(lines: [Str]) -> Cloth {
  woven(lines.map(line => {
    var row: Row = [false; cloth.width]
    for warp in 0..cloth.width { row[warp] = line[warp] == '#' }
    row
  }))
}
