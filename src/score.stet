// Scores a finished panel.
import ./layers
import ./motifs { Motif, Place }
import ./panel { Panel }
import ./snags

pub const motif_points = 5

pub data Score { motif: Motif, places: List<Place>, snag_count: Size, points: Int }

pub fn for_seat(game: Panel, seat: Size) -> Score {
  require game.phase() is :finished, seat < game.weavers.size
  claim game.motif(seat, none) == result.motif

  // **Each occurrence scores once, and only in a sound panel.**
  claim every place: Place {
    result.places.count(each => each == place)
      == if motifs.occurs_at(game.fabric, result.motif, place.row, place.warp) { 1 } else { 0 }
  }

  claim if every group: [Bool] { not layers.is_split(game.fabric, group) } {
    result.points == 5 * result.places.size - result.snag_count
  } else {
    result.points == -result.snag_count
  }

  // A snag costs the weaver of its row.
  claim result.snag_count == snags_in_rows_of(game, seat)

  motif = game.motif(seat, none) else panic("a finished panel has no secrets")
  places = motifs.find(game.fabric, motif)
  earned = if layers.find_split(game.fabric) is none { motif_points * places.size } else { 0 }
  snag_count = count_snags(game, seat)
  Score { motif, places, snag_count, points: earned - snag_count }
}

pub spec fn points_for(game: Panel, name: Str) -> Int {
  opaque
  if game.phase() is :finished and game.seat_of(name) is some(seat) {
    for_seat(game, seat).points
  } else {
    0
  }
}

spec fn snags_in_rows_of(game: Panel, seat: Int) -> Int {
  range_list(0, game.fabric.rows.size).sum(row => if row % game.weavers.size == seat {
    snags.count_in_row(game.fabric, row)
  } else {
    0
  })
}

fn count_snags(game: Panel, seat: Size) -> Size {
  claim result == snags_in_rows_of(game, seat)

  var count: Size = 0
  for row in 0..game.fabric.rows.size {
    if game.seat_for_row(row) == seat { count += snags.in_row(game.fabric, row).size }
  }

  count
}
