// Helpers that several modules' tests share.
import ./cloth { Cloth, Row }
import ./panel { Deal, Panel }

pub fn woven(rows: [Row]) -> Cloth {
  var fabric = Cloth.new()
  for row in rows { fabric.weave(row) }
  fabric
}

// Each line is a row, with # for a lifted thread.
pub fn drawn(lines: [Str]) -> Cloth {
  woven(lines.map(line => {
    var row: Row = [false; cloth.width]
    for warp in 0..cloth.width { row[warp] = line[warp] == '#' }
    row
  }))
}

pub const names: List<Text> = ["ann", "bob", "cy"]

// A panel for ann, who has stairs, and bob, who has rain, which is ready to be woven from these six
// cards in order.
pub fn drafted(rows: List<Text>) -> Panel {
  var game =
    Panel(names[..2], Deal { threading: :straight, market: rows, motifs: [:stairs, :rain] })
  for row in [0, 1, 3, 2, 4, 5] { game.draft(names[row % 2], rows[row]) }
  game
}

pub fn finished(rows: List<Text>) -> Panel {
  var game = drafted(rows)
  for row, card in rows { game.weave(names[row % 2], card) }
  game
}

// The mover drafts the first card on offer, or weaves the first in their hand.
pub fn play_first_card(edit game: Panel) {
  mover = game.mover()
  if game.phase() is :drafting {
    game.draft(mover.name, game.market[0])
  } else {
    game.weave(mover.name, mover.hand[0])
  }
}

// A panel that has been played to its end with the first card each time.
pub fn played_out(weavers: [Text], dealt: Deal) -> Panel {
  var game = Panel(weavers, dealt)
  for _ in 0..12 { play_first_card(edit game) }
  game
}

pub const twill: List<Text> = ["12", "23", "34", "45", "56", "16"]

// Shaft 1 is lifted in every row.
pub const loose_weave: List<Text> = ["124", "135", "146", "125", "136", "145"]
