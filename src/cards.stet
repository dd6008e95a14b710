// Lifting cards. Each warp thread hangs on one of six shafts, and a card lifts some of the shafts.
import ./cloth { Row, width }

const shaft_names = "123456"

// A card is named by the shafts that it lifts, in order, as in "135".
pub type Card = Text

// The shaft of each warp thread. Any three neighbors are on different shafts, so that every motif
// can be woven anywhere.
pub table Threading | shafts: Str {
  straight          | "123456123456"
  broken            | "123456321654"
  advancing         | "123423453456"
  blocks            | "123123456456"
}

pub fn Threading.row_for(self, card: Str) -> Row {
  claim every warp in 0..width { result[warp] == card.bytes.has(@shafts[warp]) }

  var row: Row = [false; width]
  for warp in 0..width { row[warp] = card.bytes.has(@shafts[warp]) }
  row
}

// There's one card for each way to lift two, three or four shafts.
pub fn deck() -> List<Card> {
  var lifts: List<Card> = [""]
  for shaft in shaft_names.chars { lifts += lifts.map(card => "{card}{shaft}") }
  lifts.filter(card => 2 <= card.size <= 4)
}
