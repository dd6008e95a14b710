// The text that shows a panel or a match to the players.
import ./cloth { Cloth, Row, thread_name, width }
import ./layers
import ./matches { Match }
import ./motifs { Place }
import ./panel { Panel }
import ./score
import ./snags

fn spaced(marks: Str) -> Text { marks.char_list().map(mark => "{mark}").join(" ") }

fn draw_row(row: Row) -> Text {
  row.map(is_lifted => if is_lifted { "#" } else { "." }).join(" ")
}

// Cards and rows share a margin, so that a card lines up under the cloth.
fn labeled(label: Str, text: Str) -> Text { "{label.pad_start(7)}  {text}" }

fn name_threads(threads: [Size]) -> Text { threads.map(thread => thread_name(thread)).join(" ") }

fn name_places(places: [Place]) -> Text {
  if places.is_empty() { return "nowhere" }
  "at " + places.map(place => "{thread_name(place.warp)}{place.row + 1}").join(" ")
}

fn draw_cloth(game: Panel) -> Text {
  var lines: List<Text> = [
    labeled("shaft", spaced(game.threading.shafts)),
    labeled("thread", List.filled_by(width, warp => thread_name(warp)).join(" ")),
  ]
  for index, row in game.fabric.rows {
    weaver = game.weavers[game.seat_for_row(index)]
    snagged = snags.in_row(game.fabric, index)
    note = if snagged.is_empty() { "" } else { ", snags on {name_threads(snagged)}" }
    lines.push(labeled("row {index + 1}", "{draw_row(row)}  {weaver.name}{note}"))
  }

  lines.join("\n")
}

fn draw_card(game: Panel, card: Str) -> Text {
  labeled(card, draw_row(game.threading.row_for(card)))
}

// Everything about an unfinished panel that anyone may see.
pub fn board(game: Panel) -> Text {
  var lines: List<Text> = ["", draw_cloth(game)]
  if game.phase() is :drafting {
    lines.push("Cards to take:")
    for card in game.market { lines.push(draw_card(game, card)) }
  }

  if game.cards_drafted > 0 { lines.push("Cards in hand:") }
  for weaver in game.weavers {
    for card in weaver.hand { lines.push("{draw_card(game, card)}  {weaver.name}") }
  }

  verb = if game.phase() is :drafting { "take" } else { "weave" }
  lines.push("It's {game.mover().name}'s turn: {verb} CARD")
  lines.join("\n")
}

// Returns none for someone who is only watching.
pub fn secret_motif(game: Panel, viewer: Str) -> Text? {
  motif = try game.motif(try game.seat_of(viewer), viewer)
  (top, bottom) = (labeled("", spaced(motif.top)), labeled("", spaced(motif.bottom)))
  "Your secret motif is {motif.name}:\n{top}\n{bottom}"
}

// Names the threads on one side of a split.
fn name_layer(is_upper: [Bool], side: Bool) -> Text {
  var warps = List<Size>(), rows = List<Size>()
  for thread, thread_side in is_upper {
    if thread_side != side { continue }
    if thread < width { warps.push(thread) } else { rows.push(thread) }
  }

  var parts = List<Text>()
  for (noun, threads) in [("thread", warps), ("row", rows)] {
    if threads.is_empty() { continue }
    parts.push("{noun}{if threads.size > 1 { "s" } else { "" }} {name_threads(threads)}")
  }

  parts.join(" and ")
}

// Returns none if the cloth holds.
fn describe_split(fabric: Cloth) -> Text? {
  is_upper = try layers.find_split(fabric)
  "  Lifts away: {name_layer(is_upper, true)}\n  Left beneath: {name_layer(is_upper, false)}"
}

// What a card would do if it were the next row.
pub fn preview(game: Panel, viewer: Str, card: Str) -> Text {
  row = game.fabric.rows.size
  var fabric = copy game.fabric
  fabric.weave(game.threading.row_for(card))

  var lines: List<Text> = [draw_cloth(game), draw_card(game, card)]
  if game.seat_of(viewer) is some(seat) and game.motif(seat, viewer) is some(motif) {
    completed = motifs.find(fabric, motif).filter(place => place.row + 1 == row)
    lines.push("That would complete your motif {name_places(completed)}.")
  }

  lines.push("It would add {snags.in_row(fabric, row).size.with_noun("snag", "snags")}.")
  lines.push(match describe_split(fabric) {
    some(split) => "If the panel ended there, it would fall apart.\n{split}"
    none => "If the panel ended there, it would hold."
  })

  lines.join("\n")
}

pub fn verdict(game: Panel) -> Text {
  require game.phase() is :finished

  var lines: List<Text> = ["", "The panel is cut from the loom.", draw_cloth(game)]
  lines.push(match describe_split(game.fabric) {
    some(split) => "THE CLOTH FALLS APART, so no motif scores.\n{split}"
    none => "THE CLOTH HOLDS."
  })

  scores = List.filled_by(game.weavers.size, seat => score.for_seat(game, seat))
  for seat, earned in scores {
    motif = earned.motif
    found = "{motif.name} ({motif.top}/{motif.bottom}) {name_places(earned.places)}"
    snag_count = earned.snag_count.with_noun("snag", "snags")
    lines.push("  {game.weavers[seat].name} scores {earned.points}: {found}, {snag_count}")
  }

  if scores.size > 1 { lines.push(name_winners(game, scores)) }
  lines.join("\n")
}

fn name_winners(game: Panel, scores: [score.Score]) -> Text {
  var winners = List<Text>()
  for seat, earned in scores {
    if scores.all(other => other.points <= earned.points) { winners.push(game.weavers[seat].name) }
  }

  award("panel", winners)
}

fn award(prize: Str, winners: [Text]) -> Text {
  "{winners.join(" and ")} {if winners.size == 1 { "wins" } else { "share" }} the {prize}."
}

pub fn panel_number(current: Match) -> Text {
  "Panel {current.panels_finished + 1} of {current.panel_count}."
}

// The sort is stable, so ties stay in the first panel's seat order.
pub fn match_standings(current: Match) -> Text {
  order = List.filled_by(current.weavers.size, at => at).sorted_by(at => -current.points[at])
  entries = order.map(at => "{current.weavers[at]} {current.points[at]}")
  "Match after {current.panels_finished} of {current.panel_count} panels: {entries.join(", ")}."
}

pub fn match_result(current: Match) -> Text { award("match", current.leaders()) }
