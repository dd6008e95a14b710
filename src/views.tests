import ./samples { drafted, finished, loose_weave, played_out, twill }

test "the board lines the cards up under the cloth" {
  var game = drafted(twill)
  for row in 0..4 { game.weave(samples.names[row % 2], twill[row]) }
  expect board(game).lines()[6..].join("\n") == """
      row 4  . . . # # . . . . # # .  bob, snags on F L 4
    Cards in hand:
         56  . . . . # # . . . . # #  ann
         16  # . . . . # # . . . . #  bob
    It's ann's turn: weave CARD
    """
}

test "the board lists every card on offer" (seed: u64) {
  dealt = panel.deal(seed)
  lines = board(Panel(samples.names, dealt)).lines()
  expect lines[4..lines.size - 1].map(line => "{line[..7].trim()}") == dealt.market
}

test "only a weaver has a motif to see" {
  expect secret_motif(drafted(twill), "bob")
    == "Your secret motif is rain:\n         # . .\n         . # ."
  expect secret_motif(drafted(twill), "cy") is none
}

test "a sound panel is printed and scored" {
  expect verdict(finished(twill)).trim_start() == """
    The panel is cut from the loom.
      shaft  1 2 3 4 5 6 1 2 3 4 5 6
     thread  A B C D E F G H I J K L
      row 1  # # . . . . # # . . . .  ann, snags on 1 1
      row 2  . # # . . . . # # . . .  bob, snags on 2
      row 3  . . # # . . . . # # . .  ann, snags on 3
      row 4  . . . # # . . . . # # .  bob, snags on F L 4
      row 5  . . . . # # . . . . # #  ann, snags on A G 5 5
      row 6  # . . . . # # . . . . #  bob, snags on B H 6 6
    THE CLOTH HOLDS.
      ann scores 38: stairs (##./.##) at A1 G1 B2 H2 C3 I3 D4 J4 E5, 7 snags
      bob scores -8: rain (#../.#.) nowhere, 8 snags
    ann wins the panel.
    """
}

test "a failed panel names both groups of threads" {
  expect verdict(finished(loose_weave)).contains("""
    THE CLOTH FALLS APART, so no motif scores.
      Lifts away: thread A
      Left beneath: threads B C D E F G H I J K L and rows 1 2 3 4 5 6
    """)
}

test "the threads that are named really lift away" (rows: [Row; 6]) {
  split = describe_split(samples.woven(rows)) else return
  [upper, lower] = split.lines().map(line => line.words().list()) else panic("two groups")
  for thread in 0..width + 6 {
    expect upper.has(thread_name(thread)) != lower.has(thread_name(thread))
  }

  for index, row in rows {
    for warp, is_lifted in row {
      is_upper = upper.has(thread_name(warp))
      if is_upper != upper.has("{index + 1}") { expect is_lifted == is_upper }
    }
  }
}

test "the verdict names each row's weaver, and those with the most points" (seed: u64) {
  weavers = samples.names[..each(2, 3)]
  game = played_out(weavers, panel.deal(seed))
  lines = verdict(game).lines()
  for row, line in lines[4..10] { expect line[34..].starts_with(weavers[row % weavers.size]) }

  points = List.filled_by(weavers.size, seat => score.for_seat(game, seat).points)
  for seat, name in weavers {
    expect lines.any(line => line.starts_with("  {name} scores {points[seat]}:"))
    expect lines[lines.size - 1].words().has(name) == (points.max() == points[seat])
  }
}

test "equal scores share the panel" {
  earned = score.for_seat(finished(twill), 0)
  expect name_winners(finished(twill), [earned, earned]) == "ann and bob share the panel."
}

test "a preview shows a row's motifs, snags and risk" {
  var game = drafted(twill)
  for row in 0..2 { game.weave(samples.names[row], twill[row]) }
  expect preview(game, "ann", "34").contains("""
         34  . . # # . . . . # # . .
    That would complete your motif at B2 H2.
    It would add 1 snag.
    If the panel ended there, it would fall apart.
    """)
  expect preview(game, "bob", "34").contains("That would complete your motif nowhere.")
  expect not preview(game, "cy", "34").contains("motif")
}
