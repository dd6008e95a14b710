import ./samples { drafted, finished, names, play_first_card, twill }

// Plays a whole panel, and returns the first letter of each mover's name.
fn turn_order(weaver_count: Size, seed: u64) -> Text {
  var game = Panel(names[..weaver_count], deal(seed)), order = ""
  while game.phase() is not :finished {
    order.add(game.mover().name[..1])
    play_first_card(edit game)
  }

  order
}

test "the draft snakes, and the weaving goes round" (seed: u64) {
  expect turn_order(1, seed) == "aaaaaa" + "aaaaaa"
  expect turn_order(2, seed) == "abbaab" + "ababab"
  expect turn_order(3, seed) == "abccba" + "abcabc"
}

test "a deal repeats no card and no motif" (seed: u64) {
  expect Set.of(deal(seed).market).size == 9
  expect Set.of(deal(seed).motifs).size == 3
}

test "no threading or card on offer rules out a motif for any seat" {
  var seen = Set<(Text, Size, Text)>()
  for seed in 0..2_000 {
    dealt = deal(u64(seed))
    for clue in dealt.market + ["{dealt.threading.name}"] {
      for seat, motif in dealt.motifs { seen.add((clue, seat, motif.name)) }
    }
  }

  expect seen.size == (50 + 4) * 3 * 8
}

test "a draft is refused out of turn, or for a card that's gone" {
  var game = Panel(names[..2], deal(1))
  card = game.market[0]
  expect game.draft(each("bob", "cy"), card) fails :out_of_turn
  expect game.weave("ann", card) fails :wrong_phase
  game.draft("ann", card)
  expect game.draft("bob", card) fails :no_such_card
}

test "a card is woven only by its holder, and only once" {
  var game = drafted(twill)
  expect game.weave("bob", "23") fails :out_of_turn
  expect game.weave("ann", "23") fails :no_such_card
  game.weave("ann", "12")
  game.weave("bob", "23")
  expect game.weave("ann", "12") fails :no_such_card
}

test "a motif is shown to its weaver, and to everyone at the end" {
  expect drafted(twill).motif(0, "ann") == :stairs
  expect drafted(twill).motif(0, "bob") is none
  expect drafted(twill).motif(0, none) is none
  expect finished(twill).motif(0, none) == :stairs
}

test "each weaver is shown the motif that was dealt to their seat" (seed: u64) {
  seat = each(0, 1, 2)
  expect Panel(names, deal(seed)).motif(seat, names[seat]) == deal(seed).motifs[seat]
}
