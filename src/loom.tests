import ./motifs { Motif }
import ./samples { names, twill }

fn lined_up(players: [Text]) -> Loom {
  var loom = Loom.new()
  for name in players { _ = loom.join(name) }
  loom
}

fn Loom.play_first_card(edit self) -> List<Notice> {
  game = @latest else panic("no panel")
  command: Command = if game.phase() is :drafting {
    :draft(game.market[0])
  } else {
    :weave(game.mover().hand[0])
  }

  @run(game.mover().name, command, 0)
}

test "the line moves up by one after each panel, and points add up" (seed: u64) {
  var loom = lined_up(names + ["di"]), bobs_points = 0
  for bobs_seat in [1, 0] {
    _ = loom.run("di", :start, seed)
    for _ in 0..12 { _ = loom.play_first_card() }
    bobs_points += score.for_seat(loom.latest else panic("no panel"), bobs_seat).points
  }

  expect loom.line == ["cy", "di", "ann", "bob"]
  expect loom.totals.get("bob") == bobs_points
}

test "the loom moves for a weaver who has left, until they join again" {
  var loom = lined_up(names[..2])
  _ = loom.start("ann", panel.Deal { ..panel.deal(0), market: twill })
  expect loom.leave("ann").has(:everyone("The loom takes 12 for ann."))
  _ = loom.join("ann")
  for _ in 0..2 { _ = loom.play_first_card() }
  expect loom.play_first_card()[0] == :everyone("ann takes 45.")
}

test "a panel is finished whenever all of its weavers go" {
  players = names[..each(1, 2, 3)]
  var loom = lined_up(players)
  _ = loom.run("ann", :start, 7)
  for _ in 0..each(0..12) { _ = loom.play_first_card() }
  for name in players { _ = loom.disconnect(name) }
  expect not loom.is_busy() and loom.totals.is_empty()
}

// Returns all that anyone but ann is told before the last row.
fn told_to_others(seed: u64, anns_motif: Motif) -> List<Notice> {
  var loom = lined_up(names), dealt = panel.deal(seed)
  dealt.motifs[0] = anns_motif
  var notices = loom.start("ann", dealt)
  for _ in 0..11 {
    notices.append(loom.play_first_card())
    notices.append(loom.run("bob", :preview(dealt.market[8]), 0))
    for name in names + ["di"] {
      notices.append(loom.run(name, :look, 0) + loom.run(name, :who, 0))
    }
  }

  notices.filter(notice => notice is not :only("ann", _))
}

test "what others are told doesn't depend on my motif" (seed: u64, motif: Motif) {
  expect told_to_others(seed, motif) == told_to_others(seed, :stairs)
}

type Seat = Int where 0 <= it < 3
type Event = typed(Seat, Command) | good_move | hang_up(Seat) | minute

test "whatever happens, a refusal changes nothing and the loom comes free in time" (
  events: List<Event>,
  seed: u64,
) {
  var loom = lined_up(names)
  _ = loom.run("ann", :start, seed)
  for event in events {
    before = copy loom
    match event {
      :typed(seat, command) => {
        _ = loom.run(names[seat], command, seed) catch _ { expect loom == before }
      }
      :good_move => if loom.is_busy() { _ = loom.play_first_card() }
      :hang_up(seat) => { _ = loom.disconnect(names[seat]) }
      :minute => {
        for _ in 0..60 { _ = loom.tick() }
      }
    }
  }

  for _ in 0..3 * 120 { _ = loom.tick() }
  expect not loom.is_busy()
}

test "the mover is reminded of their motif" {
  var loom = lined_up(names[..2])
  _ = loom.start("ann", panel.Deal { ..panel.deal(0), motifs: [:stairs, :rain] })
  expect loom.play_first_card()[1] is :only("bob", text) and text.contains("rain")
}
