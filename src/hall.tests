import ./panel
import ./samples { names }

const seed: u64 = 7

// The three weavers have started a panel, and di is watching.
fn hall_with_panel(edit tx: Tx) -> Hall {
  var hall = Hall {}
  for name in names + ["di"] { expect hall.enter(edit tx, name) }
  for name in names { hall.respond(edit tx, name, "join", seed) }
  hall.respond(edit tx, "ann", "start", seed)
  hall
}

test "each weaver's name stays taken until the panel is finished" {
  var tx = Tx.for_test(), hall = hall_with_panel(edit tx)
  absent = names[each(0, 1, 2)]
  hall.exit(edit tx, absent)
  for _ in 0..2 * 120 {
    expect not hall.enter(edit tx, absent)
    hall.tick(edit tx)
  }

  expect hall.enter(edit tx, absent)
}

test "a watcher's name is free as soon as they've gone, even if they were in line" {
  var tx = Tx.for_test(), hall = hall_with_panel(edit tx)
  hall.respond(edit tx, "di", "join", seed)
  hall.exit(edit tx, "di")
  expect hall.enter(edit tx, "di")
}

test "a motif reaches only its own weaver's outbox" {
  var tx = Tx.for_test(), hall = hall_with_panel(edit tx)
  dealt = panel.deal(seed)
  for at, name in ["ann", "bob", "cy", "cy", "bob", "ann"] {
    hall.respond(edit tx, name, "take {dealt.market[at]}", seed)
    for asker in names + ["di"] { hall.respond(edit tx, asker, "look", seed) }
  }

  for _ in 0..2 * 120 { hall.tick(edit tx) }
  for reader in names + ["di"] {
    text = hall.take_outbox(reader).text
    expect text.contains("bob ran out of time")
    for seat, motif in dealt.motifs { expect text.contains(motif.name) == (reader == names[seat]) }
  }
}

test "a client that falls too far behind is cut off" {
  var hall = Hall {}, tx = Tx.for_test()
  expect hall.enter(edit tx, "ann")
  for _ in 0..100 { hall.tell(edit tx, "ann", "x".repeat(1_000)) }

  outbox = hall.take_outbox("ann")
  expect outbox.is_last and outbox.text.ends_with("x\nYou fell too far behind. Goodbye.\n")
  expect outbox.text.size < max_outbox_size + 100
}

// ## Floods

type Act = join | leave | start | move | reconnect
type CrowdSize = Int where 1 <= it <= 30
type Rounds = Int where 1 <= it <= 30

// In each round, every pest in the crowd does these things. A second passes after the last.
data Rush { crowd_size: CrowdSize, acts: [Act; 3], rounds: Rounds }

fn pest_name(pest: Int) -> Text { "pest{pest.zero_pad(8)}" }

// A pest reads all that they're sent, and has no pace, as if they had any number of connections.
fn Hall.pester(edit self, edit tx: Tx, name: Str, act: Act) {
  if not @outboxes.has(name) and not @enter(edit tx, name) { return }
  _ = @take_outbox(name)
  match act {
    :reconnect => @exit(edit tx, name)
    :move => {
      if not @loom.is_weaving(name) { return }
      for card in panel.deal(seed).market {
        for verb in ["take", "weave"] { @respond(edit tx, name, "{verb} {card}", seed) }
      }
    }
    else => @respond(edit tx, name, act.name, seed)
  }
}

fn Hall.undergo(edit self, edit tx: Tx, rush: Rush) {
  for _ in 0..rush.rounds {
    for pest in 0..rush.crowd_size {
      for act in rush.acts { @pester(edit tx, pest_name(pest), act) }
    }
  }

  @tick(edit tx)
}

test "whatever others do, someone who reads once a second isn't cut off" (rushes: [Rush; 4]) {
  var hall = Hall {}, tx = Tx.for_test()
  expect hall.enter(edit tx, "ann")
  for rush in rushes {
    hall.undergo(edit tx, rush)
    expect not hall.take_outbox("ann").is_last
  }
}
