// Scenes of a panel that's played through the server.
import tasks
import server/scenarios { close, wait }
import ../main { with_server }
import ./helpers { cards_on_offer, enter, line_up, receive, run_solo_panel, send, start_panel }

with scenarios

test "two players weave a panel while a third watches" {
  with_server(() => {
    enter("cy")
    opening = start_panel()
    expect opening.count("Your secret motif") == 1
    cards = cards_on_offer(opening)
    weavers = ["ann", "bob"]
    for row in [0, 1, 3, 2, 4, 5] { _ = send(weavers[row % 2], "take {cards[row]}") }
    for row in 0..6 { _ = send(weavers[row % 2], "weave {cards[row]}") }

    seen = receive("cy")
    expect seen.count("The panel is cut") == 1 and seen.contains("  bob scores ")
    expect not seen.contains("Your secret motif")

    // Each of the six rows was the same every time that it was printed.
    expect Set.of(
      seen.lines().filter(line => line.starts_with("  row ")).map(line => "{line}")
    ).size == 6
  })
}

test "a mistake is explained only to the player who made it" {
  with_server(() => {
    enter("cy")
    expect send("cy", "start") == "Type join first.\n"
    expect send("cy", "leave") == "You aren't in line.\n"
    expect send("cy", "take 12") == "No panel is under way.\n"
    _ = start_panel()
    _ = receive("bob")
    expect send("bob", "take 12") == "Wait for ann.\n"
    expect send("ann", "take 7") == "That card isn't on offer.\n"
    expect send("ann", "weave 12") == "The draft isn't over. Type take CARD.\n"
    expect send("ann", "start") == "A panel is already under way.\n"
    expect send("ann", "join") == "You're already in line.\n"
    expect send("ann", "try 7") == "That card isn't in play.\n"
    expect send("ann", "knit") == "That isn't a command. Type help.\n"
    expect receive("bob") == ""
  })
}

test "anyone may look, and ask who is in line or for help" {
  with_server(() => {
    enter("cy")
    expect send("cy", "look") == "The loom is bare. Type join, and then start.\n"
    expect send("cy", "help").starts_with("Up to three weavers")
    _ = start_panel()
    _ = receive("cy")
    expect send("cy", "who".pad_end(256)) == "In line, with points so far: ann 0, bob 0\n"
    expect send("cy", "look").starts_with("\n  shaft ")
    expect send("bob", "look").count("Your secret motif") == 2  // The first came with the start.
  })
}

test "nobody can use an absent weaver's name until the panel is finished" {
  with_server(() => {
    _ = start_panel()
    close("ann")
    expect receive("bob").contains("ann has gone.\nThe loom takes ")
    expect send("spy", "ann").ends_with("That name is taken. Try another.\n")
    expect send("bob", "leave").contains("The panel is cut")
    enter("ann")
  })
}

// ## Deals

fn motif_in(text: Str) -> Text {
  (text.cut_text("Your secret motif is ").1 else panic("no motif was given")).cut(':').0
}

test "each panel is dealt afresh" {
  with_server(() => {
    enter("ann")
    openings = List.filled_by(10, _ => run_solo_panel("ann"))
    expect Set.of(openings.map(opening => cards_on_offer(opening))).size == 10
    expect Set.of(openings.map(opening => motif_in(opening))).size > 1
  })
}

test "each of three weavers is told only their own motif, which is the one that's scored" {
  with_server(() => {
    players: List<Text> = ["ann", "bob", "cy", "di"]
    line_up(players)
    opening = send("di", "start")
    wait(4m + 5s)  // The first two run out of time.
    seen = players.map(name => send(name, "look\ntry {cards_on_offer(opening)[8]}\nwho"))
    verdict = send("cy", "leave")
    for seat in 0..3 {
      motif = motif_in(seen[seat])
      expect not opening.contains(motif)
      for reader, text in seen { expect text.contains(motif) == (reader == seat) }
      expect verdict.lines()
        .any(line => line.starts_with("  {players[seat]} scores") and line.contains(motif))
    }
  })
}

// ## Players who act at once

test "when both weavers reach for a card at once, it's taken once" {
  with_server(() => {
    card = cards_on_offer(start_panel())[0]
    replies = simulate(only: [], () => tasks.map(["ann", "bob"], name => send(name, "take {card}")))
    expect replies.all(reply => reply.count(" takes ") == 1 and reply.contains("ann takes {card}."))
  })
}

test "of the players who type start at once, one starts a panel" {
  with_server(() => {
    players: List<Text> = ["ann", "bob", "cy"]
    line_up(players)
    replies = simulate(only: [], () => tasks.map(players, name => send(name, "start")))
    expect replies.all(
      reply => reply.count("A new panel") == 1 and reply.count("Your secret motif") == 1
    )
    expect replies.count(reply => reply.contains("A panel is already under way.")) == 2
  })
}

test "when every weaver hangs up at once, the panel is finished once" {
  with_server(() => {
    enter("cy")
    _ = start_panel()
    simulate(only: [], () => tasks.each_index(2, at => close(["ann", "bob"][at])))
    seen = receive("cy")
    expect seen.count("The loom takes") == 6 and seen.count("The loom weaves") == 6
    expect seen.count("The panel is cut") == 1
    for name in ["ann", "bob"] { enter(name) }
  })
}
