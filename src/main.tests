// These tests run the real main on a simulated network and clock.
import tasks
import server/scenarios { checkpoint, close, send_sigterm, wait, write_bytes }

with scenarios

fn with_server(scenario: fn()) {
  scenarios.run(main, settings: ["--listen", "127.0.0.1:8090"], scenario)
}

// Sends a line on the named connection, which stays open, and returns what arrives.
fn send(connection: Str, line: Str) -> Text {
  write_bytes(connection, "{line}\n", 1s).bytes().utf8_lossy()
}

fn receive(connection: Str) -> Text { write_bytes(connection, "", 1s).bytes().utf8_lossy() }

fn enter(name: Str) { expect send(name, name).contains("Welcome, {name}.") }

test "a name is held until its connection ends" {
  with_server(() => {
    enter("ann")
    expect send("other", "ANN").ends_with("That name is taken. Try another.\n")
    close("ann")
    wait(1s)
    expect send("other", "Ann\r").starts_with("Welcome, ann.")
    expect send("other", "quit") == "Goodbye.\n"
    enter("ann")
  })
}

test "of the clients that ask for a name at once, one gets it" {
  with_server(() => {
    replies = simulate(only: [], () => tasks.map_index(3, i => send("client-{i}", "ann")))
    expect replies.count(reply => reply.contains("Welcome")) == 1
  })
}

test "a first line that isn't a name closes the connection" {
  with_server(() => {
    reply = write_bytes("stranger", "EHLO there\nann\n", 1s)
    expect reply.bytes().ends_with("A name is 1 to 12 of a-z and 0-9. Goodbye.\n")
    expect reply.is_closed()
  })
}

test "a line that's too long closes the connection" {
  with_server(() => {
    enter("ann")
    expect send("ann", "x".repeat(257)) == "That line is too long. Goodbye.\n"
  })
}

test "a shutdown says goodbye, and doesn't wait for an idle client" {
  with_server(() => {
    enter("ann")
    since = checkpoint()
    send_sigterm()
    expect since.exit_codes() == [0]
    expect checkpoint().at - since.at < 1000
    expect receive("ann") == "The hall is closing. Goodbye.\n"
  })
}

// Starts a panel for ann and bob, and returns what ann is told.
fn start_panel() -> Text {
  for name in ["ann", "bob"] {
    enter(name)
    _ = send(name, "join")
  }

  send("ann", "START")
}

fn cards_on_offer(board: Str) -> List<Text> {
  listing = board.cut_text("Cards to take:\n").1 else panic("no cards are on offer")
  listing.lines()[..9].map(line => "{line[..7].trim()}")
}

test "two players weave a panel while a third watches" {
  with_server(() => {
    enter("cy")
    opening = start_panel()
    expect opening.count("Your secret motif") == 1
    cards = cards_on_offer(opening)
    weavers = ["ann", "bob"]
    for row in [0, 1, 3, 2, 4, 5] { _ = send(weavers[row % 2], "take {cards[row]}") }
    for row in 0..6 { _ = send(weavers[row % 2], "weave {cards[row]}") }

    seen = receive("cy")
    expect seen.count("The panel is cut") == 1 and seen.contains("  bob scores ")
    expect not seen.contains("Your secret motif")

    // Each of the six rows was the same every time that it was printed.
    expect Set.of(
      seen.lines().filter(line => line.starts_with("  row ")).map(line => "{line}")
    ).size == 6
  })
}

test "a mistake is explained only to the player who made it" {
  with_server(() => {
    enter("cy")
    expect send("cy", "start") == "Type join first.\n"
    expect send("cy", "leave") == "You aren't in line.\n"
    expect send("cy", "take 12") == "No panel is under way.\n"
    _ = start_panel()
    _ = receive("bob")
    expect send("bob", "take 12") == "Wait for ann.\n"
    expect send("ann", "take 7") == "That card isn't on offer.\n"
    expect send("ann", "weave 12") == "The draft isn't over. Type take CARD.\n"
    expect send("ann", "start") == "A panel is already under way.\n"
    expect send("ann", "join") == "You're already in line.\n"
    expect send("ann", "try 7") == "That card isn't in play.\n"
    expect send("ann", "knit") == "That isn't a command. Type help.\n"
    expect receive("bob") == ""
  })
}

test "when both weavers reach for a card at once, it's taken once" {
  with_server(() => {
    card = cards_on_offer(start_panel())[0]
    replies = simulate(only: [], () => tasks.map(["ann", "bob"], name => send(name, "take {card}")))
    expect replies.all(reply => reply.count(" takes ") == 1 and reply.contains("ann takes {card}."))
  })
}

test "nobody can use an absent weaver's name until the panel is finished" {
  with_server(() => {
    _ = start_panel()
    close("ann")
    expect receive("bob").contains("ann has gone.\nThe loom takes ")
    expect send("spy", "ann").ends_with("That name is taken. Try another.\n")
    expect send("bob", "leave").contains("The panel is cut")
    enter("ann")
  })
}

test "a quiet weaver is warned, and after two minutes the loom moves on" {
  with_server(() => {
    _ = start_panel()
    wait(115s)
    expect receive("ann") == "You have 20 seconds left.\n"
    wait(6s)
    expect receive("ann").starts_with("ann ran out of time")

    wait(110s)
    expect not receive("bob").contains("bob ran out of time")
    wait(10s)
    expect receive("bob").contains("The panel is cut")
  })
}

test "a flood of commands is slowed down, and none is lost" {
  with_server(() => {
    for name in ["ann", "bob"] { enter(name) }
    since = checkpoint()
    _ = send("ann", "join\nleave\n".repeat(50))
    var seen = ""
    while seen.count("\n") < 100 and checkpoint().at - since.at < 20_000 {
      seen.add(receive("bob"))
    }

    expect seen.count("ann leaves the line.") == 50
    expect checkpoint().at - since.at >= 7_000
  })
}
