// These tests run the real main on a simulated network and clock.
import tasks
import server/scenarios { checkpoint, close, send_sigterm, wait, write_bytes }

with scenarios

fn with_server(scenario: fn()) {
  scenarios.run(main, settings: ["--listen", "127.0.0.1:8090"], scenario)
}

// Sends a line on the named connection, which stays open, and returns what arrives.
fn send(connection: Str, line: Str) -> Text {
  write_bytes(connection, "{line}\n", 1s).bytes().utf8_lossy()
}

fn receive(connection: Str) -> Text { write_bytes(connection, "", 1s).bytes().utf8_lossy() }

fn enter(name: Str) { expect send(name, name).contains("Welcome, {name}.") }

test "a name is held until its connection ends" {
  with_server(() => {
    enter("ann")
    expect send("other", "ANN").ends_with("That name is taken. Try another.\n")
    close("ann")
    wait(1s)
    expect send("other", "Ann\r").starts_with("Welcome, ann.")
    expect send("other", "quit") == "Goodbye.\n"
    enter("ann")
  })
}

test "of the clients that ask for a name at once, one gets it" {
  with_server(() => {
    replies = simulate(only: [], () => tasks.map_index(3, i => send("client-{i}", "ann")))
    expect replies.count(reply => reply.contains("Welcome")) == 1
  })
}

test "a first line that isn't a name closes the connection" {
  with_server(() => {
    reply = write_bytes("stranger", "EHLO there\nann\n", 1s)
    expect reply.bytes().ends_with("A name is 1 to 12 of a-z and 0-9. Goodbye.\n")
    expect reply.is_closed()
  })
}

test "a line that's too long closes the connection" {
  with_server(() => {
    enter("ann")
    expect send("ann", "x".repeat(257)) == "That line is too long. Goodbye.\n"
  })
}

test "a shutdown says goodbye, and doesn't wait for an idle client" {
  with_server(() => {
    enter("ann")
    since = checkpoint()
    send_sigterm()
    expect since.exit_codes() == [0]
    expect checkpoint().at - since.at < 1000
    expect receive("ann") == "The hall is closing. Goodbye.\n"
  })
}
