// Scenes of a connection: its name, its lines, its pace, its reading and its end.
import tasks
import server/scenarios { checkpoint, close, wait, write_bytes, write_bytes_until }
import ../main { with_server }
import ./helpers { Chatter, enter, receive, run_solo_panel, send, start_panel }

with scenarios

// ## Names

test "a name is held until its connection ends" {
  with_server(() => {
    enter("ann")
    expect send("other", "ANN").ends_with("That name is taken. Try another.\n")
    close("ann")
    wait(1s)
    expect send("other", "Ann\r").starts_with("Welcome, ann.")
    expect send("other", "quit") == "Goodbye.\n"
    enter("ann")
  })
}

test "of the clients that ask for a name at once, one gets it" {
  with_server(() => {
    replies = simulate(only: [], () => tasks.map_index(3, i => send("client-{i}", "ann")))
    expect replies.count(reply => reply.contains("Welcome")) == 1
  })
}

test "a first line that isn't a name closes the connection" {
  with_server(() => {
    reply = write_bytes("stranger", "EHLO there\nann\n", 1s)
    expect reply.bytes().ends_with("A name is 1 to 12 of a-z and 0-9. Goodbye.\n")
    expect reply.is_closed()
  })
}

test "lines that are sent along with a name are answered in order" {
  with_server(() => {
    enter("ann")
    reply = send("bob", "ann\nbob\nwho")
    expect reply.contains("your name?\nThat name is taken. Try another.\nWelcome, bob.\n")
    expect reply.ends_with("  help, quit\nNobody is in line.\n")
  })
}

test "a client has a minute to give a name, and may then watch in silence" {
  with_server(() => {
    enter("ann")
    expect receive("stranger").ends_with("What's your name?\n")
    wait(55s)
    expect receive("stranger") == ""
    wait(5s)
    expect receive("stranger") == "You were quiet for too long. Goodbye.\n"
    wait(1h)
    expect send("ann", "who") == "Nobody is in line.\n"
  })
}

// ## Lines

test "a blank line gets no reply, and only quit by itself ends a named player's connection" {
  with_server(() => {
    for name in ["ann", "quit"] { enter(name) }
    for line in ["", "   ", "\t"] { expect send("quit", line) == "" }
    expect send("quit", "quit now") == "That isn't a command. Type help.\n"
    reply = write_bytes("quit", "  QUIT  \n", 1s)
    expect reply.bytes().utf8_lossy() == "Goodbye.\n" and reply.is_closed()
    expect receive("ann") == ""
  })
}

test "a line that's too long closes the connection" {
  with_server(() => {
    enter("ann")
    expect send("ann", "x".repeat(257)) == "That line is too long. Goodbye.\n"
  })
}

test "a line that's unfinished after five minutes closes the connection" {
  has_news = each(false, true)
  with_server(() => {
    for name in ["ann", "bob"] { enter(name) }
    _ = write_bytes("ann", "wh", 1s)
    for _ in 0..5 {
      wait(58s)
      if has_news { _ = send("bob", "join\nleave") }
    }

    expect not write_bytes("ann", "", 1s).is_closed()
    wait(10s)
    expect write_bytes("ann", "", 1s).is_closed()
  })
}

// ## Pace

test "a burst of thirty commands isn't slowed down" {
  with_server(() => {
    enter("ann")
    since = checkpoint()
    expect send("ann", "who\n".repeat(29) + "who") == "Nobody is in line.\n".repeat(30)
    expect checkpoint().at - since.at < 200
  })
}

test "a flood of commands is slowed down, and none is lost" {
  with_server(() => {
    for name in ["ann", "bob"] { enter(name) }
    since = checkpoint()
    _ = send("ann", "join\nleave\n".repeat(50))
    var seen = ""
    while seen.count("\n") < 100 and checkpoint().at - since.at < 20_000 {
      seen.add(receive("bob"))
    }

    expect seen.count("ann leaves the line.") == 50
    expect checkpoint().at - since.at >= 7_000
  })
}

test "a flood of tries at a taken name is slowed down" {
  with_server(() => {
    enter("ann")
    expect send("other", "ann\n".repeat(99) + "ann").count("That name is taken.") <= 45
  })
}

type TryCount = Int where 0 <= it <= 80
type Filler = Int where 0 <= it < 5

test "eighty lines of any kind take five seconds, before or after a name is given" (
  tries: TryCount,
  fillers: [Filler; 80],
) {
  with_server(() => {
    enter("ann")
    var lines = "ann\n".repeat(tries) + "bob\n"
    for filler in fillers[tries..] {
      lines.add(["\n", "knit\n", "who\n", "join\n", "leave\n"][filler])
    }

    since = checkpoint()
    reply = write_bytes_until("bob", lines + "quit\n", 10s, _ => false)
    expect reply.bytes().ends_with("Goodbye.\n") and reply.is_closed()
    expect 5_000 <= checkpoint().at - since.at <= 5_500
  })
}

// ## A weaver's burst

test "a weaver's burst doesn't wait for anyone else's lines" (chatter: Chatter) {
  with_server(() => {
    _ = start_panel()
    _ = send("bob", "leave")
    for name in ["cy", "di", "eve"] { enter(name) }
    wait(3s)
    burst = "say hi\n".repeat(chatter) + "join"
    simulate(only: [], () => tasks.each_index(3, at => {
      _ = send(["cy", "bob", "di"][at], burst)
    }))

    expect receive("eve").contains("bob says: hi\n".repeat(chatter) + "bob is number ")
  })
}

test "the lines of a weaver's burst end as anyone's do, and have the same limit" {
  ending = each("", "\r")
  with_server(() => {
    _ = start_panel()
    lines = ["who", "say a", "say a\r\r", "say b".pad_end(256), "say c".pad_end(257)]
    expect send("ann", lines.join("{ending}\n") + ending).lines()[1..] == [
      "ann says: a",
      "Use plain letters, digits and punctuation.",
      "ann says: b",
      "That line is too long. Goodbye.",
    ]
  })
}

test "after a weaver's burst, only an unfinished line closes the connection" {
  rest = each("", "wh")
  with_server(() => {
    _ = start_panel()
    _ = write_bytes("ann", "who\nwho\n{rest}", 1s)
    wait(4m + 55s)
    expect not write_bytes("ann", "", 1s).is_closed()
    wait(10s)
    expect write_bytes("ann", "", 1s).is_closed() == (rest != "")
  })
}

// ## Slow readers

test "a client that stops reading holds nobody up, and is cut off" {
  with_server(() => {
    for name in ["ann", "bob"] { enter(name) }
    for _ in 0..110 { expect run_solo_panel("bob").contains("The panel is cut") }

    reply = write_bytes("ann", "", 1s)
    expect reply.bytes().ends_with("You fell too far behind. Goodbye.\n") and reply.is_closed()
    enter("ann")
  })
}

test "a client that pauses until its socket is full, but not for too long, misses nothing" {
  with_server(() => {
    for name in ["ann", "bob", "cy"] { enter(name) }
    for _ in 0..2 {
      var told_to_cy = ""
      while told_to_cy.size < 100_000 {
        _ = run_solo_panel("bob")
        told_to_cy.add(receive("cy"))
      }

      expect receive("ann") == told_to_cy
    }
  })
}
