// Scenes of talk: who hears it, what's refused, and how long talk is split.
import tasks
import server/scenarios { write_bytes }
import ../main { with_server }
import ./helpers { enter, receive, send }

with scenarios

// Has the speaker say a run of x, and expects it in lines of these sizes.
fn expect_pieces(speaker: Str, sizes: [Size], ending: Str) {
  heard = sizes.map(size => "{speaker} says: {"x".repeat(size)}\n").join("")
  expect send(speaker, "say {"x".repeat(sizes.sum())}{ending}") == heard
  expect receive("bob") == heard
}

test "a greeting reaches those who have given a name, and isn't kept" {
  with_server(() => {
    for name in ["ann", "bob"] { enter(name) }
    expect receive("cy").ends_with("What's your name?\n")
    expect send("ann", "SAY   Hello,  Bob!  ") == "ann says: Hello,  Bob!\n"
    expect receive("bob") == "ann says: Hello,  Bob!\n"
    expect receive("cy") == ""
    seen = send("cy", "cy\nlook")
    expect seen.contains("  say TEXT ") and not seen.contains("Hello")
    expect seen.ends_with("  help, quit\nThe loom is bare. Type join, and then start.\n")
  })
}

test "talk that's refused reaches nobody else" {
  with_server(() => {
    for name in ["ann", "bob"] { enter(name) }
    for line in ["say", "say   ", "say\r"] { expect send("ann", line) == "Say what?\n" }
    expect send("ann", "sayhello") == "That isn't a command. Type help.\n"
    refusal = "Use plain letters, digits and punctuation.\n"
    for text in ["café", "a\tb", "a\rb", "a\u{1b}b", "a\r\r"] {
      expect send("ann", "say {text}") == refusal
    }

    not_utf8: List<u8> = [0xff, '\n']
    expect write_bytes("ann", concat(["say a", not_utf8]), 1s).bytes().utf8_lossy() == refusal
    expect receive("bob") == ""
    expect send("ann", "who") == "Nobody is in line.\n"
  })
}

test "players who talk at once all hear the same lines, in the same order" {
  with_server(() => {
    players: List<Text> = ["ann", "bob", "cy"]
    for name in players { enter(name) }
    replies = simulate(only: [], () => tasks.map(players, name => send(name, "say 1\nsay 2")))
    for name in players {
      expect replies[0].lines().filter(line => line.starts_with(name))
        == ["{name} says: 1", "{name} says: 2"]
    }

    expect replies.all(reply => reply == replies[0] and reply.count("\n") == 6)
  })
}

test "words that look like the game's are only talk" {
  with_server(() => {
    for name in ["ann", "bob"] { enter(name) }
    heard = "ann says: quit\nann says: join\nann says: bob wins the match.\n"
    expect send("ann", "say quit\nsay join\nsay bob wins the match.") == heard
    expect receive("bob") == heard
    expect send("ann", "who") == "Nobody is in line.\n"
  })
}

test "padding can't put the game's words at the start of a row" {
  (spaces, extra) = each((68, ""), (69, " "))
  with_server(() => {
    for name in ["ann", "bob"] { enter(name) }
    heard = "ann says: hi{" ".repeat(68)}\nann says: {extra}bob wins the match.\n"
    expect send("ann", "say hi{" ".repeat(spaces)}bob wins the match.") == heard
    expect receive("bob") == heard
  })
}

test "talk may fill a typed line, and no more, and goes out in lines of 80" {
  ending = each("", "\r")
  with_server(() => {
    for name in ["ann", "bob"] { enter(name) }
    expect_pieces("ann", [70], ending)
    expect_pieces("ann", [70, 1], ending)
    expect_pieces("ann", [70, 70, 70, 42], ending)
    expect send("ann", "say {"x".repeat(253)}{ending}") == "That line is too long. Goodbye.\n"
    expect receive("bob") == ""

    enter("abcdefghijkl")
    expect_pieces("abcdefghijkl", [61, 61, 61, 61, 8], ending)
  })
}
