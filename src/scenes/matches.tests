// Scenes of a match that's played through the server.
import tasks
import server/scenarios { close, wait }
import ../main { with_server }
import ./helpers { cards_on_offer, enter, line_up, receive, send }

with scenarios

// Leaves the loom to finish the panel, and then puts these weavers back in line.
fn skip_panel(weavers: [Str]) {
  for name in weavers { _ = send(name, "leave") }
  for name in weavers { _ = send(name, "join") }
}

test "match is explained, and refused with a reason" {
  with_server(() => {
    enter("ann")
    expect send("ann", "help").contains("  match N ")
    expect send("ann", "match") == "Type join first.\n"
    _ = send("ann", "join")
    expect send("ann", "match") == "A match needs two weavers.\n"
    for line in ["match 0", "match 4", "match two"] {
      expect send("ann", line) == "That isn't a command. Type help.\n"
    }

    line_up(["bob"])
    _ = send("bob", "start")
    _ = receive("ann")
    expect send("ann", "match") == "A panel is already under way.\n"
  })
}

test "the next panel begins 30 seconds after the verdict, and is dealt afresh" {
  with_server(() => {
    line_up(["ann", "bob"])
    var openings: List<Text> = [send("bob", "MATCH 2")]
    expect openings[0].starts_with("A match of 4 panels for ann, bob.\nPanel 1 of 4.\nA new panel")
    for number in 2..=4 {
      skip_panel(["ann", "bob"])
      wait(28s)
      expect not send("bob", "who").contains("Panel {number}")
      wait(2s)
      openings.push(receive("bob"))
      expect openings[number - 1].starts_with("Panel {number} of 4.\n")
    }

    expect Set.of(openings.map(opening => cards_on_offer(opening))).size == 4
  })
}

test "a match goes on without a weaver whose connection dropped" {
  with_server(() => {
    line_up(["ann", "bob", "cy"])
    _ = send("ann", "match")
    close("cy")
    for _ in 0..2 {
      expect send("spy", "cy").ends_with("That name is taken. Try another.\n")
      skip_panel(["ann", "bob"])
      expect send("spy", "cy") == "That name is taken. Try another.\n"
      wait(30s)
    }

    expect receive("ann").cut_text("A new panel for cy, ann, bob.").1 is some(opening)
      and opening.contains(" for cy.\n")
      and opening.ends_with("It's ann's turn: take CARD\n")
    skip_panel(["ann", "bob"])
    expect send("spy", "cy").starts_with("Welcome, cy.")
    expect send("spy", "join\nwho").ends_with(", cy 0\n")
  })
}

// ## Players who act at once

test "of the players who type match or start at once, one gets the loom" {
  with_server(() => {
    players: List<Text> = ["ann", "bob", "cy"]
    line_up(players)
    replies = simulate(only: [], () => tasks.map(players, name => {
      send(name, if name == "cy" { "start" } else { "match" })
    }))

    expect replies.all(reply => reply.count("A new panel") == 1)
    expect replies.count(reply => reply.contains(" is already under way.")) == 2
  })
}

test "when both weavers type start as the break runs out, one panel begins" {
  pause = each(28s, 29s, 30s)
  with_server(() => {
    line_up(["ann", "bob"])
    _ = send("ann", "match 2")
    skip_panel(["ann", "bob"])
    for name in ["ann", "bob"] { _ = send(name, "who") }
    wait(pause)
    replies = simulate(only: [], () => tasks.map(["ann", "bob"], name => send(name, "start")))
    wait(1m)
    for at, name in ["ann", "bob"] {
      seen = replies[at] + receive(name)
      expect seen.count("A new panel") == 1 and seen.count("Panel 2 of 4.") == 1
    }
  })
}
