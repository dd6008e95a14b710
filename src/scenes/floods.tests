// Scenes in which a crowd floods the hall.
import tasks
import server/scenarios { checkpoint, send_sigterm, write_bytes, write_bytes_until }
import ../main { with_server }
import ./helpers {
  cards_on_offer, enter, last_arrival, line_up, reach_break, receive, send, start_panel, wait_until,
}

with scenarios

// Each pest has a connection of their own, and types these lines at the same time as the others.
fn flood(pest_count: Size, lines: Str) {
  tasks.each_index(pest_count, pest => {
    name = "pest{pest.zero_pad(8)}"
    _ = send(name, "{name}\n{lines}")
  })
}

// Afterward, more joins are waiting than the next second can take.
fn fill_the_news() { flood(350, "join\nleave\njoin") }

// ## Floods of commands

test "a stranger who keeps reconnecting can't flood out a watcher" {
  with_server(() => {
    enter("ann")
    since = checkpoint()
    var visits = 0
    while checkpoint().at - since.at < 2_000 {
      visits += 1
      name = "pest{visits}"
      _ = send(name, "{name}\n" + "join\nstart\nleave\n".repeat(9) + "quit")
    }

    expect not write_bytes("ann", "", 1s).is_closed()
  })
}

test "a crowd can't flood a weaver out of their panel" {
  with_server(() => {
    card = cards_on_offer(start_panel())[0]
    flood(120, "join\nleave\n".repeat(15))
    expect not write_bytes("ann", "", 1s).is_closed()
    expect send("ann", "take {card}").contains("ann takes {card}.")
  })
}

test "during a flood, a join waits its turn, and the lines after it keep their order" {
  with_server(() => {
    enter("ann")
    fill_the_news()
    reply = write_bytes_until("ann", "join\njoin\nleave\nquit\n", 10s, _ => false)
    lines = reply.bytes().utf8_lossy().lines().map(line => "{line}")
    own = lines.filter(line => not line.starts_with("pest"))
    expect own[0].starts_with("ann is number ")
    expect own[1..] == ["You're already in line.", "ann leaves the line.", "Goodbye."]
  })
}

test "a shutdown says goodbye to a client whose join is waiting" {
  with_server(() => {
    enter("ann")
    fill_the_news()
    expect not send("ann", "join").contains("ann is number")
    since = checkpoint()
    send_sigterm()
    expect since.exit_codes() == [0]
    expect receive("ann").ends_with("The hall is closing. Goodbye.\n")
  })
}

// ## Floods of talk

test "a crowd's talk can't flood a weaver out, or hold up their move" {
  with_server(() => {
    card = cards_on_offer(start_panel())[0]
    flood(100, "say {"x".repeat(252)}\n".repeat(30))
    reply = write_bytes("ann", "say Hush!\ntake {card}\n", 1s)
    seen = reply.bytes().utf8_lossy()
    expect seen.contains("ann takes {card}.") and not seen.contains("Hush!")
    expect not reply.is_closed()
    expect List.filled_by(5, _ => receive("ann")).join("").count("\nann says: Hush!\n") == 1
  })
}

test "during a flood, a watcher's talk waits its turn, and the lines after it keep their order" {
  with_server(() => {
    enter("ann")
    flood(100, "say {"x".repeat(252)}")
    reply = write_bytes_until("ann", "say Hi.\nwho\nsay Bye.\nquit\n", 10s, _ => false)
    expect reply.bytes().utf8_lossy().lines().filter(line => not line.starts_with("pest"))
      == ["ann says: Hi.", "Nobody is in line.", "ann says: Bye.", "Goodbye."]
  })
}

// ## A weaver who comes back

test "a weaver who is back just in time is in line at once, though 490 others flood the hall" {
  set_time_limit(120s)
  lines = each("join", "say brb\nstart\njoin")
  with_server(() => {
    start = reach_break()
    wait_until(start, 24_000)
    flood(490, "say {"x".repeat(252)}\n".repeat(lines.count("say")) + "join\nleave\n".repeat(10))
    wait_until(start, 27_000)
    expect send("bob", lines).contains("\nbob is number ")
    expect checkpoint().at - start < 27_500

    var seen = ""
    while not seen.contains("\nPanel 2 of 2.\n") and last_arrival() - start < 31_000 {
      seen.add(receive("bob"))
    }

    expect 30_000 <= last_arrival() - start <= 31_000
  })
}

test "a weaver who is back in a panel keeps their cards, though 490 others flood the hall" {
  set_time_limit(120s)
  (opening, lines) = each(("start", "join"), ("match", "say brb\nstart\nmatch\njoin"))
  with_server(() => {
    line_up(["ann", "bob"])
    card = cards_on_offer(send("ann", opening))[0]
    _ = send("bob", "leave")
    start = checkpoint().at
    flood(490, "join\nleave\n".repeat(15))
    wait_until(start, 3_000)
    var seen = send("bob", lines)
    wait_until(start, 4_000)
    _ = send("ann", "take {card}")
    seen.add(receive("bob"))

    (before, after) = seen.cut_text("ann takes {card}.")
    expect before.contains("\nbob is number ") and not seen.contains("The loom takes")
    expect after is some(rest) and rest.contains("It's bob's turn")
  })
}
