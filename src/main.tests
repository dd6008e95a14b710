// These tests run the real main on a simulated network and clock.
import sim
import tasks
import server/scenarios { checkpoint, close, send_sigterm, wait, write_bytes, write_bytes_until }
import ./scenes/helpers {
  Chatter, Stall, cards_on_offer, enter, expect_on_time, last_arrival, line_up, reach_break,
  receive, send, start_panel, time_of, wait_until,
}

with scenarios

pub fn with_server(scenario: fn()) {
  scenarios.run(main, settings: ["--listen", "127.0.0.1:8090"], scenario)
}

test "without a good address to listen on, the program names --listen and exits with 2" {
  arguments = each("", "--listen nonsense")
  scenarios.run(main, autostart: false, () => {
    outcome = scenarios.run_command(arguments)
    expect outcome.exit_code == 2 and outcome.stderr.contains("--listen")
    expect not (outcome.stdout + outcome.stderr).contains("listening on")
  })
}

test "on a port that's in use, the program exits with 1" {
  with_server(() => {
    outcome = scenarios.run_command("--listen 127.0.0.1:8090")
    expect outcome.exit_code == 1
    expect not (outcome.stdout + outcome.stderr).contains("listening on")
  })
}

test "a shutdown says goodbye, and doesn't wait for an idle client" {
  with_server(() => {
    enter("ann")
    since = checkpoint()
    send_sigterm()
    expect since.exit_codes() == [0]
    expect checkpoint().at - since.at < 1000
    expect receive("ann") == "The hall is closing. Goodbye.\n"
  })
}

test "a quiet weaver is warned, and after two minutes the loom moves on" {
  with_server(() => {
    _ = start_panel()
    wait(115s)
    expect receive("ann") == "You have 20 seconds left.\n"
    wait(6s)
    expect receive("ann").starts_with("ann ran out of time")

    wait(110s)
    expect not receive("bob").contains("bob ran out of time")
    wait(10s)
    expect receive("bob").contains("The panel is cut")
  })
}

test "a stranger who keeps reconnecting can't flood out a watcher" {
  with_server(() => {
    enter("ann")
    since = checkpoint()
    var visits = 0
    while checkpoint().at - since.at < 2_000 {
      visits += 1
      name = "pest{visits}"
      _ = send(name, "{name}\n" + "join\nstart\nleave\n".repeat(9) + "quit")
    }

    expect not write_bytes("ann", "", 1s).is_closed()
  })
}

// Each pest has a connection of their own, and types these lines at the same time as the others.
fn flood(pest_count: Size, lines: Str) {
  tasks.each_index(pest_count, pest => {
    name = "pest{pest.zero_pad(8)}"
    _ = send(name, "{name}\n{lines}")
  })
}

test "a crowd can't flood a weaver out of their panel" {
  with_server(() => {
    card = cards_on_offer(start_panel())[0]
    flood(120, "join\nleave\n".repeat(15))
    expect not write_bytes("ann", "", 1s).is_closed()
    expect send("ann", "take {card}").contains("ann takes {card}.")
  })
}

// Afterward, more joins are waiting than the next second can take.
fn fill_the_news() { flood(350, "join\nleave\njoin") }

test "during a flood, a join waits its turn, and the lines after it keep their order" {
  with_server(() => {
    enter("ann")
    fill_the_news()
    reply = write_bytes_until("ann", "join\njoin\nleave\nquit\n", 10s, _ => false)
    lines = reply.bytes().utf8_lossy().lines().map(line => "{line}")
    own = lines.filter(line => not line.starts_with("pest"))
    expect own[0].starts_with("ann is number ")
    expect own[1..] == ["You're already in line.", "ann leaves the line.", "Goodbye."]
  })
}

test "a shutdown says goodbye to a client whose join is waiting" {
  with_server(() => {
    enter("ann")
    fill_the_news()
    expect not send("ann", "join").contains("ann is number")
    since = checkpoint()
    send_sigterm()
    expect since.exit_codes() == [0]
    expect receive("ann").ends_with("The hall is closing. Goodbye.\n")
  })
}

// ## Talk

test "a greeting reaches those who have given a name, and isn't kept" {
  with_server(() => {
    for name in ["ann", "bob"] { enter(name) }
    expect receive("cy").ends_with("What's your name?\n")
    expect send("ann", "SAY   Hello,  Bob!  ") == "ann says: Hello,  Bob!\n"
    expect receive("bob") == "ann says: Hello,  Bob!\n"
    expect receive("cy") == ""
    seen = send("cy", "cy\nlook")
    expect seen.contains("  say TEXT ") and not seen.contains("Hello")
    expect seen.ends_with("  help, quit\nThe loom is bare. Type join, and then start.\n")
  })
}

test "talk that's refused reaches nobody else" {
  with_server(() => {
    for name in ["ann", "bob"] { enter(name) }
    for line in ["say", "say   ", "say\r"] { expect send("ann", line) == "Say what?\n" }
    expect send("ann", "sayhello") == "That isn't a command. Type help.\n"
    refusal = "Use plain letters, digits and punctuation.\n"
    for text in ["café", "a\tb", "a\rb", "a\u{1b}b", "a\r\r"] {
      expect send("ann", "say {text}") == refusal
    }

    not_utf8: List<u8> = [0xff, '\n']
    expect write_bytes("ann", concat(["say a", not_utf8]), 1s).bytes().utf8_lossy() == refusal
    expect receive("bob") == ""
    expect send("ann", "who") == "Nobody is in line.\n"
  })
}

test "words that look like the game's are only talk" {
  with_server(() => {
    for name in ["ann", "bob"] { enter(name) }
    heard = "ann says: quit\nann says: join\nann says: bob wins the match.\n"
    expect send("ann", "say quit\nsay join\nsay bob wins the match.") == heard
    expect receive("bob") == heard
    expect send("ann", "who") == "Nobody is in line.\n"
  })
}

test "padding can't put the game's words at the start of a row" {
  (spaces, extra) = each((68, ""), (69, " "))
  with_server(() => {
    for name in ["ann", "bob"] { enter(name) }
    heard = "ann says: hi{" ".repeat(68)}\nann says: {extra}bob wins the match.\n"
    expect send("ann", "say hi{" ".repeat(spaces)}bob wins the match.") == heard
    expect receive("bob") == heard
  })
}

// Has the speaker say a run of x, and expects it in lines of these sizes.
fn expect_pieces(speaker: Str, sizes: [Size], ending: Str) {
  heard = sizes.map(size => "{speaker} says: {"x".repeat(size)}\n").join("")
  expect send(speaker, "say {"x".repeat(sizes.sum())}{ending}") == heard
  expect receive("bob") == heard
}

test "talk may fill a typed line, and no more, and goes out in lines of 80" {
  ending = each("", "\r")
  with_server(() => {
    for name in ["ann", "bob"] { enter(name) }
    expect_pieces("ann", [70], ending)
    expect_pieces("ann", [70, 1], ending)
    expect_pieces("ann", [70, 70, 70, 42], ending)
    expect send("ann", "say {"x".repeat(253)}{ending}") == "That line is too long. Goodbye.\n"
    expect receive("bob") == ""

    enter("abcdefghijkl")
    expect_pieces("abcdefghijkl", [61, 61, 61, 61, 8], ending)
  })
}

test "talk in a panel takes no card, and doesn't restart the clock" {
  with_server(() => {
    enter("cy")
    card = cards_on_offer(start_panel())[0]
    start = last_arrival()
    for name in ["bob", "cy"] { _ = receive(name) }
    board = send("cy", "look")

    wait_until(start, 60_000)
    first = send("ann", "say Thinking...")
    heard = "ann says: Thinking...\ncy says: take 135\ncy says: take {card}\n"
    expect send("cy", "say take 135\nsay take {card}") == heard
    expect first + receive("ann") == heard
    expect receive("bob") == heard
    expect send("cy", "look") == board

    _ = expect_on_time("ann", "You have 20 seconds left.\n", start + 100_000)
    _ = expect_on_time("ann", "ann ran out of time", start + 120_000)
  })
}

test "talk in a break neither ends it nor lengthens it" {
  with_server(() => {
    start = reach_break()
    _ = send("bob", "join")
    _ = receive("ann")
    wait_until(start, 10_000)
    expect send("bob", "say start") == "bob says: start\n"
    expect receive("ann") == "bob says: start\n"
    _ = expect_on_time("ann", "Panel 2 of 2.\n", start + 30_000)
  })
}

test "players who talk at once all hear the same lines, in the same order" {
  with_server(() => {
    players: List<Text> = ["ann", "bob", "cy"]
    for name in players { enter(name) }
    replies = simulate(only: [], () => tasks.map(players, name => send(name, "say 1\nsay 2")))
    for name in players {
      expect replies[0].lines().filter(line => line.starts_with(name))
        == ["{name} says: 1", "{name} says: 2"]
    }

    expect replies.all(reply => reply == replies[0] and reply.count("\n") == 6)
  })
}

test "a crowd's talk can't flood a weaver out, or hold up their move" {
  with_server(() => {
    card = cards_on_offer(start_panel())[0]
    flood(100, "say {"x".repeat(252)}\n".repeat(30))
    reply = write_bytes("ann", "say Hush!\ntake {card}\n", 1s)
    seen = reply.bytes().utf8_lossy()
    expect seen.contains("ann takes {card}.") and not seen.contains("Hush!")
    expect not reply.is_closed()
    expect List.filled_by(5, _ => receive("ann")).join("").count("\nann says: Hush!\n") == 1
  })
}

test "during a flood, a watcher's talk waits its turn, and the lines after it keep their order" {
  with_server(() => {
    enter("ann")
    flood(100, "say {"x".repeat(252)}")
    reply = write_bytes_until("ann", "say Hi.\nwho\nsay Bye.\nquit\n", 10s, _ => false)
    expect reply.bytes().utf8_lossy().lines().filter(line => not line.starts_with("pest"))
      == ["ann says: Hi.", "Nobody is in line.", "ann says: Bye.", "Goodbye."]
  })
}

test "a weaver who is back just in time is in line at once, though 490 others flood the hall" {
  set_time_limit(120s)
  lines = each("join", "say brb\nstart\njoin")
  with_server(() => {
    start = reach_break()
    wait_until(start, 24_000)
    flood(490, "say {"x".repeat(252)}\n".repeat(lines.count("say")) + "join\nleave\n".repeat(10))
    wait_until(start, 27_000)
    expect send("bob", lines).contains("\nbob is number ")
    expect checkpoint().at - start < 27_500

    var seen = ""
    while not seen.contains("\nPanel 2 of 2.\n") and last_arrival() - start < 31_000 {
      seen.add(receive("bob"))
    }

    expect 30_000 <= last_arrival() - start <= 31_000
  })
}

test "a weaver who is back in a panel keeps their cards, though 490 others flood the hall" {
  set_time_limit(120s)
  (opening, lines) = each(("start", "join"), ("match", "say brb\nstart\nmatch\njoin"))
  with_server(() => {
    line_up(["ann", "bob"])
    card = cards_on_offer(send("ann", opening))[0]
    _ = send("bob", "leave")
    start = checkpoint().at
    flood(490, "join\nleave\n".repeat(15))
    wait_until(start, 3_000)
    var seen = send("bob", lines)
    wait_until(start, 4_000)
    _ = send("ann", "take {card}")
    seen.add(receive("bob"))

    (before, after) = seen.cut_text("ann takes {card}.")
    expect before.contains("\nbob is number ") and not seen.contains("The loom takes")
    expect after is some(rest) and rest.contains("It's bob's turn")
  })
}

test "a server that wakes late for each second doesn't lengthen a turn" {
  with_server(() => {
    _ = start_panel()
    start = last_arrival()
    simulate(only: [], () => {
      sim.set_max_delay(200ms)
      wait(95s)
    })

    _ = expect_on_time("ann", "You have 20 seconds left.\n", start + 100_000)
  })
}

// ## Whole turns and breaks

// Waits until it's that many milliseconds past a whole second, counted from `start`.
fn wait_for_phase(start: Int, phase: Int) {
  wait(Duration.from_ms((start + phase - checkpoint().at).floor_mod(1_000)))
}

test "a weaver who is back in a break's last half second plays on" {
  phase = each(100, 500, 900)
  with_server(() => {
    listening = checkpoint().at
    line_up(["ann", "bob"])
    _ = send("ann", "match\nleave")
    wait_for_phase(listening, phase)
    verdict = time_of("bob", "leave\n", "The next panel begins in 30 seconds")
    _ = send("ann", "join")
    wait_until(verdict, 29_500)
    expect send("bob", "join").contains("bob is number 2 in line. A match is under way.")
    expect 30_000 <= time_of("bob", "", "Panel 2 of 2.") - verdict <= 31_000
  })
}

test "a turn that begins late in a second is still whole" {
  with_server(() => {
    listening = checkpoint().at
    line_up(["ann"])
    wait_for_phase(listening, 900)
    begun = time_of("ann", "start\n", "It's ann's turn")
    warned = time_of("ann", "", "You have 20 seconds left.")
    ended = time_of("ann", "", "ann ran out of time")
    expect 100_000 <= warned - begun <= 101_000
    expect 120_000 <= ended - begun <= 121_000 and ended - warned >= 20_000
  })
}

test "a warning that a stall makes late still leaves 20 seconds" {
  with_server(() => {
    line_up(["ann"])
    begun = time_of("ann", "start\n", "It's ann's turn")
    wait_until(begun, 99_500)
    scenarios.main_host().pause(1_500ms)
    warned = time_of("ann", "", "You have 20 seconds left.")
    expect 101_000 <= warned - begun <= 101_100
    expect 20_000 <= time_of("ann", "", "ann ran out of time") - warned <= 21_000
  })
}

type Phase = Int where 0 <= it < 1_000

type Handover = move | leave | hang_up | timeout | end_of_break | start_in_break

// Makes it bob's turn in a match's panel, and returns when he was told.
fn hand_to_bob(handover: Handover, phase: Phase, stall: Stall?) -> Int {
  line_up(["ann", "bob"])
  card = cards_on_offer(send("ann", "match"))[0]
  wait(Duration.from_ms(phase))
  match handover {
    :move => time_of("ann", "take {card}\n", "It's bob's turn")
    :leave => time_of("ann", "leave\n", "It's bob's turn")
    :hang_up => {
      close("ann")
      time_of("bob", "", "It's bob's turn")
    }
    :timeout => time_of("bob", "", "It's bob's turn")
    :end_of_break | :start_in_break => {
      _ = send("bob", "leave")
      verdict = time_of("ann", "leave\njoin\n", "The next panel begins in 30 seconds")
      _ = send("bob", "join")
      if handover is :start_in_break { return time_of("bob", "start\n", "It's bob's turn") }
      opening = expect_on_time("bob", "Panel 2 of 2.\n", verdict + 30_000, stall)
      expect opening.contains("It's bob's turn")
      last_arrival()
    }
  }
}

test "however and whenever a turn or a break begins, it lasts as long as players are told" (
  phase: Phase,
  stall: Stall?,
) {
  handover = each(Handover.all)
  with_server(() => {
    begun = hand_to_bob(handover, phase, stall)
    _ = receive("bob")
    _ = expect_on_time("bob", "You have 20 seconds left.\n", begun + 100_000, stall)
    warned = last_arrival()
    _ = expect_on_time("bob", "bob ran out of time", warned + 20_000, stall)
    if stall is none { expect last_arrival() <= begun + 121_000 }
  })
}

test "a join that's typed in time counts, even if the server stalls past the end of the break" (
  chatter: Chatter,
  stall: Stall,
) {
  with_server(() => {
    start = reach_break()
    wait_until(start, 29_900 - stall.lead)
    scenarios.main_host().pause(Duration.from_ms(stall.length))
    _ = time_of("bob", "say hi\n".repeat(chatter) + "join\n", "Panel 2 of 2.")
  })
}
