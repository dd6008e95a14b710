// Scenes that time turns and breaks.
import sim
import server/scenarios { checkpoint, close, wait }
import ../main { with_server }
import ./helpers {
  Chatter, Stall, cards_on_offer, enter, expect_on_time, last_arrival, line_up, reach_break,
  receive, send, start_panel, time_of, wait_until,
}

with scenarios

// Waits until it's that many milliseconds past a whole second, counted from `start`.
fn wait_for_phase(start: Int, phase: Int) {
  wait(Duration.from_ms((start + phase - checkpoint().at).floor_mod(1_000)))
}

// ## Turns

test "a quiet weaver is warned, and after two minutes the loom moves on" {
  with_server(() => {
    _ = start_panel()
    wait(115s)
    expect receive("ann") == "You have 20 seconds left.\n"
    wait(6s)
    expect receive("ann").starts_with("ann ran out of time")

    wait(110s)
    expect not receive("bob").contains("bob ran out of time")
    wait(10s)
    expect receive("bob").contains("The panel is cut")
  })
}

test "a turn that begins late in a second is still whole" {
  with_server(() => {
    listening = checkpoint().at
    line_up(["ann"])
    wait_for_phase(listening, 900)
    begun = time_of("ann", "start\n", "It's ann's turn")
    warned = time_of("ann", "", "You have 20 seconds left.")
    ended = time_of("ann", "", "ann ran out of time")
    expect 100_000 <= warned - begun <= 101_000
    expect 120_000 <= ended - begun <= 121_000 and ended - warned >= 20_000
  })
}

test "talk in a panel takes no card, and doesn't restart the clock" {
  with_server(() => {
    enter("cy")
    card = cards_on_offer(start_panel())[0]
    start = last_arrival()
    for name in ["bob", "cy"] { _ = receive(name) }
    board = send("cy", "look")

    wait_until(start, 60_000)
    first = send("ann", "say Thinking...")
    heard = "ann says: Thinking...\ncy says: take 135\ncy says: take {card}\n"
    expect send("cy", "say take 135\nsay take {card}") == heard
    expect first + receive("ann") == heard
    expect receive("bob") == heard
    expect send("cy", "look") == board

    _ = expect_on_time("ann", "You have 20 seconds left.\n", start + 100_000)
    _ = expect_on_time("ann", "ann ran out of time", start + 120_000)
  })
}

test "a server that wakes late for each second doesn't lengthen a turn" {
  with_server(() => {
    _ = start_panel()
    start = last_arrival()
    simulate(only: [], () => {
      sim.set_max_delay(200ms)
      wait(95s)
    })

    _ = expect_on_time("ann", "You have 20 seconds left.\n", start + 100_000)
  })
}

test "a warning that a stall makes late still leaves 20 seconds" {
  with_server(() => {
    line_up(["ann"])
    begun = time_of("ann", "start\n", "It's ann's turn")
    wait_until(begun, 99_500)
    scenarios.main_host().pause(1_500ms)
    warned = time_of("ann", "", "You have 20 seconds left.")
    expect 101_000 <= warned - begun <= 101_100
    expect 20_000 <= time_of("ann", "", "ann ran out of time") - warned <= 21_000
  })
}

// ## Breaks

test "a weaver who is back in a break's last half second plays on" {
  phase = each(100, 500, 900)
  with_server(() => {
    listening = checkpoint().at
    line_up(["ann", "bob"])
    _ = send("ann", "match\nleave")
    wait_for_phase(listening, phase)
    verdict = time_of("bob", "leave\n", "The next panel begins in 30 seconds")
    _ = send("ann", "join")
    wait_until(verdict, 29_500)
    expect send("bob", "join").contains("bob is number 2 in line. A match is under way.")
    expect 30_000 <= time_of("bob", "", "Panel 2 of 2.") - verdict <= 31_000
  })
}

test "talk in a break neither ends it nor lengthens it" {
  with_server(() => {
    start = reach_break()
    _ = send("bob", "join")
    _ = receive("ann")
    wait_until(start, 10_000)
    expect send("bob", "say start") == "bob says: start\n"
    expect receive("ann") == "bob says: start\n"
    _ = expect_on_time("ann", "Panel 2 of 2.\n", start + 30_000)
  })
}

test "a join that's typed in time counts, even if the server stalls past the end of the break" (
  chatter: Chatter,
  stall: Stall,
) {
  with_server(() => {
    start = reach_break()
    wait_until(start, 29_900 - stall.lead)
    scenarios.main_host().pause(Duration.from_ms(stall.length))
    _ = time_of("bob", "say hi\n".repeat(chatter) + "join\n", "Panel 2 of 2.")
  })
}

// ## Every way to begin

type Phase = Int where 0 <= it < 1_000

type Handover = move | leave | hang_up | timeout | end_of_break | start_in_break

// Makes it bob's turn in a match's panel, and returns when he was told.
fn hand_to_bob(handover: Handover, phase: Phase, stall: Stall?) -> Int {
  line_up(["ann", "bob"])
  card = cards_on_offer(send("ann", "match"))[0]
  wait(Duration.from_ms(phase))
  match handover {
    :move => time_of("ann", "take {card}\n", "It's bob's turn")
    :leave => time_of("ann", "leave\n", "It's bob's turn")
    :hang_up => {
      close("ann")
      time_of("bob", "", "It's bob's turn")
    }
    :timeout => time_of("bob", "", "It's bob's turn")
    :end_of_break | :start_in_break => {
      _ = send("bob", "leave")
      verdict = time_of("ann", "leave\njoin\n", "The next panel begins in 30 seconds")
      _ = send("bob", "join")
      if handover is :start_in_break { return time_of("bob", "start\n", "It's bob's turn") }
      opening = expect_on_time("bob", "Panel 2 of 2.\n", verdict + 30_000, stall)
      expect opening.contains("It's bob's turn")
      last_arrival()
    }
  }
}

test "however and whenever a turn or a break begins, it lasts as long as players are told" (
  phase: Phase,
  stall: Stall?,
) {
  handover = each(Handover.all)
  with_server(() => {
    begun = hand_to_bob(handover, phase, stall)
    _ = receive("bob")
    _ = expect_on_time("bob", "You have 20 seconds left.\n", begun + 100_000, stall)
    warned = last_arrival()
    _ = expect_on_time("bob", "bob ran out of time", warned + 20_000, stall)
    if stall is none { expect last_arrival() <= begun + 121_000 }
  })
}
