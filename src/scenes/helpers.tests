// What the scenes share. A time is in milliseconds on the simulated clock, as `checkpoint().at` is.
import server/scenarios { checkpoint, wait, write_bytes, write_bytes_until }

// ## Connections

// Sends a line on the named connection, which stays open, and returns what arrives.
pub fn send(connection: Str, line: Str) -> Text {
  write_bytes(connection, "{line}\n", 1s).bytes().utf8_lossy()
}

pub fn receive(connection: Str) -> Text { write_bytes(connection, "", 1s).bytes().utf8_lossy() }

pub fn enter(name: Str) { expect send(name, name).contains("Welcome, {name}.") }

// How many lines of talk come before a `join`, in a burst that a connection's pace lets through.
pub type Chatter = Int where 0 <= it < 30

// ## Playing

pub fn line_up(players: [Text]) {
  for name in players {
    enter(name)
    _ = send(name, "join")
  }

  for name in players { _ = receive(name) }
}

// Starts a panel for ann and bob, and returns what ann is told.
pub fn start_panel() -> Text {
  line_up(["ann", "bob"])
  send("ann", "START")
}

pub fn cards_on_offer(board: Str) -> List<Text> {
  listing = board.cut_text("Cards to take:\n").1 else panic("no cards are on offer")
  listing.lines()[..9].map(line => "{line[..7].trim()}")
}

// Returns all that the player is told, as they start a panel and leave the loom to weave it.
pub fn run_solo_panel(name: Str) -> Text {
  wait(300ms)  // This keeps them under the limit on commands.
  send(name, "join\nstart\nleave")
}

// Begins a match, and ends its first panel with only ann in line. Returns the verdict's time.
pub fn reach_break() -> Int {
  line_up(["ann", "bob"])
  _ = send("ann", "match\nleave")
  expect send("bob", "leave").contains("The next panel begins in 30 seconds")
  verdict = last_arrival()
  _ = send("ann", "join")
  _ = receive("bob")
  verdict
}

// ## Time

// Returns when the reply to the latest write arrived. A write returns only after 100 ms of silence.
pub fn last_arrival() -> Int { checkpoint().at - 100 }

// Waits until that many milliseconds have passed since `start`.
pub fn wait_until(start: Int, elapsed: Int) {
  wait(Duration.from_ms(start + elapsed - checkpoint().at))
}

// Sends these lines, waits for `text`, and returns the time when it arrived.
pub fn time_of(name: Str, lines: Str, text: Str) -> Int {
  reply = write_bytes_until(name, lines, 3m, so_far => so_far.bytes().contains(text))
  expect reply.bytes().contains(text)
  last_arrival()
}

pub type Milliseconds = Int where 0 <= it <= 3_000

// The server stands still for `length`, beginning `lead` before something is due.
pub data Stall { lead: Milliseconds, length: Milliseconds }

// Expects the next text that arrives to begin with `opening`, and returns it. It may never come
// before `due`, and it may be over a second late only after a stall.
pub fn expect_on_time(name: Str, opening: Str, due: Int, stall: Stall? = none) -> Text {
  if stall is some(Stall { lead, length }) {
    wait_until(due, -lead)
    scenarios.main_host().pause(Duration.from_ms(length))
  }

  text = write_bytes(name, "", 2m).bytes().utf8_lossy()
  expect text.starts_with(opening) and last_arrival() >= due
  if stall is none { expect last_arrival() <= due + 1_000 }
  text
}
