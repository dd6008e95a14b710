import sim
import ./panel
import ./samples { names }

const seed: u64 = 7

fn Hall.hear(edit self, edit tx: Tx, name: Str, line: Str) {
  :message(message) = protocol.parse_line(line) else panic("this line never reaches the hall")
  @respond(edit tx, name, message, seed)
}

// Time passes on both clocks.
fn Hall.pass_seconds(edit self, edit tx: Tx, count: Int) {
  for _ in 0..count {
    @count_down(edit tx, @stage_number(), seed)
    @begin_second(edit tx)
  }
}

// Returns all that's waiting for a client that accepts text as fast as it's sent.
fn Hall.send_all(edit self, name: Str) -> Text {
  var text = ""
  while @has_output(name) { text.add(@take_outbox(name).text) }
  text
}

// ## Halls to start from

// ann, bob and cy are in line.
fn hall_with_line(edit tx: Tx) -> Hall {
  var hall = Hall {}
  for name in names {
    expect hall.enter(edit tx, name)
    hall.hear(edit tx, name, "join")
  }

  hall
}

// The three weavers have started a panel, and di is watching.
fn hall_with_panel(edit tx: Tx) -> Hall {
  var hall = hall_with_line(edit tx)
  expect hall.enter(edit tx, "di")
  hall.hear(edit tx, "ann", "start")
  hall
}

// ann and bob are in a match's first panel. It's her turn, and he is out of the line.
fn hall_with_match(edit tx: Tx) -> Hall {
  var hall = Hall {}
  for name in names { expect hall.enter(edit tx, name) }
  for name in names[..2] { hall.hear(edit tx, name, "join") }
  for line in ["match", "leave"] { hall.hear(edit tx, "bob", line) }
  hall
}

// The break has just begun, and only ann is in line.
fn hall_in_break(edit tx: Tx) -> Hall {
  var hall = hall_with_match(edit tx)
  for line in ["leave", "join"] { hall.hear(edit tx, "ann", line) }
  hall
}

// ## Ways to flood a hall

type Act = join | leave | start | start_match | move | reconnect | talk

const longest_words: Text = "x".repeat(252)

fn pest_name(pest: Int) -> Text { "pest{pest.zero_pad(8)}" }

// A pest reads all that they're sent, and has no pace, as if they had any number of connections.
fn Hall.pester(edit self, edit tx: Tx, name: Str, act: Act) {
  if not @roster.has(name) and not @enter(edit tx, name) { return }
  _ = @take_outbox(name)
  if @is_holding(name) and act is not :reconnect { return }
  match act {
    :reconnect => @exit(edit tx, name)
    :move => {
      if not @loom.keeps_seat_for(name) { return }
      for card in panel.deal(seed).market {
        for verb in ["take", "weave"] { @hear(edit tx, name, "{verb} {card}") }
      }
    }
    :talk => @hear(edit tx, name, "say {longest_words}")
    :start_match => @hear(edit tx, name, "match")
    else => @hear(edit tx, name, act.name)
  }
}

// Enters 499 pests, who all type `line`.
fn Hall.fill(edit self, edit tx: Tx, line: Str) {
  for pest in 0..499 {
    _ = @enter(edit tx, pest_name(pest))
    @hear(edit tx, pest_name(pest), line)
  }
}

// Uses up this second's share of news.
fn Hall.make_news(edit self) { @floodgate.count_news(floodgate.news_per_second) }

// A stranger uses up this second's share of talk, and goes.
fn Hall.make_noise(edit self, edit tx: Tx) {
  expect @enter(edit tx, "noisy")
  while not @is_holding("noisy") { @hear(edit tx, "noisy", "say {longest_words}") }
  @exit(edit tx, "noisy")
}

// ## Names and secrets

test "each weaver's name stays taken until the panel is finished" {
  var tx = Tx.for_test(), hall = hall_with_panel(edit tx)
  absent = names[each(0, 1, 2)]
  hall.exit(edit tx, absent)
  for _ in 0..2 * 120 {
    expect not hall.enter(edit tx, absent)
    hall.pass_seconds(edit tx, 1)
  }

  expect hall.enter(edit tx, absent)
}

test "a weaver who has gone is told nothing, and their name is taken until the match ends" {
  var tx = Tx.for_test(), hall = hall_with_line(edit tx)
  hall.hear(edit tx, "ann", "match")
  hall.exit(edit tx, "cy")
  for _ in 0..3 {
    for name in names[..2] { hall.hear(edit tx, name, "join") }
    for _ in 0..30 {
      expect not hall.enter(edit tx, "cy")
      hall.pass_seconds(edit tx, 1)
    }

    for name in names[..2] { hall.hear(edit tx, name, "leave") }
  }

  expect hall.take_outbox("ann").text.contains("Match after 3 of 3 panels")
  expect hall.enter(edit tx, "cy")
}

test "a watcher's name is free as soon as they've gone, even if they were in line" {
  var tx = Tx.for_test(), hall = hall_with_panel(edit tx)
  hall.hear(edit tx, "di", "join")
  hall.exit(edit tx, "di")
  expect hall.enter(edit tx, "di")
}

test "a motif reaches only its own weaver's outbox" {
  var tx = Tx.for_test(), hall = hall_with_panel(edit tx)
  dealt = panel.deal(seed)
  for at, name in ["ann", "bob", "cy", "cy", "bob", "ann"] {
    hall.hear(edit tx, name, "take {dealt.market[at]}")
    for asker in names + ["di"] { hall.hear(edit tx, asker, "look") }
  }

  hall.pass_seconds(edit tx, 2 * 120)
  for reader in names + ["di"] {
    text = hall.take_outbox(reader).text
    expect text.contains("bob ran out of time")
    for seat, motif in dealt.motifs { expect text.contains(motif.name) == (reader == names[seat]) }
  }
}

// ## Talk

fn as_heard(speaker: Str, words: [u8]) -> Text {
  words.chunks(73 - speaker.size).map(piece => "{speaker} says: {piece.utf8_lossy()}\n").join("")
}

test "whatever I say, the others get it under my name, or nothing" (bytes: List<u8>) {
  var tx = Tx.for_test(), hall = hall_with_panel(edit tx)
  for name in names + ["di"] { _ = hall.take_outbox(name) }
  text = if each(false, true) { bytes.map(byte => byte % 128) } else { bytes }
  hall.hear(edit tx, "ann", "say {text.utf8_lossy()}")

  var words = copy text
  while words.first() is some(' ' | '\t') { _ = words.remove(0) }
  while words.last() is some(' ' | '\t') { _ = words.pop() }
  is_heard = words.size > 0 and words.all(byte => 32 <= byte <= 126)
  for name in ["bob", "cy", "di"] {
    expect hall.take_outbox(name).text == if is_heard { as_heard("ann", words) } else { "" }
  }
}

type NameSize = Int where 1 <= it <= 12
type Printable = u8 where ' ' <= it <= '~'
type RunSize = Int where 0 <= it <= 62

test "each row of talk on a terminal begins with the speaker's name, and no word is changed" (
  name_size: NameSize,
  runs: [(Printable, RunSize); 4],
) {
  var hall = Hall {}, tx = Tx.for_test()
  speaker = "a".repeat(name_size)
  for name in [speaker[..], "bob"] { expect hall.enter(edit tx, name) }
  _ = hall.take_outbox("bob")
  words = "<{runs.map(((byte, size)) => "{Char(byte)}".repeat(size)).join("")}>"
  hall.hear(edit tx, speaker, "say {words}")

  var shown = ""
  for line in hall.take_outbox("bob").text.lines() {
    for row in line.bytes.chunks(80) {
      expect row.starts_with("{speaker} says: ")
      shown.add(row[name_size + 7..].utf8_lossy())
      expect row.size == 80 or shown == words
    }
  }

  expect shown == words
}

// ## Floods of commands

test "when a full hall joins at once, all are in line within four seconds, in order" {
  var hall = Hall {}, tx = Tx.for_test()
  expect hall.enter(edit tx, "ann")
  hall.fill(edit tx, "join")
  hall.hear(edit tx, "ann", "join")
  hall.pass_seconds(edit tx, 4)

  text = hall.take_outbox("ann").text
  for pest in 0..499 {
    expect text.contains("{pest_name(pest)} is number {pest + 1} in line")
  }

  expect text.contains("ann is number 500 in line")
}

test "in a panel, a flood of joins delays no command but a watcher's join, start and match" {
  var tx = Tx.for_test(), hall = hall_with_panel(edit tx)
  hall.fill(edit tx, "join")
  name = each("ann", "di")
  _ = hall.take_outbox(name)
  card = panel.deal(seed).market[0]
  line = each(
    "join",
    "start",
    "match",
    "take {card}",
    "try {card}",
    "leave",
    "look",
    "who",
    "help",
    "say hi",
  )
  hall.hear(edit tx, name, line)
  expect hall.is_holding(name) == (name == "di" and line is "join" | "start" | "match")
  expect hall.is_holding(name) != hall.has_output(name)
}

test "in a break, a watcher's join and a weaver's start still wait for a flood" {
  var tx = Tx.for_test(), hall = hall_in_break(edit tx)
  hall.fill(edit tx, "join")
  for (name, line) in [("bob", "join"), ("bob", "start"), ("cy", "join")] {
    hall.hear(edit tx, name, line)
  }

  expect hall.is_holding("cy") and hall.loom.is_between_panels("bob")
  hall.pass_seconds(edit tx, 4)
  expect hall.take_outbox("cy").text.contains("Panel 2 of 2.") and hall.loom.is_in_line("cy")
}

test "a player's waiting command stops holding up their next line once they're seated" {
  var tx = Tx.for_test(), hall = hall_with_line(edit tx)
  hall.make_news()
  hall.hear(edit tx, "ann", "start")
  hall.fill(edit tx, "join")
  hall.hear(edit tx, "bob", each("join", "start", "match"))
  expect hall.is_holding("bob")
  hall.pass_seconds(edit tx, 1)
  expect not hall.is_holding("bob") and hall.take_outbox("bob").text.contains("already")
  expect hall.is_holding(pest_name(498))
}

test "a weaver's join in a panel's last second doesn't wait, however the turn then ends" {
  var tx = Tx.for_test(), hall = hall_with_match(edit tx)
  hall.pass_seconds(edit tx, 119)
  hall.fill(edit tx, "join")
  hall.hear(edit tx, "bob", "join")
  expect not hall.is_holding("bob") and hall.loom.is_in_line("bob")

  match each(0, 1, 2) {
    0 => hall.hear(edit tx, "ann", "leave")
    1 => hall.exit(edit tx, "ann")
    else => hall.pass_seconds(edit tx, 1)  // She runs out of time.
  }

  expect hall.take_outbox("bob").text.contains("It's bob's turn")
  expect hall.is_holding(pest_name(498))
}

test "a weaver's join in a break's last second doesn't wait, whatever they typed before it" {
  var tx = Tx.for_test(), hall = hall_in_break(edit tx)
  hall.pass_seconds(edit tx, 29)
  hall.make_noise(edit tx)
  hall.fill(edit tx, "join")
  earlier = each("who", "start", "match", "say brb", "join\nleave", "join\nstart\nleave")
  for line in earlier.lines() {
    hall.hear(edit tx, "bob", line)
    expect not hall.is_holding("bob")
  }

  _ = hall.take_outbox("bob")
  hall.hear(edit tx, "bob", "join")
  expect hall.take_outbox("bob").text.starts_with("bob is number ")
  hall.pass_seconds(edit tx, 1)
  expect hall.take_outbox("bob").text.starts_with("Panel 2 of 2.\n")
}

// ## Floods of talk

test "when a full hall talks at once, a reader hears everyone within 21 seconds, in order" {
  var hall = Hall {}, tx = Tx.for_test(), heard = ""
  expect hall.enter(edit tx, "ann")
  _ = hall.take_outbox("ann")
  hall.fill(edit tx, "who")
  for pest in 0..499 { hall.pester(edit tx, pest_name(pest), :talk) }
  for _ in 0..21 {
    heard.add(hall.take_outbox("ann").text)
    hall.pass_seconds(edit tx, 1)
  }

  expect heard == List.filled_by(499, pest => as_heard(pest_name(pest), longest_words)).join("")
}

test "after a hundred lines in a second, the rest of the talk goes out together" {
  var hall = Hall {}, tx = Tx.for_test()
  expect hall.enter(edit tx, "ann")
  hall.fill(edit tx, "say x")
  for count in [100, 399] {
    expect hall.take_outbox("ann").text.count(" says: x\n") == count
    hall.pass_seconds(edit tx, 1)
  }
}

test "a flood of talk delays nothing but talk" {
  var tx = Tx.for_test(), hall = hall_with_panel(edit tx)
  hall.make_noise(edit tx)
  _ = hall.take_outbox("di")
  line = each("say hi", "say", "say é", "join", "start", "match", "leave", "look")
  hall.hear(edit tx, "di", line)
  expect hall.is_holding("di") == (line == "say hi")
  expect hall.is_holding("di") != hall.has_output("di")
}

test "a weaver's move doesn't wait behind their talk, of which 330 lines may wait" {
  var tx = Tx.for_test(), hall = hall_with_panel(edit tx)
  hall.make_noise(edit tx)
  _ = hall.take_outbox("ann")
  for number in 0..=330 {
    hall.hear(edit tx, "ann", "say {number}")
    expect not hall.is_holding("ann")
  }

  expect hall.take_outbox("ann").text == "Too much of your talk is waiting. Try again later.\n"
  hall.hear(edit tx, "ann", "take {panel.deal(seed).market[0]}")
  expect hall.take_outbox("ann").text.starts_with("ann takes ")
  hall.pass_seconds(edit tx, 1)
  expect hall.take_outbox("ann").text
    == List.filled_by(330, number => "ann says: {number}\n").join("")
}

// ## Players who go while something waits

test "a join that's waiting goes with its player, and isn't left for the next to take the name" {
  var hall = Hall {}, tx = Tx.for_test()
  hall.fill(edit tx, "join")
  name = pest_name(498)
  expect hall.is_holding(name)
  hall.exit(edit tx, name)
  if each(false, true) { expect hall.enter(edit tx, name) }
  hall.pass_seconds(edit tx, 4)

  text = hall.take_outbox(pest_name(0)).text
  expect text.contains("{pest_name(497)} is number 498") and not text.contains(name)
}

test "talk that waits doesn't reach a newcomer, or outlast its speaker" {
  var tx = Tx.for_test(), hall = hall_with_panel(edit tx)
  hall.make_noise(edit tx)
  for name in ["di", "ann"] { hall.hear(edit tx, name, "say hi") }
  hall.exit(edit tx, "di")
  expect hall.enter(edit tx, "di")
  for name in ["di", "bob"] { _ = hall.take_outbox(name) }
  hall.pass_seconds(edit tx, 1)
  expect hall.take_outbox("bob").text == "ann says: hi\n"
  expect not hall.has_output("di")
}

type Pest = Int where 0 <= it < 4
type Seconds = Int where 1 <= it <= 130
type Event = act(Pest, Act) | silence(Seconds) | busy_second | noisy_second

// A notice for someone who has gone would panic, and in a tick that would end the server.
test "whoever goes, and whenever, nothing is left waiting for them" (events: List<Event>) {
  var hall = Hall {}, tx = Tx.for_test()
  for pest in 0..each(1, 2, 4) { hall.pester(edit tx, pest_name(pest), :join) }
  opening = Event.act(0, each(:start, :start_match))
  for event in [opening] + events + [:silence(1)] + List.filled(3, :silence(120)) {
    match event {
      :act(pest, act) => hall.pester(edit tx, pest_name(pest), act)
      :silence(seconds) => hall.pass_seconds(edit tx, seconds)
      :busy_second => hall.make_news()
      :noisy_second => hall.make_noise(edit tx)
    }
  }

  // A match may also have a break before those timeouts are over, and one after them.
  if ([opening] + events).any(event => event is :act(_, :start_match)) {
    hall.pass_seconds(edit tx, 2 * 30)
  }

  for pest in 0..4 {
    expect not hall.is_holding(pest_name(pest)) and not hall.loom.keeps_seat_for(pest_name(pest))
    expect not hall.chat.is_waiting(pest_name(pest))
  }
}

// ## Readers in a flood

type CrowdSize = Int where 1 <= it <= 30
type Repeats = Int where 1 <= it <= 30

// Every pest in the crowd does these things, that many times over, and then a second passes.
data Rush { crowd_size: CrowdSize, acts: [Act; 3], repeats: Repeats }

fn Hall.undergo(edit self, edit tx: Tx, rush: Rush) {
  for _ in 0..rush.repeats {
    for pest in 0..rush.crowd_size {
      for act in rush.acts { @pester(edit tx, pest_name(pest), act) }
    }
  }

  @pass_seconds(edit tx, 1)
}

test "whatever others do, someone who reads once a second isn't cut off" (rushes: [Rush; 4]) {
  var hall = Hall {}, tx = Tx.for_test()
  expect hall.enter(edit tx, "ann")
  for rush in rushes {
    hall.set_stalled("ann", true)  // At worst, her socket is full until she next reads.
    hall.undergo(edit tx, rush)
    expect not hall.take_outbox("ann").is_last and not hall.has_output("ann")
  }
}

type Lateness = Int where 1 <= it <= 12

test "however late the server gets round to a reader, they miss nothing" (
  rush: Rush,
  seconds: Lateness,
) {
  var hall = Hall {}, tx = Tx.for_test(), told_to_bob = ""
  for name in ["ann", "bob"] {
    expect hall.enter(edit tx, name)
    _ = hall.send_all(name)
  }

  for _ in 0..seconds {
    hall.undergo(edit tx, rush)
    told_to_bob.add(hall.send_all("bob"))
  }

  told_to_ann = hall.send_all("ann")
  expect told_to_ann.size == told_to_bob.size
  expect told_to_ann == told_to_bob
}

test "a full hall's busiest second doesn't cut off a reader" {
  var hall = Hall {}, tx = Tx.for_test()
  expect hall.enter(edit tx, "ann")
  hall.fill(edit tx, "join")
  hall.pass_seconds(edit tx, 5)
  _ = hall.take_outbox("ann")
  hall.set_stalled("ann", true)

  // The line is churned, panels are woven with the whole line in their verdicts, and all leave.
  // Many talk too.
  for pest in 200..each(200, 400) { hall.pester(edit tx, pest_name(pest), :talk) }
  for pest in 499 - each(0, 80)..499 {
    for act in [Act.leave, :join] { hall.pester(edit tx, pest_name(pest), act) }
  }

  opening: Act = each(:start, :start_match)
  for _ in 0..50 {
    var unread = copy hall.roster
    is_break = unread.take_batch("ann").text.ends_with("when a weaver types start.\n")
    if is_break { hall.pester(edit tx, pest_name(0), :start) }
    hall.pester(edit tx, pest_name(100), opening)
    for pest in 0..20 { hall.pester(edit tx, pest_name(pest), :move) }
  }

  for pest in reverse 0..499 { hall.pester(edit tx, pest_name(pest), :leave) }
  batch = hall.take_outbox("ann")
  expect batch.text.contains("The panel is cut")
    and not batch.is_last
    and not hall.has_output("ann")
}

// ## The cost of what's waiting

const deaf_count = 40

// Returns the bytes that the server allocates for a weaver's act, when each of a crowd has left
// `unread` KB unread, and `unsaid` more of that weaver's lines are waiting.
fn cost_of(act: Act, unread: Int, unsaid: Int) -> Int {
  with SharedHall = new() {
    shared_state.change(SharedHall, (hall, tx) => {
      hall = hall_with_panel(edit tx)
      hall.make_noise(edit tx)
      for _ in 0..=unsaid { hall.pester(edit tx, "ann", :talk) }
      for pest in 0..deaf_count {
        name = pest_name(pest)
        expect hall.enter(edit tx, name)
        _ = hall.take_outbox(name)
        hall.set_stalled(name, true)
        for _ in 0..unread { hall.roster.tell(edit tx, name, "x".repeat(1_023)) }
      }
    })

    sim.bytes_allocated(() => shared_state.change(SharedHall, (hall, tx) => {
      hall.pester(edit tx, "ann", act)
    }))
  }
}

// A change copies each row that it edits, and every connection waits while it does. These tests
// take no parameters, since the runner's own allocations would then grow with the hall.
test "an act costs about the same, however much text is unread" {
  act = each(Act.all)
  limit = cost_of(act, 0, 0) + deaf_count * 4_096
  for unread in 1..=70 { expect cost_of(act, unread, 0) <= limit }
}

test "an act costs about the same, however much talk is waiting" {
  act = each(Act.all)
  limit = cost_of(act, 0, 0) + 4_096
  costs = List.filled_by(331, unsaid => cost_of(act, 0, unsaid))

  // A Queue has to grow now and then, but never twice running.
  for unsaid in 1..=330 { expect min(costs[unsaid - 1], costs[unsaid]) <= limit }
}
