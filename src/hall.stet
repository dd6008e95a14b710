// The state that connections and clocks share. The hall lets players in and out, hands each line to
// the chat or the loom, and passes on what the loom says. Each of its fields has its own module.
import shared_state { SharedState, Tx, Visitor }
import ./chat { Chat }
import ./floodgate { Floodgate, Request }
import ./loom { Loom, Notice }
import ./outbox { Batch }
import ./protocol { Message }
import ./roster { Roster }
import ./stage_counter { StageCounter }

pub type Hall {
  roster: Roster = Roster.new(),
  // Frozen, so that emptying an outbox doesn't copy it.
  loom: Frozen<Loom> = Frozen.of(Loom.new()),
  stages: StageCounter = StageCounter.new(),
  floodgate: Floodgate = Floodgate.new(),
  chat: Chat = Chat.new(),
}
  // **No weaver's `join` is left waiting,** in a panel or a break.
  claim every pub method {
    if old @holds_no_weavers_join() { @holds_no_weavers_join() }
  }

spec fn Hall.holds_no_weavers_join(self) -> Bool { @floodgate.holds_no_weavers_join(@loom) }

spec fn Hall.has_same_game(self, earlier: Hall) -> Bool {
  identical(@loom, earlier.loom) and @stages == earlier.stages and @floodgate == earlier.floodgate
}

pub shared port SharedHall = SharedState<Hall>

fn Hall.visit_tables(edit self, edit visitor: Visitor) {
  @roster.visit_tables(edit visitor)
  @chat.visit_tables(edit visitor)
}

pub fn new() -> SharedState<Hall> { shared_state.new(Hall {}, Hall.visit_tables) }

// Give each call of `respond` and `count_down` its own, since either may deal a panel.
pub fn fresh_seed() -> u64 { Random.bytes(8).load_le64(0) }

// ## Players

// Returns false if the name is taken. A weaver's name stays taken until their panel or match is
// over, even if they've gone, or a stranger could use it to see their motif.
pub fn Hall.enter(edit self, edit tx: Tx, name: Str) -> Bool {
  // **Nobody gets the name of a player who is here, or of a weaver who still has a seat.**
  claim result == not (old @roster.has(name) or old @loom.has_seated(name))
  claim every other: Text {
    @roster.has(other) == ((old @roster).has(other) or (result and other == name))
  }

  if @roster.has(name) or @loom.keeps_seat_for(name) { return false }
  @roster.add(name)
  @chat.enter(name)
  @roster.tell(edit tx, name, "Welcome, {name}.\n{protocol.help}")
  true
}

pub fn Hall.exit(edit self, edit tx: Tx, name: Str) {
  // **A player gives up their own name, and nobody else's.**
  claim every other: Text {
    @roster.has(other) == (other != name and (old @roster).has(other))
  }

  @roster.remove(name)
  @chat.exit(name)
  @floodgate.drop_requests(name)
  @change_loom(edit tx, :gone(name))
}

pub fn Hall.keeps_seat_for(self, name: Str) -> Bool { @loom.keeps_seat_for(name) }

// While this is true, don't pass on the player's next line. It ends with some output for them.
pub fn Hall.is_holding(self, name: Str) -> Bool {
  // **Nothing that's waiting holds back a weaver's next line.**
  claim if @loom.has_seated(name) { not result }

  // Their next line may be a move, or the `join` that saves their cards or their match.
  if @loom.keeps_seat_for(name) { return false }
  @floodgate.is_holding(name) or @chat.is_waiting(name)
}

pub fn Hall.respond(edit self, edit tx: Tx, name: Str, message: Message, seed: u64) {
  claim @roster.has_same_names(old @roster)

  // **Talking is never a move.**
  claim if message is :talk(_) { @has_same_game(old self) }

  // **A weaver's `join` puts them in line at once.**
  claim if message is :command(:join) and old @loom.has_seated(name) { @loom.is_in_line(name) }

  match message {
    :talk(speech) => @chat.say(edit tx, edit @roster, name, speech)
    :unknown => @roster.tell(edit tx, name, "That isn't a command. Type help.")
    :command(command) => {
      request = Request { name, command, seed }
      if not @floodgate.try_hold(request, @loom) { @change_loom(edit tx, :typed(request)) }
    }
  }
}

// ## Clocks

pub fn Hall.stage_number(self) -> Size { @stages.number }

pub fn Hall.is_in_last_second(self) -> Bool { @loom.is_in_last_second() }

// Call this as each second of that stage ends. It does nothing once another stage has begun.
pub fn Hall.count_down(edit self, edit tx: Tx, stage_number: Size, seed: u64) {
  claim @roster.has_same_names(old @roster)

  if stage_number == @stages.number { @change_loom(edit tx, :tick(seed)) }
}

// Call this once a second, to let out more of a flood.
pub fn Hall.begin_second(edit self, edit tx: Tx) {
  claim @roster.has_same_names(old @roster)

  @floodgate.begin_second()
  @release_held(edit tx)
  @chat.begin_second(edit tx, edit @roster)
}

// ## Outboxes

pub fn Hall.has_output(self, name: Str) -> Bool { @roster.has_output(name) }

pub fn Hall.take_outbox(edit self, name: Str) -> Batch {
  claim @roster.has_same_names(old @roster)

  @roster.take_batch(name)
}

// Call this when the player's socket has no room for their text, and again once it has taken it.
pub fn Hall.set_stalled(edit self, name: Str, is_stalled: Bool) {
  claim @roster.has_same_names(old @roster)

  @roster.set_stalled(name, is_stalled)
}

// ## Changing the loom

type LoomEvent = typed(Request) | gone(name: Text) | tick(seed: u64)

// Change the loom only this way. A change that seats a player ends their wait at the floodgate.
fn Hall.change_loom(edit self, edit tx: Tx, event: LoomEvent) {
  @apply(edit tx, event)
  @release_held(edit tx)
}

fn Hall.release_held(edit self, edit tx: Tx) {
  claim @roster.has_same_names(old @roster) and @holds_no_weavers_join()
  claim every name: Text {
    if (old @loom).is_in_line(name) { @loom.is_in_line(name) }
  }

  while @floodgate.release_next(@loom) is some(request) { @apply(edit tx, :typed(request)) }
}

// Gives the loom one event, restarts the clock if that begins a stage, and tells the players.
fn Hall.apply(edit self, edit tx: Tx, event: LoomEvent) {
  claim @roster.has_same_names(old @roster)

  notices = match event {
    :typed(Request { name, command, seed }) => {
      @loom.edit_value(current => current.run(name, command, seed)) catch refusal {
        return @roster.tell(edit tx, name, refusal.reason)
      }
    }
    :gone(name) => @loom.edit_value(current => current.disconnect(name))
    :tick(seed) => @loom.edit_value(current => current.tick(seed))
  }

  @stages.advance_to(edit tx, @loom.stage())
  @deliver(edit tx, notices)
}

fn Hall.deliver(edit self, edit tx: Tx, notices: [Notice]) {
  claim @roster.has_same_names(old @roster)

  for notice in notices {
    match notice {
      :everyone(text) => {
        @floodgate.count_news(text.size)
        @roster.tell_everyone(edit tx, text)
      }
      :only(name, text) => @roster.tell(edit tx, name, text)
    }
  }
}
