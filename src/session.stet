// Handles one connection: it asks for a name, and then passes lines to and from the hall.
import net
import rate_limit { Bucket, BucketLimit }
import shared_state
import tasks
import server/listener
import ./hall { SharedHall }
import ./outbox
import ./protocol { Message, max_line_size }
import ./roster

// A client that types faster than this is slowed down.
const pace = BucketLimit { n: 10, per: 1s, burst: 30 }

pub const options: listener.Options = listener.Options {
  max_connections: 500,
  files_per_connection: 0,
  memory_per_connection: 3 * outbox.max_behind,
  request_read_timeout: 5m,
  shutdown_timeout: 4s,
  // Otherwise a busy server takes its typists one after another, and the last waits many seconds.
  queues_new_callers: false,
}

// However a connection ends, its Guest is dropped, which takes the player out of the hall.
unique type Guest { name: Text } cleanup exit_hall(name)

fn exit_hall(name: Str) {
  shared_state.change(SharedHall, (state, tx) => state.exit(edit tx, name))
}

fn has_output(guest: Guest) -> Bool {
  shared_state.read(SharedHall, state => state.has_output(guest.name))
}

fn pass_to_hall(guest: Guest, message: Message) {
  seed = hall.fresh_seed()
  shared_state.change(SharedHall, (state, tx) => state.respond(edit tx, guest.name, message, seed))
}

pub fn handle_connection(edit connection: listener.Connection) {
  var allowance = Bucket.full(pace, Clock.monotonic())
  guest = admit(edit connection, edit allowance) else return
  connection.idle_timeout = forever  // A guest may only watch. TCP keepalive drops a dead one.
  loop {
    batch = shared_state.change(SharedHall, (state, _) => state.take_outbox(guest.name))
    send_to(edit connection, guest, batch.text)
    if batch.is_last { return }

    connection.mark_idle()
    signal = roster.output_signal(guest.name)
    if shared_state.read(SharedHall, state => state.is_holding(guest.name)) {
      _ = connection.wait_for(signal, forever, () => has_output(guest))
      continue
    }

    line = take_weavers_line(edit connection, guest)
      else connection.read_line_or(max_line_size, signal, () => has_output(guest))
      else continue
    if not keep_pace(edit connection, edit allowance) { return }

    match protocol.parse_line(line.utf8_lossy()) {
      :blank => {}
      :quit => return send_to(edit connection, guest, "Goodbye.\n")
      :message(message) => pass_to_hall(guest, message)
    }
  }
}

// Each of the listener's reads may give way to every other typist, which in a flood could cost a
// weaver seconds for one burst. So this takes a weaver's next line straight from the buffer, and
// drops its `\n` or `\r\n` as a read would. It leaves an unfinished or overlong line to the read.
fn take_weavers_line(edit connection: listener.Connection, guest: Guest) -> List<u8>? {
  arrived = connection.buffered()
  newline_at = try arrived.find('\n')
  size = if arrived[..newline_at].ends_with("\r") { newline_at - 1 } else { newline_at }
  if size > max_line_size { return none }
  if not shared_state.read(SharedHall, state => state.keeps_seat_for(guest.name)) { return none }

  line = copy arrived[..size]
  connection.skip(newline_at + 1)
  line
}

// Send a guest's text only this way, since their outbox is limited only while it knows of a stall.
fn send_to(edit connection: listener.Connection, guest: Guest, text: Str) {
  if text.is_empty() { return }
  sent_size = if Net.write_some(connection.socket, text) is :sent(size) { size } else { 0 }
  if sent_size == text.size { return }

  shared_state.change(SharedHall, (state, _) => state.set_stalled(guest.name, true))
  connection.send(text.bytes[sent_size..])
  connection.flush()
  shared_state.change(SharedHall, (state, _) => state.set_stalled(guest.name, false))
}

// Returns none after a line that isn't a name, since the client may speak some other protocol.
fn admit(edit connection: listener.Connection, edit allowance: Bucket) -> Guest? {
  connection.send("WILL THE CLOTH HOLD\nWhat's your name?\n")
  connection.mark_idle()
  loop {
    name = protocol.parse_name(connection.read_line(max_line_size).utf8_lossy()) else {
      connection.send("A name is 1 to {protocol.max_name_size} of a-z and 0-9. Goodbye.\n")
      return none
    }

    connection.flush()  // `send_to` would overtake any text that the connection has held back.
    if shared_state.change(SharedHall, (state, tx) => state.enter(edit tx, name)) {
      return Guest { name }
    }

    connection.send("That name is taken. Try another.\n")
    connection.mark_idle()
    if not keep_pace(edit connection, edit allowance) { return none }
  }
}

// Counts a line, and waits if it came too soon. Returns false if the wait was canceled.
fn keep_pace(edit connection: listener.Connection, edit allowance: Bucket) -> Bool {
  while allowance.try_take(pace, Clock.monotonic()) is :wait(pause) {
    connection.flush()
    if tasks.sleep(pause) is not :woke { return false }
  }

  true
}

pub fn send_goodbye(socket: net.Conn, reason: listener.EndReason) {
  message = match reason {
    :full => "The hall is full. Goodbye.\n"
    :draining => "The hall is closing. Goodbye.\n"
    :idle => "You were quiet for too long. Goodbye.\n"
    :too_long => "That line is too long. Goodbye.\n"
    :stopped(_) | :closed | :aborted => return
  }

  _ = Net.write(socket, message)
}
