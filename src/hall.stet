// The state that connections share: who is here, and what each has yet to be sent.
import shared_state { SharedState, Table, Tx, Visitor }
import tasks

pub const max_outbox_size = 64 << 10  // A client that falls further behind is disconnected.
const output_added = tasks.Notify.new()

// If `is_last` is set, the connection ends once the text has been sent.
pub data Outbox { text: Text = "", is_last: Bool = false }

pub type Hall { outboxes: Table<Text, Outbox> = Table() }
pub shared port SharedHall = SharedState<Hall>

fn Hall.visit_tables(edit self, edit visitor: Visitor) { @outboxes.visit(edit visitor) }

pub fn new() -> SharedState<Hall> { shared_state.new(Hall {}, Hall.visit_tables) }

// Returns false if the name is taken.
pub fn Hall.enter(edit self, edit tx: Tx, name: Str) -> Bool {
  if @outboxes.has(name) { return false }
  @outboxes.put(name, Outbox {})
  @tell(edit tx, name, "Welcome, {name}.")
  true
}

pub fn Hall.exit(edit self, name: Str) { @outboxes.remove(name) }

// ## Outboxes

// This is woken whenever text is added to that player's outbox.
pub fn output_signal(name: Str) -> tasks.Notify { output_added.derive_from_text(name) }

pub fn Hall.has_output(self, name: Str) -> Bool { @outboxes.at(name).text != "" }

pub fn Hall.take_outbox(edit self, name: Str) -> Outbox {
  replace(edit @outboxes.at_to_edit(name), Outbox {})
}

pub fn Hall.tell(edit self, edit tx: Tx, name: Str, text: Str) {
  edit outbox = @outboxes.at_to_edit(name)
  if outbox.is_last { return }
  outbox.is_last = outbox.text.size + text.size > max_outbox_size
  outbox.text.add(if outbox.is_last { "You fell too far behind. Goodbye.\n" } else { "{text}\n" })
  tx.wake_all(output_signal(name))
}
