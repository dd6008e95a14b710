// Who is in the hall, by name, and what each of them has yet to be sent.
import shared_state { Table, Tx, Visitor }
import tasks
import ./outbox { Batch, Outbox }

const output_added = tasks.Notify.new()

// This is woken whenever text is added to that player's outbox.
pub fn output_signal(name: Str) -> tasks.Notify { output_added.derive_from_text(name) }

pub type Roster { outboxes: Table<Text, Outbox> = Table() }
  claim every pub method except [add, remove] { @has_same_names(old self) }

pub spec fn Roster.has_same_names(self, earlier: Roster) -> Bool {
  every name: Text { @has(name) == earlier.has(name) }
}

pub fn Roster.new() -> Roster { Roster {} }

pub fn Roster.visit_tables(edit self, edit visitor: Visitor) {
  @outboxes.visit_with_rows(edit visitor, Outbox.visit_tables)
}

pub fn Roster.has(self, name: Str) -> Bool { @outboxes.has(name) }

pub fn Roster.names(self) -> List<Text> { @outboxes.keys() }

pub fn Roster.add(edit self, name: Str) { @outboxes.put(name, Outbox.new()) }

pub fn Roster.remove(edit self, name: Str) { @outboxes.remove(name) }

pub fn Roster.tell(edit self, edit tx: Tx, name: Str, text: Str) {
  @outboxes.at_to_edit(name).add(text)
  tx.wake_all(output_signal(name))
}

pub fn Roster.tell_everyone(edit self, edit tx: Tx, text: Str) {
  for name in @names() { @tell(edit tx, name, text) }
}

pub fn Roster.has_output(self, name: Str) -> Bool { not @outboxes.at(name).is_empty() }

pub fn Roster.take_batch(edit self, name: Str) -> Batch { @outboxes.at_to_edit(name).take_batch() }

pub fn Roster.set_stalled(edit self, name: Str, is_stalled: Bool) {
  @outboxes.at_to_edit(name).set_stalled(is_stalled)
}
