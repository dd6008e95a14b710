// What one player has yet to be sent.
import shared_state { Queue, Visitor }

pub const max_behind = 64 << 10  // A client that falls further behind is disconnected.

// Each change that adds a line copies the outbox, apart from what's in its Queue.
const page_size = 1 << 10

pub type Outbox {
  full_pages: Queue<Text> = Queue(),
  open_page: Text = "",
  // The bytes added since the client's socket stalled, or none if it's accepting text. Text that's
  // only waiting for a busy server isn't the client's fault, so it doesn't count.
  behind: Size? = none,
  is_cut_off: Bool = false,
}
  claim @open_page.size < page_size
  // **Nobody is cut off while their socket is accepting text,** however much is waiting.
  claim every pub method {
    if old @behind is none { @is_cut_off == old @is_cut_off }
  }

// If `is_last` is set, the connection ends once the text has been sent.
pub data Batch { text: Text, is_last: Bool }

pub fn Outbox.new() -> Outbox { Outbox {} }

pub fn Outbox.visit_tables(edit self, edit visitor: Visitor) { @full_pages.visit(edit visitor) }

pub fn Outbox.is_empty(self) -> Bool { @open_page.is_empty() and @full_pages.is_empty() }

pub fn Outbox.set_stalled(edit self, is_stalled: Bool) {
  @behind = if is_stalled { 0 } else { none }
}

pub fn Outbox.add(edit self, text: Str) {
  if @is_cut_off { return }
  if @behind is some(size) {
    @is_cut_off = size + text.size > max_behind
    @behind = size + text.size + 1
  }

  @open_page.add(if @is_cut_off { "You fell too far behind. Goodbye." } else { text })
  @open_page.push('\n')
  if @open_page.size >= page_size { @full_pages.push_back(replace(edit @open_page, "")) }
}

// A late server's backlog goes out in parts, or even a prompt reader could stall for too long.
pub fn Outbox.take_batch(edit self) -> Batch {
  var text = ""
  while text.size < max_behind and @full_pages.pop_front() is some(page) { text.add(page) }
  if @full_pages.is_empty() { text.add(replace(edit @open_page, "")) }
  Batch { text, is_last: @is_cut_off and @is_empty() }
}
