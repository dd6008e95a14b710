// What one player has yet to be sent.
import shared_state { Queue, Visitor }

pub const max_size = 64 << 10  // A client that falls further behind is disconnected.

// Each change that adds a line copies the outbox, apart from what's in its Queue.
const page_size = 1 << 10

pub type Outbox {
  full_pages: Queue<Text> = Queue(),
  open_page: Text = "",
  size: Size = 0,
  is_cut_off: Bool = false,
}
  claim @open_page.size < page_size

// If `is_last` is set, the connection ends once the text has been sent.
pub data Batch { text: Text, is_last: Bool }

pub fn Outbox.new() -> Outbox { Outbox {} }

pub fn Outbox.visit_tables(edit self, edit visitor: Visitor) { @full_pages.visit(edit visitor) }

pub fn Outbox.is_empty(self) -> Bool { @open_page.is_empty() and @full_pages.is_empty() }

pub fn Outbox.add(edit self, text: Str) {
  if @is_cut_off { return }
  @is_cut_off = @size + text.size > max_size
  @size += text.size + 1
  @open_page.add(if @is_cut_off { "You fell too far behind. Goodbye." } else { text })
  @open_page.push('\n')
  if @open_page.size >= page_size { @full_pages.push_back(replace(edit @open_page, "")) }
}

pub fn Outbox.take_batch(edit self) -> Batch {
  var text = ""
  while @full_pages.pop_front() is some(page) { text.add(page) }
  text.add(replace(edit @open_page, ""))
  @size = 0
  Batch { text, is_last: @is_cut_off }
}
