// The cloth on the loom. Its lengthwise threads are the warp, and each row adds a crosswise thread.

pub const width = 12

// For each warp thread, whether it was lifted, and so lies over this row's thread.
pub type Row = [Bool; width]

pub type Cloth { pub readonly rows: List<Row> = [] }
  // **Rows already woven never change.**
  claim every method {
    @rows.size >= old @rows.size and @rows[..old @rows.size] == old @rows
  }

pub fn Cloth.new() -> Cloth { Cloth {} }

pub fn Cloth.weave(edit self, row: Row) {
  claim @rows == old @rows + [row]

  @rows.push(row)
}

// Threads are numbered from 0, with the warp first and then the rows.
pub fn Cloth.thread_count(self) -> Size { width + @rows.size }

// Warp threads are named A to L, and rows from 1.
pub fn thread_name(thread: Size) -> Text {
  if thread < width { "ABCDEFGHIJKL"[thread..thread + 1] } else { "{thread - width + 1}" }
}

expect [0, 11, 12, 17].map(thread => thread_name(thread)) == ["A", "L", "1", "6"]
