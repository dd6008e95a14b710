const long_line: Text = "x".repeat(1_000)

test "a client that falls too far behind is cut off" {
  var outbox = Outbox.new()
  outbox.add("Welcome.")
  outbox.set_stalled(true)
  _ = outbox.take_batch()
  for _ in 0..100 { outbox.add(long_line) }

  batch = outbox.take_batch()
  expect batch.is_last
  expect batch.text == "{long_line}\n".repeat(65) + "You fell too far behind. Goodbye.\n"
}

test "a client's earlier stalls don't count against it, and nor does the server's backlog" {
  var outbox = Outbox.new()
  for _ in 0..200 { outbox.add(long_line) }
  for _ in 0..10 {
    batch = outbox.take_batch()
    expect not batch.is_last and batch.text.size < 70_000
    outbox.set_stalled(true)
    for _ in 0..60 { outbox.add(long_line) }
    outbox.set_stalled(false)
  }

  while not outbox.is_empty() { expect not outbox.take_batch().text.contains("Goodbye") }
}
