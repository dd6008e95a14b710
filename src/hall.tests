test "a client that falls too far behind is cut off" {
  var hall = Hall {}, tx = Tx.for_test()
  expect hall.enter(edit tx, "ann")
  for _ in 0..100 { hall.tell(edit tx, "ann", "x".repeat(1_000)) }

  outbox = hall.take_outbox("ann")
  expect outbox.is_last and outbox.text.ends_with("x\nYou fell too far behind. Goodbye.\n")
  expect outbox.text.size < max_outbox_size + 100
}
