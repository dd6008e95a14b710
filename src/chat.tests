import ./samples { names }

fn chat_of_three() -> Chat {
  var chat = Chat.new()
  for name in names { chat.enter(name) }
  chat
}

fn Chat.take_lines(edit self) -> List<Text> {
  var lines = List<Text>()
  while @take_next() is some(remark) { lines.push(remark.text()) }
  lines
}

test "speakers take turns, and each one's lines keep their order" {
  var chat = chat_of_three()
  for (name, words) in [("ann", "1"), ("ann", "2"), ("ann", "3"), ("bob", "4"), ("bob", "5")] {
    expect chat.add(name, words)
  }

  expect chat.take_lines()
    == ["ann says: 1", "bob says: 4", "ann says: 2", "bob says: 5", "ann says: 3"]
  expect not chat.is_waiting("ann")
}

test "long talk takes one turn, and its lines go out together" {
  var chat = chat_of_three()
  for (name, words) in [("ann", "x".repeat(71)), ("ann", "2"), ("bob", "3")] {
    expect chat.add(name, words)
  }

  expect chat.take_lines()
    == ["ann says: {"x".repeat(70)}\nann says: x", "bob says: 3", "ann says: 2"]
}

test "after 8 KB, talk waits for the next second" {
  var chat = chat_of_three()
  for _ in 0..70 { expect chat.add("ann", "x".repeat(213)) }  // Its lines have 256 bytes.
  for count in [32, 32, 6] {
    expect chat.is_waiting("ann")
    expect chat.take_lines().size == count
    chat.renew_share()
  }
}

test "a speaker may have 330 lines waiting, which doesn't stop anyone else" {
  var chat = chat_of_three()
  for _ in 0..330 { expect chat.add("ann", "hi") }
  expect not chat.add("ann", "hi")
  expect chat.add("bob", "hi")
  expect chat.take_lines().size == 331
  expect chat.add("ann", "hi")
}

test "long talk counts as one of those lines" {
  var chat = chat_of_three()
  for _ in 0..330 { expect chat.add("ann", "x".repeat(252)) }
  expect not chat.add("ann", "hi")
}

test "waiting talk goes with its speaker, and isn't left for the next to take the name" {
  var chat = chat_of_three()
  for name in names { expect chat.add(name, "hi") }
  chat.exit("bob")
  if each(false, true) { chat.enter("bob") }
  expect chat.take_lines() == ["ann says: hi", "cy says: hi"]
}

test "a newcomer hears nothing that was already waiting" {
  var chat = chat_of_three()
  expect chat.add("ann", "before")
  chat.enter("di")
  expect chat.add("ann", "after")
  while chat.take_next() is some(remark) {
    expect chat.may_hear("bob", remark)
    expect chat.may_hear("di", remark) == (remark.words == "after")
  }
}
