// Talk: what players `say`, when it goes out, and who hears it. It knows nothing of the loom.
import shared_state { Queue, Table, Tx, Visitor }
import ./protocol { Speech, Words }
import ./roster { Roster }

// A longer line would wrap on a terminal, and its second row could pass for anything.
const row_size = 80

// Once this many bytes of talk have gone out in a second, the rest waits for a later one.
const talk_per_second = 8 << 10

// A remark that goes out by itself costs a write to every connection, however short it is. With
// many more than this in a second, the server falls behind.
const single_remarks_per_second = 100

// This is all that a connection's pace lets through in a whole break.
const max_waiting = 330

// Remarks are numbered in the order that they were made.
pub data Remark { speaker: Text, words: Words, number: Size }

// Long words fill a line, and go on in the next.
pub fn Remark.lines(self) -> List<Text> {
  require @speaker.size <= protocol.max_name_size

  // **Whatever the words are, each line fits in a row, and begins with the speaker's name.**
  spec heading = @speaker.bytes + " says: ".bytes
  claim every line in result { line.size <= 80 and line.bytes.starts_with(heading) }
  claim if protocol.is_plain_word(@speaker) {
    every line in result {
      line.bytes.find(' ') == @speaker.size and every byte in line.bytes { ' ' <= byte <= '~' }
    }
  }

  // No character is dropped or added, and only the last line may be short.
  claim result.flat_map(line => line.bytes[heading.size..]) == @words.bytes
  claim every at in 0..result.size - 1 { result[at].size == 80 }

  prefix = "{@speaker} says: "
  var lines = List<Text>(), start = 0
  while start < @words.size {
    invariant every at, line in lines {
      line.size == 80 or (at == lines.size - 1 and start == @words.size)
    }

    end = min(start + row_size - prefix.size, @words.size)
    lines.push("{prefix}{@words[start..end]}")
    start = end
  }

  lines
}

pub fn Remark.text(self) -> Text { @lines().join("\n") }

// `first_heard` is the number of the first remark after they came.
data Member { first_heard: Size, waiting: Queue<Remark> = Queue() }

fn Member.visit_tables(edit self, edit visitor: Visitor) { @waiting.visit(edit visitor) }

pub type Chat {
  members: Table<Text, Member> = Table(),
  speakers: Queue<Text> = Queue(),  // Those with remarks waiting. They take turns, one each.
  remark_count: Size = 0,
  // The bytes and the remarks that have gone out this second.
  sent_size: Size = 0,
  sent_count: Size = 0,
}

pub fn Chat.new() -> Chat { Chat {} }

pub fn Chat.visit_tables(edit self, edit visitor: Visitor) {
  @members.visit_with_rows(edit visitor, Member.visit_tables)
  @speakers.visit(edit visitor)
}

pub fn Chat.enter(edit self, name: Str) {
  @members.put(name, Member { first_heard: @remark_count })
}

// Their waiting remarks go too, or they'd pass for those of the next player to take the name.
pub fn Chat.exit(edit self, name: Str) {
  if @is_waiting(name) { @speakers.retain(speaker => speaker != name) }
  @members.remove(name)
}

pub fn Chat.is_waiting(self, name: Str) -> Bool {
  @members.get(name) is some(member) and not member.waiting.is_empty()
}

pub fn Chat.say(edit self, edit tx: Tx, edit roster: Roster, speaker: Str, speech: Speech) {
  claim roster.has_same_names(old roster)

  match speech {
    :blank => roster.tell(edit tx, speaker, "Say what?")
    :unprintable => roster.tell(edit tx, speaker, "Use plain letters, digits and punctuation.")
    :words(words) => {
      if not @add(speaker, words) {
        return roster.tell(edit tx, speaker, "Too much of your talk is waiting. Try again later.")
      }

      // After that many, the rest go out together as the next second begins.
      if @sent_count < single_remarks_per_second { @pass_on(edit tx, edit roster) }
    }
  }
}

// Call this once a second, to let out more of a flood.
pub fn Chat.begin_second(edit self, edit tx: Tx, edit roster: Roster) {
  claim roster.has_same_names(old roster)

  @renew_share()
  @pass_on(edit tx, edit roster)
}

fn Chat.pass_on(edit self, edit tx: Tx, edit roster: Roster) {
  claim roster.has_same_names(old roster)

  while @take_next() is some(remark) {
    text = remark.text()
    for name in roster.names() {
      if @may_hear(name, remark) { roster.tell(edit tx, name, text) }
    }
  }
}

fn Chat.may_hear(self, name: Str, remark: Remark) -> Bool {
  remark.number >= @members.at(name).first_heard
}

// Returns false if the speaker has too many remarks waiting.
fn Chat.add(edit self, speaker: Str, words: Words) -> Bool {
  edit member = @members.at_to_edit(speaker)
  if member.waiting.size() >= max_waiting { return false }
  if member.waiting.is_empty() { @speakers.push_back(speaker) }
  member.waiting.push_back(Remark { speaker, words, number: @remark_count })
  @remark_count += 1
  true
}

// Returns none if nothing is waiting, or this second has had its share.
fn Chat.take_next(edit self) -> Remark? {
  if @sent_size >= talk_per_second { return none }
  speaker = try @speakers.pop_front()
  remark = @members.at_to_edit(speaker).waiting.pop_front() else panic("a speaker has a remark")
  if @is_waiting(speaker) { @speakers.push_back(speaker) }
  @sent_size += remark.text().size
  @sent_count += 1
  remark
}

fn Chat.renew_share(edit self) {
  @sent_size = 0
  @sent_count = 0
}
