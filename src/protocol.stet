// What a client may type.
import ./matches { Rounds }

pub const max_line_size = 256  // This doesn't count the line's ending.
pub const max_name_size = 12

// ## Names

pub spec fn is_plain_word(name: Str) -> Bool {
  name.size > 0 and every byte in name.bytes { '!' <= byte <= '~' }
}

// Everyone sees a name, so it mustn't be able to pass for a message or for someone else's.
pub fn parse_name(line: Str) -> Text? {
  claim if result is some(name) { is_plain_word(name) }

  name = line.trim().lower_ascii()
  if 1 <= name.size <= max_name_size and name.bytes.all(byte => byte is 'a'..='z' | '0'..='9') {
    name
  } else {
    none
  }
}

expect parse_name(" Ann2 ") == "ann2"
expect parse_name("abcdefghijkl") == "abcdefghijkl"

test "a name is one short, plain word" {
  expect parse_name(each("", "ann lee", "abcdefghijklm", "a\rb", "änn")) is none
}

// ## Lines after the name

// A blank line and `quit` concern only the connection, and the hall responds to any other.
pub type Line = blank | quit | message(Message)
pub type Message = talk(Speech) | command(Command) | unknown

pub fn parse_line(line: Str) -> Line {
  // Talk is never taken for anything else, and any other command is passed on as it was read.
  claim if parse_speech(line) is some(speech) {
    result == :message(:talk(speech))
  } else if parse_command(line.lower_ascii()) is some(command) {
    result == :message(:command(command))
  }

  if parse_speech(line) is some(speech) { return :message(:talk(speech)) }
  lowered = line.lower_ascii()
  if parse_command(lowered) is some(command) { return :message(:command(command)) }
  match lowered.trim() {
    "" => :blank
    "quit" => :quit
    else => :message(:unknown)
  }
}

test parse_line {
  " \t"      => :blank
  " QUIT "   => :quit
  "quit now" => :message(:unknown)
  "Take 135" => :message(:command(:draft("135")))
  "SAY Quit" => :message(:talk(:words("Quit")))
}

// ## Commands

pub type Command =
  | join
  | leave
  | start
  | start_match(Rounds)
  | draft(Text)
  | weave(Text)
  | preview(Text)
  | look
  | who
  | help

pub fn parse_command(line: Str) -> Command? {
  match line.words().list() {
    ["join"] => :join
    ["leave"] => :leave
    ["start"] => :start
    ["match"] | ["match", "1"] => :start_match(1)
    ["match", "2"] => :start_match(2)
    ["match", "3"] => :start_match(3)
    ["take", card] => :draft(card)
    ["weave", card] => :weave(card)
    ["try", card] => :preview(card)
    ["look"] => :look
    ["who"] => :who
    ["help"] => :help
    else => none
  }
}

expect parse_command(" take  135") == :draft("135")
expect parse_command("weave") is none

test "a match has one, two or three rounds" {
  expect parse_command("match") == :start_match(1)
  rounds = each(1, 2, 3)
  expect parse_command("match {rounds}") == :start_match(rounds)
  expect parse_command("match {each("0", "4", "two", "-1", "+1", "01", "1 1")}") is none
}

// ## Talk

// Any other byte could begin a new line on someone's screen, or write over the speaker's name.
pub fn is_printable(text: Str) -> Bool { text.bytes.all(byte => byte is ' '..='~') }

pub type Words = Text where not it.is_empty() and is_printable(it)
pub type Speech = words(Words) | blank | unprintable

const whitespace = ascii_set(" \t\n\r\u{c}")  // What separates the words of any command.
const padding = ascii_set(" \t")

// Returns none unless the line's first word is `say`.
pub fn parse_speech(line: Str) -> Speech? {
  typed = line.trim_start()
  verb_size = typed.bytes.find_in(whitespace) else typed.size
  if typed[..verb_size].lower_ascii() != "say" { return none }

  text = typed[verb_size..].trim_chars(padding)
  if text.is_empty() { return :blank }
  if is_printable(text) { :words(text) } else { :unprintable }
}

expect parse_speech("SAY   Hello,  Bob!  ") == :words("Hello,  Bob!")
expect parse_speech(" \tSay\t say \t") == :words("say")

test "say is a whole word, and needs something after it" {
  expect parse_speech(each("", "sa", "sayhello", "say:hi", "sayé", "essay a", "é say")) is none
  expect parse_speech(each("say", "say   ", "SAY \t ")) == :blank
}

test "only the characters from the space to ~ can be said" {
  code = each(0..256)
  text = "a{Char(u8(code))}b"
  expect parse_speech("say {text}") == if 32 <= code <= 126 { :words(text) } else { :unprintable }
}

test "only spaces and tabs are dropped from the ends of what's said" {
  stray = each("\r", "\u{b}", "\u{c}", "\u{a0}")
  expect parse_speech(each("say {stray}a", "say a{stray}", "say {stray}")) == :unprintable
}

// ## Help

pub const help = """
  Up to three weavers draft six lifting cards, and then weave them in turns, one row each.
  Card 135 lifts the threads on shafts 1, 3 and 5. A lifted thread (#) lies over the row.
  Each place where your secret motif appears earns 5 points, whoever wove it.
  A thread that stays on one side snags at each crossing past the third, along a row or
  down the cloth. Each snag costs the weaver of that row 1 point.
  If any threads can be lifted clean off the finished cloth, no motif scores.
  In each round of a match, two or three weavers play a panel in each seat. The most points
  over all its panels win. A break between panels lasts 30 seconds, and if only one weaver
  is in line when it runs out, they win by default.
    join, leave   get in line for the loom, or out of it
    start         begin a panel for the first three in line, or a match's next panel
    match N       begin a match of 1, 2 or 3 rounds, or just 1 if others are waiting
    take CARD     draft a card
    weave CARD    weave a row with a card from your hand
    try CARD      see in private what a card would do as the next row
    look          show the loom and your motif
    who           show the line and the points
    say TEXT      talk to everyone in the hall
    help, quit
  """
