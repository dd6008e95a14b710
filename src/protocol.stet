// What a client may type.

pub const max_name_size = 12

// Everyone sees a name, so it mustn't be able to pass for a message or for someone else's.
pub fn parse_name(line: Str) -> Text? {
  name = line.trim().lower_ascii()
  if 1 <= name.size <= max_name_size and name.bytes.all(byte => byte is 'a'..='z' | '0'..='9') {
    name
  } else {
    none
  }
}

expect parse_name(" Ann2 ") == "ann2"
expect parse_name("abcdefghijkl") == "abcdefghijkl"

test "a name is one short, plain word" {
  expect parse_name(each("", "ann lee", "abcdefghijklm", "a\rb", "änn")) is none
}
