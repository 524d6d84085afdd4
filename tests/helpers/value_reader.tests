// Finds the values in generated text. It's the tests' own model, and shares no code with the
// package.

import ./generators { known_values }

// Reads whole values out of generated text, without the package's tokenizer.
fn values_in(text: Str) -> List<Text> {
  var quoted = List<Text>(), unquoted = List<Text>()
  for at, part in text.split('"').list() {
    if at % 2 == 1 { quoted.push("\"{part}\"") } else { unquoted.push(part) }
  }

  rest = unquoted.join("quote")
  quoted + rest.words().map(word => bare_word(word)).filter(word => known_values.has(word))
}

// A mark isn't punctuation where a reader would take it for more of a path or an address.
pub fn bare_word(word: Str) -> Text {
  var rest = word.trim_start_chars(ascii_set("('"))
  while rest.bytes.last() is some(mark) {
    before = rest.first_bytes(rest.size - 1)
    is_punctuation = match mark {
      ')' | '\'' | ',' | ';' => true
      '.' => before.trim_end_chars(".").bytes.last() is not (none | some('/' | '\\'))
      ':' => not before.ends_with(":")
      '!' => before.has(')') or before.has('\'') or not (before.has('/') or before.has('\\'))
      else => false
    }

    if not is_punctuation { break }
    rest = before
  }

  rest
}

fn lost_values(messages: [Text], wording: Str) -> List<Text> {
  // A count of failures mustn't pass for a number from a message.
  shown = values_in(wording.replace("(4 failures", "("))
  messages.flat_map(message => values_in(message)).filter(value => not shown.has(value))
}

test lost_values {
  ["got 40", "got 404"], "got 404 and 40.4"    => ["40"]
  ["read /etc/a"], "read /etc/a.yml"           => ["/etc/a"]
  ["read /etc/ 4"], "read /etc/. (4 failures)" => ["/etc/", "4"]
  ["read /etc/a"], "read (/etc/a)!!"           => []
  ["read /etc/a"], "read /etc/a!!"             => ["/etc/a"]
  ["got 40", "read ."], "got 40... read .."    => ["."]
  ["got 40"], "got40"                          => ["40"]
  [`got "odd"`], `got "Error: odd"`            => [`"odd"`]
  ["read '/etc/a', 40."], "(/etc/a): 40"       => []
}

pub fn expect_every_value(messages: [Text], wording: Str) {
  lost = lost_values(messages, wording).first_items(1)
  expect lost.map(value => "{value} is in {messages}, but not in: {wording}") == []
}
