// A quoted value is kept from its opening mark to its own closing one.

import onemessage { condense }
import random { Rng }

fn expect_kept(written: Str) {
  expect condense(["got {written}: busy", "busy"]).full == "got {written}: busy."
}

test "a mark inside a quoted value doesn't end it" {
  expect_kept(
    each(
      "`echo 'a'; error: b`",
      "`git commit -m 'x'`",
      "`echo users' x: Error: y`",
      "``x: Error: y''",
      "'l'été: Error: x'",
      "“a “b” c: Error: d”",
      `"a "b" c: Error: d"`,
      `"C:\a\" to "\\b\x: Error: y"`,
    )
  )
}

test "a mark that's quoted itself opens nothing" {
  expect_kept(each("`&'a str`", "`'`", `"'"`, `'"'`, `""`, `" "`, `"""a"""`, "`a' or `)'", "« a »"))
}

test "German, Swedish and Japanese marks are quotes" {
  expect_kept(each("»a: Error: b«", "”a: Error: b”", "『a: Error: b』"))
}

test "a mark that opens no quote doesn't hide a copy" {
  expect_kept(each("José's profile", "Home » Settings", "a 5” disk"))
}

const marks: List<(Text, Text)> = [
  ("\"", "\""),
  ("'", "'"),
  ("`", "`"),
  ("`", "'"),
  ("“", "”"),
  ("‘", "’"),
  ("„", "“"),
  ("‚", "‘"),
  ("”", "”"),
  ("«", "»"),
  ("»", "«"),
  ("‹", "›"),
  ("›", "‹"),
  ("「", "」"),
  ("『", "』"),
]

test "every kind of quote protects what's in it" {
  (open, close) = marks[each(0..marks.size)]
  value = "{open}x: Error: failed to  fly: busy: y{close}"
  expect_kept(each(value, "key={value}", "({value})"))
}

// Outside of quotes, most of these would be cut or changed.
const contents: List<Text> = [
  "x: Error: y",
  "x: busy",
  "x\ny",
  "x: failed to  fly",
  "/x",
  "./x",
  "--x",
  "it's",
  "l'été",
  "José's",
  "l’été",
  "Jose\u{301}'s",
  "(x)",
  "値",
]

fn quoted(edit rng: Rng, depth: Int) -> Text {
  max_depth 3

  (open, close) = marks[rng.below(marks.size)]
  parts = List.filled_by(1 + rng.below(3), _ => {
    if depth < 2 and rng.below(3) == 0 {
      quoted(edit rng, depth + 1)
    } else {
      contents[rng.below(contents.size)]
    }
  })

  "{open}{parts.join(" ")}{close}"
}

// The words between the quotes are condensed, so a quote that runs on fails this too. The clause
// about job_1 keeps both, even if they're the same value.
test "quotes end at their own marks, whatever is in them" (seed: u32) {
  var rng = random.new(seed)
  for _ in 0..20 {
    (first, second) = (quoted(edit rng, 0), quoted(edit rng, 0))
    expect condense(["got {first}: Error: in job_1: not {second} here: busy", "busy"]).full
      == "got {first}: in job_1: not {second} here: busy."
  }
}

test "a width takes a quote whole, whatever is in it" (seed: u32) {
  var rng = random.new(seed)
  for _ in 0..5 {
    words: List<Text> = ["got", quoted(edit rng, 0), "or", "key={quoted(edit rng, 0)}", "here"]
    messages: List<Text> = [words.join(" "), "busy"]
    var short = condense(messages).short
    for kept in reverse 1..words.size {
      short = condense(messages, width: short.char_count() - 1).short
      expect short == "{words[..kept].join(" ")}…: busy."
    }
  }
}
