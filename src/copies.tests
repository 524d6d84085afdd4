import ./originals { Source }
import ./phrases { Phrases }
import ./spacing { spell }
import ./tokens { tokenize }

fn cut(message: Str, inner: Str, source: Source) -> Text {
  tables = Tables(Phrases {})
  var originals = Originals()
  originals.add(tokenize(inner), source, tables)
  if source == :cause { originals.add_quotable(inner) }
  spell(cut_from(tokenize(message), originals, tables))
}

fn cut_cause(message: Str, cause: Str) -> Text { cut(message, cause, :cause) }

test cut_cause {
  "load: disk full", "Disk full."                       => "load"
  "load (open /a: denied), retrying", "open /a: denied" => "load, retrying"
  "load (timeout, attempt 3)", "timeout"                => "load (attempt 3)"
  "load: timeout: giving up", "timeout"                 => "load: giving up"
  "sync failed with timeout after 3 tries", "timeout"   => "sync failed after 3 tries"
  "no pool; nested exception is timeout", "timeout"     => "no pool"
  "connection reset while reading", "connection reset"  => "while reading"
  "user not found", "not found"                         => "user"
  `request failed: "Bad gateway"`, "Bad gateway"        => "request failed"
}

test "a layer's own words aren't taken for a copy" {
  for (message, cause) in [
    ("failed to set timeout", "timeout"),
    ("timeout setting is wrong", "timeout"),
    ("failed to open /a", "open /a"),
    ("read: /var/log", "/var"),
    ("read: /A", "/a"),
    ("exit: status 12", "status 1"),
    (`request failed: "Bad gateway"`, "bad gateway"),
  ] {
    expect cut_cause(message, cause) == message
  }

  expect cut("failed to load, giving up", "failed to load", :step) == "failed to load, giving up"
}

test "a copy is found after a false start, short or long" {
  repeats = "a ".repeat(each(2, 200))
  expect cut_cause("{repeats}c: {repeats}b", "{repeats}b") == "{repeats}c"
}
