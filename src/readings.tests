import ./phrases { Phrases }
import ./spacing { spell }

// Returns the reason and the subject with a bar between them, or "" if there's no subject.
fn split_up(message: Text) -> Text {
  split = reading_of([message], Tables(Phrases {}), look_inside: true).split else return ""
  "{split.reason.text} | {spell(split.subject)}"
}

test split_up {
  "invalid date '31/2'"                  => "invalid date | '31/2'"
  "invalid date, \"a b\"."               => "invalid date | \"a b\""
  "bad  date\n'a'!"                      => "bad  date | 'a'"
  "Error: KeyError: 'email'"             => "KeyError | 'email'"
  "EACCES: permission denied, open '/a'" => "permission denied | open '/a'"
  "denied,\nopen '/a'"                   => "denied | open '/a'"
  "denied, open\n'/a'"                   => "denied | open '/a'"
  "denied,\nopen\n'/a'"                  => "open | '/a'"
  "denied, can't open '/a'"              => "denied, can't open | '/a'"
  "denied, row4 '/a'"                    => "denied, row4 | '/a'"
  "denied; open '/a'"                    => "denied; open | '/a'"
  "denied, rename '/a' -> '/b'"          => "denied | rename '/a' -> '/b'"
  "[Errno 2] No such file: 'a' -> 'b'"   => "[Errno 2] No such file | 'a' -> 'b'"
  "no link /a -> 'b'"                    => "no link /a -> | 'b'"
  "no key 'a' 'b'"                       => "no key 'a' | 'b'"
  "Permission denied: /a"                => "Permission denied | /a"
  "Permission denied.\n  a.txt."         => "Permission denied | a.txt"
  "no file: /a: /b"                      => "no file: /a | /b"
  "open it: /a (Permission denied)."     => "Permission denied | /a"
  "/a (Error: no room (yet).)"           => "no room (yet) | /a"
  "/a (busy)"                            => "busy | /a"
}

test "other causes have no subject" {
  for message in [
    "'/a'",
    "Error: '/a'",
    "404: Error: '/a'",
    "404, open '/a'",
    "404: /a",
    "/a (404)",
    "/a ()",
    "exit status 1",
    "exit status: 1",
    "no such table: users",
    "no key 'a' here",
    "no key 'a",
    "no key name='a'",
    "no key ('a')",
    "no such file /a",
    "no such file: /my file",
    "no such file: /my/'a b'",
    "no such file (see: /a",
    "/my file (Permission denied)",
    "'/a' (Permission denied)",
    "/a [Permission denied]",
    "/a (old copy) (busy)",
    "/a (old (busy)",
    "/a (Permission denied) again",
  ] {
    expect (message, split_up(message)) == (message, "")
  }
}
