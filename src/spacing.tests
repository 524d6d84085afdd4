import ./tokens { tokenize }

expect spell(tokenize("  a  (b),\n c ")) == "a  (b), c"

test "tokens that were apart don't run together" {
  expect spell(tokenize("got 4") + tokenize("04")) == "got 4 04"
  expect spell(tokenize("read /a") + tokenize("(b)")) == "read /a (b)"
  expect spell(tokenize("read a") + tokenize(".")) == "read a ."
}

test with_colons {
  []                      => ""
  ["load", "busy"]        => "load: busy"
  ["bind fe80::", "busy"] => "bind fe80:: : busy"
}
