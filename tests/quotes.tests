// A quoted value is kept from its opening mark to its own closing one.

import onemessage { condense }

fn expect_kept(written: Str) {
  expect condense(["got {written}: busy", "busy"]).full == "got {written}: busy."
}

test "a mark inside a quoted value doesn't end it" {
  expect_kept(
    each(
      "`echo 'a'; error: b`",
      "`git commit -m 'x'`",
      "'l'été: Error: x'",
      "“a “b” c: Error: d”",
      `"a "b" c: Error: d"`,
      `"C:\a\" to "\\b\x: Error: y"`,
    )
  )
}

test "German, Swedish and Japanese marks are quotes" {
  expect_kept(each("»a: Error: b«", "”a: Error: b”", "『a: Error: b』"))
}

test "a mark that opens no quote doesn't hide a copy" {
  expect_kept(each("José's profile", "Home » Settings", "a 5” disk"))
}
