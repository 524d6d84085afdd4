// What the scripts in this folder share. It has no main, so it isn't one of them.

pub data WrongAnswer { input: Text }

pub WrongAnswer is Shown {
  fn text(self) -> Text { "wrong answer for {@input}" }
}

// Fails if the answer is wrong, and otherwise prints how long it took.
pub fn check(input: Str, is_right: fn() -> Bool) {
  start = Clock.monotonic()
  if not is_right() { fail WrongAnswer { input } }
  Console.print("{input}: {(Clock.monotonic() - start).ms()} ms")
}

// Each of these is repeated to make a large message that's awkward for some pass.
pub const scraps: List<Text> = [
  "a ",
  "a, ",
  "a: ",
  "error: ",
  "failed to ",
  "with ",
  "/a ",
  "/a - error - ",
  "error loading: ",
  "(",
  ")",
  ".",
  " 'a",
  `\"`,
]
