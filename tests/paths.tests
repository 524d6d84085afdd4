// Paths that no quotes mark the ends of.

import onemessage { condense, condense_siblings }

fn full(messages: List<Text>) -> Text { condense(messages).full }

fn listed(steps: List<Text>) -> Text {
  condense_siblings([], steps.map(step => [step, "busy"])).full
}

test "a path with spaces isn't taken for a mention of another" {
  expect full(["rename Old Report.pdf", "open New Report.pdf", "busy"])
    == "Rename Old Report.pdf: open New Report.pdf: busy."
  expect full(["create /u/My Files", "stat /u/My", "busy"])
    == "Create /u/My Files: stat /u/My: busy."
  expect full(["open /u/My Files (old_1)", "old_1 is busy"])
    == "Open /u/My Files (old_1): old_1 is busy."
}

test "a step doesn't go because its path is the start of another" {
  expect full(["open /u/New folder", "open /u/New folder (2)", "busy"])
    == "Open /u/New folder: open /u/New folder (2): busy."
}

test "a list doesn't split a path or a number" {
  expect listed(["upload Screenshot 1.png", "upload Screenshot 2.png"])
    == "busy (2 failures: upload Screenshot 1.png; upload Screenshot 2.png)."
  expect listed(["read 1 000", "read 2 000"]) == "busy (2 failures: read 1 000; read 2 000)."
}
