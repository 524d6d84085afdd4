// Mentions that say which of several things failed.

import onemessage { condense_siblings }

fn cleaning(siblings: List<List<Text>>) -> Text {
  condense_siblings(["failed to clean /tmp/cache"], siblings).full
}

test "a sibling keeps the context's path if another names something else" {
  file: List<Text> = ["/tmp/cache/a.txt", "permission denied"]
  expect cleaning([file, ["/tmp/cache", "directory not empty"]])
    == "Failed to clean /tmp/cache: /tmp/cache/a.txt: permission denied; "
      + "/tmp/cache: directory not empty."
  expect cleaning([file, ["/tmp/cache", "permission denied"]])
    == "Failed to clean /tmp/cache: permission denied "
      + "(2 failures: /tmp/cache/a.txt and /tmp/cache)."
}

test "siblings that name just one thing leave it to the context" {
  expect cleaning([
    ["read /tmp/cache", "permission denied"],
    ["remove /tmp/cache", "directory not empty"],
  ]) == "Failed to clean /tmp/cache: read: permission denied; remove: directory not empty."
}
