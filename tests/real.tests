// Messages in the styles of real tools and runtimes.

import ./helpers/wordings { full }

test "Go" {
  expect full([
    "error loading user: error querying table: error 1045: sql: no rows in result set",
    "sql: no rows in result set",
  ]) == "Error loading user: querying table: error 1045: sql: no rows in result set."

  expect full([
    "failed to connect: dial tcp 127.0.0.1:5432: connect: connection refused",
    "dial tcp 127.0.0.1:5432: connect: connection refused",
    "connect: connection refused",
    "connection refused",
  ]) == "Failed to connect: dial tcp 127.0.0.1:5432: connection refused."
}

test "gRPC" {
  pull = `failed to pull image "pause:3.2": failed to resolve reference "pause:3.2": i/o timeout`
  expect full([
    "failed to create pod: rpc error: code = Unknown desc = {pull}",
    pull,
    "i/o timeout",
  ])
    == `Failed to create pod: code = Unknown desc: pull image "pause:3.2": resolve reference: `
      + "i/o timeout."
}

test "Node" {
  cause = "ENOENT: no such file or directory, open 'app.json'"
  expect full(["Error: Could not load settings from app.json. Error: {cause}", "Error: {cause}"])
    == "Could not load settings: {cause}."
}

test ".NET" {
  expect full(["Upload failed. (The operation has timed out.)", "The operation has timed out."])
    == "Upload failed: The operation has timed out."
}

test "Rust" {
  expect full([
    "failed to get `serde`",
    "failed to load source for `serde`",
    "failed to read `/src/Cargo.toml`",
    "No such file or directory (os error 2)",
  ])
    == "Failed to get `serde`: load source: read `/src/Cargo.toml`: "
      + "No such file or directory (os error 2)."
}
