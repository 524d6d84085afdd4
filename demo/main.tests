import system { FakeLog, FakeStdout }

test "the demo prints both wordings of a chain and of some siblings" {
  var stdout = FakeStdout.new()
  with Console = edit stdout, Log = FakeLog.new() { main() }
  expect stdout.out.utf8_lossy().lines() == [
    "Failed to start: denied.",
    "Failed to start: load settings: open /etc/app.yml: denied.",
    "Failed to sync photos: quota exceeded (2 failures); timeout.",
    "Failed to sync photos: quota exceeded (2 failures: upload a.jpg and c.jpg); upload b.jpg: timeout.",
  ]
}
