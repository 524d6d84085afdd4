fn filler_size(message: Str) -> Size {
  table = Table(["failed", "failed to", "", "échec de", "step 2", "read /a"])
  table.size_at_start(tokenize(message))
}

test filler_size {
  "Failed  to open" => 2
  "failed today"    => 1
  "ÉCHEC de x"      => 2
  "failedto open"   => 0
  "step 2 broke"    => 0
  "read /a"         => 0
  ""                => 0
}

fn prefix_size(message: Str) -> Size {
  tables = Tables(Phrases { prefixes: ["Error:", "[error]", "npm ERR!", "java.io.IOException"] })
  tables.prefix_size(tokenize(message))
}

test prefix_size {
  "error: x"               => 2
  "ERROR - x"              => 2
  "[ERROR] x"              => 3
  "[ERROR]: x"             => 4
  "npm ERR! x"             => 3
  "java.io.IOException: x" => 2
  "error reading x"        => 0
  "error"                  => 0
}

test capitalized {
  "timeout" => "Timeout"
  "échec"   => "Échec"
  ""        => ""
}
