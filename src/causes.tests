import ./phrases { Phrases }

fn cause_text(message: Str) -> Text { Cause(message, Tables(Phrases {})).text }

test cause_text {
  "  permission denied\n"          => "permission denied"
  "Error: [FATAL] error: No disk." => "No disk"
  "failed to open: Error: denied"  => "failed to open: Error: denied"
  "error count too high"           => "error count too high"
  "Error"                          => "Error"
  "fatal: error:"                  => "error:"
  "no file a.txt."                 => "no file a.txt."
  "cannot open ."                  => "cannot open ."
  "still waiting..."               => "still waiting..."
  "two\n  lines"                   => "two\n  lines"
  "error -\n denied"               => "denied"
  "Error: \u{a0}"                  => "Error: \u{a0}"
  " "                              => ""
}
