// Paths that no quotes mark the ends of.

import onemessage { Phrases, condense, condense_siblings, english_prefixes }
import random { Rng }
import ./helpers/generators { pick }
import ./helpers/wordings { full, merged_full }

test "a path with spaces isn't taken for a mention of another" {
  expect full(["rename Old Report.pdf", "open New Report.pdf", "busy"])
    == "Rename Old Report.pdf: open New Report.pdf: busy."
  expect full(["create /u/My Files", "stat /u/My", "busy"])
    == "Create /u/My Files: stat /u/My: busy."
  expect full(["open /u/My Files (old_1)", "old_1 is busy"])
    == "Open /u/My Files (old_1): old_1 is busy."
}

test "a step doesn't go because its path is the start of another" {
  expect full(["open /u/New folder", "open /u/New folder (2)", "busy"])
    == "Open /u/New folder: open /u/New folder (2): busy."
}

test "a list doesn't split a path or a number" {
  expect merged_full(["upload Screenshot 1.png", "upload Screenshot 2.png"])
    == "busy (2 failures: upload Screenshot 1.png; upload Screenshot 2.png)."
  expect merged_full(["read 1 000", "read 2 000"]) == "busy (2 failures: read 1 000; read 2 000)."
}

// There are few words, so that paths often share a start or an end.
fn spaced_path(edit rng: Rng) -> Text {
  folder = pick(edit rng, ["", "", "/u/", `C:\`, "My Files/"])
  first = pick(edit rng, ["Old", "New"])
  rest =
    List.filled_by(rng.below(3), _ => pick(edit rng, [" Scan", " 2", " - Copy", " (2)", " V_1"]))
  ending = if folder.is_empty() or rng.below(2) == 0 {
    pick(edit rng, [".pdf", " 1.png"])
  } else {
    ""
  }

  "{folder}{first}{rest.join("")}{ending}"
}

// Says whether the path is in the wording as all that follows a verb, or as an item of a list.
fn has_path(wording: Str, path: Str) -> Bool {
  ["pen ", "ead ", ", ", " and "].any(before => {
    [": ", "; ", ", ", " and ", ")."].any(after => wording.contains("{before}{path}{after}"))
  })
}

test "every path is whole, though it has spaces" (seed: u32) {
  var rng = random.new(seed)
  for _ in 0..20 {
    paths = List.filled_by(2 + rng.below(2), _ => spaced_path(edit rng))
    steps = paths.map(path => "{pick(edit rng, ["open", "open", "read"])} {path}")
    for wording in [full(steps + ["busy"]), merged_full(steps)] {
      expect paths.filter(path => not has_path(wording, path)).map(path => "{path} | {wording}")
        == []
    }
  }
}

test "the paths * and - aren't punctuation" {
  expect full(["cannot remove *", "busy"]) == "Cannot remove *: busy."
  expect full(["cannot remove * because busy", "busy"]) == "Cannot remove *: busy."
  expect full(["cannot read -", "busy"]) == "Cannot read -: busy."
  expect full(["failed to sync: cannot read -: busy", "cannot read -\n", "busy"])
    == "Failed to sync: cannot read -: busy."
}

test "any short path that ends a step is shown" {
  characters = "a1./\\~*-_?$%@+#".char_list()
  for first in characters {
    for rest in [""] + characters.map(second => "{second}") {
      path = "{first}{rest}"

      // A final dot is a stop unless it follows a dot or a slash.
      if rest == "." and first is not ('.' | '/' | '\\') { continue }
      expect full(["cannot open {path}", "busy"]) == "Cannot open {path}: busy."
      expect full(["cannot open {path}: busy", "busy"]) == "Cannot open {path}: busy."
    }
  }
}

test "a prefix isn't cut out of a path" {
  path = "/u/Notes - Error - 2024.txt"
  expect full(["failed to open {path}", "denied"]) == "Failed to open {path}: denied."
  expect full(["Error - failed to open {path}: Error: denied", "denied"])
    == "Failed to open {path}: denied."
}

// A clause as it's written, and as it should be shown.
data Clause { written: Text, shown: Text }

const labels: List<Text> = ["Error", "FATAL", "caused by", "[error]", "Draft", "Old - Copy"]

fn clause_with_labels(edit rng: Rng, id: Int) -> Clause {
  (name, has_bare_slash) = [
    ("/u/{id}", true),
    ("C:\\{id} (old)", true),
    ("My Files/{id} new", true),
    ("'/u/{id}'", false),
    ("{id}.txt", false),
  ][rng.below(5)]

  lead = pick(edit rng, ["", "Error - ", "fatal: "])
  var clause = Clause { written: "{lead}stat {name}", shown: "stat {name}" }
  for part in 0..=rng.below(3) {
    dash = pick(edit rng, ["-", "-", "--", "–", "—", "->", "|"])
    label = pick(edit rng, labels)
    (before, prefix, after) = match rng.below(4) {
      0 => ("", "", "")
      1 => ("new (", "{label} {dash} ", ")")
      2 => ("", "{label} {dash} {label} {dash} ", "")
      else => ("", "{label} {dash} ", "")
    }

    clause.written += " {dash} {before}{prefix}v{id}_{part}{after}"
    clause.shown += " {dash} {before}{if has_bare_slash { prefix } else { "" }}v{id}_{part}{after}"
  }

  clause
}

test "every prefix goes, except among the dashes after a path in its clause" (seed: u32) {
  var rng = random.new(seed)
  phrases = Phrases { prefixes: english_prefixes + ["Draft", "Old - Copy"] }
  for _ in 0..10 {
    clauses = List.filled_by(1 + rng.below(3), id => clause_with_labels(edit rng, id))
    message = clauses.map(clause => clause.written).join(pick(edit rng, [": ", "\n"]))
    shown = clauses.map(clause => clause.shown).join(": ")

    // A layer that's only a prefix says nothing, but it could pass for the original of a copy.
    chain: List<Text> = [message, pick(edit rng, ["", pick(edit rng, labels)]), "busy"]
    expect condense(chain, phrases).full == "{shown}: busy."
    expect condense(["job: {message}: busy"] + chain, phrases).full == "job: {shown}: busy."
    expect condense_siblings([message], [chain[1..], ["late"]], phrases).full
      == "{shown}: busy; late."
    expect condense_siblings([], [chain, ["busy"]], phrases).full == "busy (2 failures: {shown})."
  }
}

test "no table reaches past the dash after a path" {
  step = "stat /u/Notes, v - Error - - 2024.txt"
  for prefix in ["v - Error", "v - Error -", "Error", "Error -", "-", "- 2024.txt"] {
    expect condense([step, "busy"], Phrases { prefixes: [prefix] }).full == "{step}: busy."
  }
}

test "a prefix after a path's dash stays, though it's all that a copy leaves" {
  expect full(["no file /u/a - Error: no file /u/a", "no file /u/a"]) == "Error: no file /u/a"
}

test "a path that looks like prose needs its quotes" {
  expect merged_full(["upload my photo.jpg", "upload my scan.jpg"])
    == "busy (2 failures: upload my photo.jpg and scan.jpg)."
  expect merged_full(["upload 'my photo.jpg'", "upload 'my scan.jpg'"])
    == "busy (2 failures: upload 'my photo.jpg' and 'my scan.jpg')."
}

test "the rule about dashes needs a slash, and then a dash before the prefix" {
  expect full(["open Notes - Error - 2024.txt", "busy"]) == "Open Notes - 2024.txt: busy."
  expect full(["open /u/Notes (Error - 2024).txt", "busy"]) == "Open /u/Notes (2024).txt: busy."
}
