// Fitting the short wording to a width.

import onemessage { Phrases, Report, condense, condense_siblings }
import random
import ./helpers/generators {
  drawn_chain, drawn_clause, drawn_tables, drawn_wrapper, inner_causes, pick,
}

const settings: List<Text> = [
  "failed to load settings from /etc/app/settings.yml",
  "permission denied",
]

fn short(messages: List<Text>, width: Int) -> Text { condense(messages, width: width).short }

fn settings_at(width: Int) -> Text { short(settings, width) }

test settings_at {
  70 => "Failed to load settings from /etc/app/settings.yml: permission denied."
  69 => "Failed to load settings from…: permission denied."
  49 => "Failed to load settings from…: permission denied."
  48 => "Failed to load settings…: permission denied."
  27 => "Failed…: permission denied."
  26 => "permission denied."
}

test "the full wording is the same at any width" {
  expect condense(settings, width: each(70, 69, 49, 48, 27, 26)).full
    == "Failed to load settings from /etc/app/settings.yml: permission denied."
}

test "the width is counted in code points" {
  messages: List<Text> = ["failed to open caf\u{e9} menu", "timeout"]
  expect short(messages, 34) == "Failed to open café menu: timeout."
  expect short(messages, 33) == "Failed to open café…: timeout."
  expect short(["failed to open cafe\u{301} menu", "timeout"], 34)
    == "Failed to open cafe\u{301}…: timeout."
  expect short(["open 写真 🎉 menu", "délai"], 18) == "Open 写真 🎉…: délai."
}

test "a quoted value goes or stays whole" {
  messages: List<Text> = ["failed to open 'My Holiday Photos' for writing", "disk full"]
  expect short(messages, 47) == "Failed to open 'My Holiday Photos'…: disk full."
  expect short(messages, 46) == "Failed to open…: disk full."
  expect [18, 5].all(width => short(messages, width) == "disk full.")

  value = each(`key="a b c"`, "(“a b c”),", "'a \"b c\" d'", "'a\nb c'", "« a b »", "'never closed")
  wide = short(["failed to set {value}", "busy"], 100)
  expect short(["failed to set {value}", "busy"], wide.char_count() - 1) == "Failed to set…: busy."
}

test "siblings keep their causes and counts" {
  context: List<Text> = ["failed to sync photos to the backup server"]
  siblings: List<List<Text>> = [
    ["upload a.jpg", "quota exceeded"],
    ["upload b.jpg", "timeout"],
    ["upload c.jpg", "quota exceeded"],
  ]

  report = condense_siblings(context, siblings, width: 62)
  expect report.short == "Failed to sync photos…: quota exceeded (2 failures); timeout."
  expect report.groups.map(group => group.siblings) == [[0, 2], [1]]
  expect condense_siblings(context, siblings, width: 10).short
    == "quota exceeded (2 failures); timeout."
  expect condense_siblings(settings, [], width: 27).short == "Failed…: permission denied."
}

test "a step from inside a message is shortened too" {
  message =
    "Error: failed to start the mail server: failed to open /etc/mail.yml: permission denied"
  wording = condense([message], look_inside: true, width: 40)
  expect wording.short == "Failed to start the…: permission denied."
  expect wording.full == "Failed to start the mail server: open /etc/mail.yml: permission denied."
}

test "the caller's tables count toward the width" {
  french = Phrases { fillers: ["impossible de"], failures: "échecs" }
  siblings: List<List<Text>> = [["refusé"], ["refusé"]]
  expect condense_siblings(["impossible de lire le fichier"], siblings, french, width: 39).short
    == "Impossible de lire…: refusé (2 échecs)."
}

test "the cause stays whole, however small the width" {
  width = each(18, 17, 1, 0, -1, Int.min_value())
  expect settings_at(width) == "permission denied."
  expect short(["permission denied"], width) == "permission denied."
  expect settings_at(Int.max_value()) == condense(settings).short
}

test short {
  // A step of one word has no word to keep.
  ["rsync", "busy"], 12                    => "rsync: busy."
  ["rsync", "busy"], 11                    => "busy."

  // With no closing stop, there's room for one more character.
  ["load it a", "status 404"], 21          => "Load it a: status 404"
  ["load it a", "status 404"], 20          => "Load it…: status 404"

  // A mark is a part of the word that it touches.
  ["call (code: 5, try 2)", "busy"], 23    => "Call (code: 5,…: busy."
  ["call (code: 5, try 2)", "busy"], 21    => "Call (code:…: busy."
  ["call (code: 5, try 2)", "busy"], 18    => "Call…: busy."
  ["bind to fe80::", "busy"], 22           => "bind to fe80:: : busy."
  ["bind to fe80::", "busy"], 21           => "bind to…: busy."
  ["call (a [error]\n bbbbb)", "busy"], 17 => "Call (a…: busy."

  // Only ASCII spaces part words, and none is left before the mark.
  ["load  a \t b", "busy"], 17             => "Load  a…: busy."
  ["load 10\u{a0}000 rows", "x"], 15       => "Load…: x."
  ["load /u/My Files", "busy"], 21         => "Load /u/My…: busy."
}

test "a width may shorten a list, since the mark shows that names are gone" {
  siblings: List<List<Text>> = [["db", "timeout"], ["cache", "timeout"]]
  for (width, expected) in [
    (54, "Failed to deploy web, db, cache: timeout (2 failures)."),
    (53, "Failed to deploy web, db,…: timeout (2 failures)."),
    (49, "Failed to deploy web, db,…: timeout (2 failures)."),
    (48, "Failed to deploy web,…: timeout (2 failures)."),
  ] {
    report = condense_siblings(["failed to deploy web, db, cache"], siblings, width: width)
    expect report.short == expected
    expect report.full == "Failed to deploy web, db, cache: timeout (2 failures: db and cache)."
  }
}

test "siblings that are merged by their reasons are fitted too" {
  context: List<Text> = ["failed to copy the holiday photos"]
  siblings: List<List<Text>> = [
    ["EACCES: permission denied, open '/d/1.txt'"],
    ["EACCES: permission denied, open '/d/3.txt'"],
  ]

  report = condense_siblings(context, siblings, look_inside: true, width: 50)
  expect report.short == "Failed to copy…: permission denied (2 failures)."
  expect report.full
    == "Failed to copy the holiday photos: EACCES: permission denied "
      + "(2 failures: open '/d/1.txt' and '/d/3.txt')."
}

// Returns every way that a short wording may be written, from the longest to the shortest.
fn shortenings(report: Report) -> List<Text> {
  told = report.groups.map(group => {
    group.cause + if group.siblings.size > 1 { " ({group.siblings.size} failures)" } else { "" }
  })

  var ending = told.join("; ")
  if not report.short.ends_with(ending) { ending += "." }
  if report.short == ending { return [ending] }
  step = report.short.trim_suffix(": {ending}").trim_end()

  var found: List<Text> = [report.short]
  for at in reverse 1..step.size {
    // Only double quotes have spaces in them here.
    if step[at] == ' ' and step[at - 1] != ' ' and step[..at].count("\"") % 2 == 0 {
      found.push("{step[..at]}…: {ending}")
    }
  }

  found + [ending]
}

test "a width gives the longest wording that fits, and changes nothing else" (seed: u32) {
  var rng = random.new(seed)
  siblings = List.filled_by(1 + rng.below(3), _ => {
    drawn_chain(edit rng, pick(edit rng, inner_causes + ["délai dépassé"]))
  })

  context =
    List.filled_by(rng.below(2), _ => drawn_wrapper(edit rng, "écran {drawn_clause(edit rng)}"))
  phrases = drawn_tables(edit rng)
  look_inside = rng.below(2) == 0
  uncut = condense_siblings(context, siblings, phrases, look_inside)
  choices = shortenings(uncut)
  for choice in choices {
    for width in [choice.char_count(), choice.char_count() - 1] {
      short = choices.first_where(text => text.char_count() <= width) else choices[choices.size - 1]
      expect condense_siblings(context, siblings, phrases, look_inside, width)
        == Report { ..uncut, short }
    }
  }
}
