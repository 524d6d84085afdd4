// Cuts out the text that a layer copied from the layers beneath it. `originals` finds the copies,
// this module decides what stays of each, and `gaps` takes out the rest.

import ./gaps { Fate }
import ./list_reader
import ./originals { Originals }
import ./phrases { Tables }
import ./tokens { Token }
import ./values { has_detail }

// Returns the message without its copies, or the words and punctuation that led up to them.
pub fn cut_from(message: [Token], originals: Originals, tables: Tables) -> List<Token> {
  claim every value: Text {
    if has_detail(message, value) { has_detail(result, value) or originals.knows(value) }
  }

  gaps.close_all(message, fates_of(message, originals, tables), tables)
}

// Every copy goes, except for the names that a list needs.
fn fates_of(message: [Token], originals: Originals, tables: Tables) -> List<Fate> {
  claim gaps.are_fates_of(result, message)
  claim every at, fate in result {
    if fate is :starts_cut(size) { originals.knows_stretch(message, at, size) }
  }

  found = originals.copies_in(message, tables)
  names = list_reader.names_to_keep(message, found, tables)
  var fates = if names.is_empty() {
    List.filled(message.size, Fate.stays)
  } else {
    on_one_line(message)
  }

  for start, copied in found {
    kept = min(names.get(start)?.size else 0, copied.size)
    if kept < copied.size { fates[start + kept] = :starts_cut(copied.size - kept) }

    // A copy such as "db, timeout" has several items, and one of them may be a cause.
    for at in start..start + kept {
      if originals.is_lone_cause(message, at, tables) { fates[at] = :starts_cut(1) }
    }
  }

  fates
}

// Unwraps the line breaks after each comma, since every line of a list would be a step of its own.
fn on_one_line(message: [Token]) -> List<Fate> {
  claim gaps.are_fates_of(result, message)
  claim every fate in result { fate is not :starts_cut(_) }

  var fates = List<Fate>(), is_after_comma = false
  for token in message {
    fates.push(if is_after_comma and token.is_line_break() { :unwrapped } else { :stays })
    if not token.is_line_break() { is_after_comma = token.is_comma() }
  }

  fates
}
