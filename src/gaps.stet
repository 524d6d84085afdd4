// Takes tokens out of a message, and closes the gaps that they leave.

import ./phrases { Tables }
import ./tokens { Token }
import ./values { has_detail }

// What becomes of a token. A cut takes `size` tokens, whatever the fates of those after its first.
// A line break that's `unwrapped` leaves just a space.
pub type Fate = stays | starts_cut(Size) | unwrapped

// Each cut is inside the message, and only line breaks are unwrapped.
pub spec fn are_fates_of(fates: [Fate], message: [Token]) -> Bool {
  fates.size == message.size and every at, fate in fates {
    match fate {
      :stays => true
      :starts_cut(size) => 0 < size <= message.size - at
      :unwrapped => message[at].kind == :separator
    }
  }
}

pub spec fn is_cut(message: [Token], fates: [Fate], value: [u8]) -> Bool {
  any at, fate in fates {
    fate is :starts_cut(size)
      and at + size <= message.size
      and has_detail(message[at..at + size], value)
  }
}

// Returns what's left of the message. The words and punctuation that led up to a cut go with it.
pub fn close_all(message: [Token], fates: [Fate], tables: Tables) -> List<Token> {
  proved require are_fates_of(fates, message)
  claim every value: Text {
    if has_detail(message, value) { has_detail(result, value) or is_cut(message, fates, value) }
  }

  var kept = List<Token>(), at = 0, cut_end = 0
  while at < message.size {
    decreases message.size - at

    match fates[at] {
      :stays => {
        // No space is left just inside a bracket.
        is_newly_first = at == cut_end and kept.last()?.kind == :open
        kept.push(if is_newly_first { Token { ..message[at], gap: "" } } else { message[at] })
        at += 1
      }
      :starts_cut(size) => {
        at += size
        at += close(edit kept, message[at..], tables)
        cut_end = at
      }
      :unwrapped => at += 1
    }
  }

  kept
}

// Joins the two sides of a cut. Returns how many of the tokens after it have to go too.
fn close(edit before: List<Token>, after: [Token], tables: Tables) -> Size {
  claim result <= after.size
  claim every at in 0..result { not after[at].kind.is_detail }
  claim every value: Text {
    if has_detail(old before, value) { has_detail(before, value) }
  }

  var skipped = 0
  loop {
    decreases before.size + after.size - skipped

    last = before.last()?.kind
    next = after.get(skipped)?.kind
    connector_size = tables.connectors.size_at_end(before)
    if last is some(:separator | :pause) {
      _ = before.pop()
    } else if connector_size > 0 {
      before.truncate(before.size - connector_size)
    } else if last == :open and next == :close {
      _ = before.pop()
      skipped += 1
    } else if last is none | some(:open) and next is some(:separator | :pause) {
      skipped += 1
    } else {
      return skipped
    }
  }
}
