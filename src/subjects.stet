// Splits a cause into its subject, such as a file, and the reason that siblings may have in common.

import ./causes { Cause }
import ./clauses
import ./keys { is_key_of }
import ./parts { is_word }
import ./phrases { Tables }
import ./tokens { Token, tiles, whitespace }
import ./values { has_detail }
import ./whole { stands_in }

pub data Split { subject: List<Token>, reason: Cause }

// The cause is `all[start..]`, and `all` are the message's tokens. Returns none if it has no
// subject.
pub fn split(message: Str, all: [Token], start: Size, tables: Tables) -> Split? {
  require start < all.size
  proved require tiles(all, message, message.size), every token in all { token.is_sound() }
  claim if result is some(found) { is_cut_from(found.reason, message, all, tables) }
  claim if result is some(found) {
    every value: Text {
      has_detail(all[start..], value)
        == (has_detail(found.subject, value) or has_detail(found.reason.tokens, value))
    }
  }

  // Causes match with or without a final stop, so their reasons have to.
  end = if all[all.size - 1].is_final_mark() { all.size - 1 } else { all.size }
  cause = all[start..end]
  if (last_quotes(cause) else last_path(cause)) is some(at) {
    return Split {
      subject: cause[at..],
      reason: try reason_in(message, all, start, start + at, tables),
    }
  }

  if not is_path_and_brackets(cause) { return none }
  Split { subject: cause[..1], reason: try reason_in(message, all, start + 2, end - 1, tables) }
}

pub spec fn is_cut_from(cause: Cause, message: Str, all: [Token], tables: Tables) -> Bool {
  cause.is_consistent()
    and is_key_of(cause.key, causes.compared(cause.tokens), tables)
    and is_worded_stretch(cause.text, message, all)
}

// The text is one stretch of the message, and has one of its words whole.
pub spec fn is_worded_stretch(text: [u8], message: [u8], all: [Token]) -> Bool {
  message.contains(text) and any token in all { is_word(token) and stands_in(text, token.text) }
}

// Returns none if `all[start..end]` has no word.
fn reason_in(message: Str, all: [Token], start: Size, end: Size, tables: Tables) -> Cause? {
  require start <= end <= all.size
  proved require tiles(all, message, message.size), every token in all { token.is_sound() }
  claim if result is some(reason) { is_cut_from(reason, message, all, tables) }
  claim if result is some(reason) {
    every value: Text {
      has_detail(reason.tokens, value) == has_detail(all[start..end], value)
    }
  }

  rest = all[start..end]
  kept = clauses.without_prefixes(rest, tables)
  if not kept.any(token => is_word(token)) { return none }
  first = try parts.start_of(kept, rest)
  last = try rest.find_last_where(token => token.kind != :separator and not token.is_comma())
  causes.less_stop(message, all, start + first, start + last + 1, tables)
}

// Returns where the subject starts in "invalid date '0/13'" or "denied, rename '/a' -> '/b'".
fn last_quotes(cause: [Token]) -> Size? {
  claim if result is some(at) { at < cause.size }

  var start = try previous(cause, cause.size, token => token.kind == :quoted)
  if previous(cause, start, token => token.text == "->") is some(arrow)
      and previous(cause, arrow, token => token.kind == :quoted) is some(first) {
    start = first
  }

  word = previous(cause, start, token => is_word(token)) else return start
  if previous(cause, word, token => token.is_comma()) is none { start } else { word }
}

// Returns the position of the token before `end`, if it fits. A line break is only spacing here.
fn previous(tokens: [Token], end: Size, fits: fn(Token) -> Bool) -> Size? {
  require end <= tokens.size

  at = try tokens[..end].find_last_where(token => not token.is_line_break())
  if fits(tokens[at]) { at } else { none }
}

// Returns where the subject starts in "Permission denied: /a".
fn last_path(cause: [Token]) -> Size? {
  claim if result is some(at) { at < cause.size }

  if not is_plain_path(try cause.last()) { return none }
  if parts.ends(cause).last() == cause.size - 2 { cause.size - 1 } else { none }
}

// Whether the cause is like "/a (Permission denied)", and not like "/a (old) (busy)".
fn is_path_and_brackets(cause: [Token]) -> Bool {
  claim if result {
    cause.size > 2 and cause[1].kind == :open and cause[cause.size - 1].kind == :close
  }

  [path, open, .., close] = cause else return false
  is_plain_path(path)
    and open.kind == :open
    and open.text == "("
    and close.kind == :close
    and close.text == ")"
    and parts.depths(cause[1..]).find(0) == cause.size - 2
}

// A path has a space in it if a quote does, as in /home/'My Files'.
fn is_plain_path(token: Token) -> Bool {
  token.kind == :path and token.text.bytes.find_in(whitespace) is none
}
