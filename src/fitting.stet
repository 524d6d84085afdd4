// Fits the short wording to a width, by taking words from the end of its opening step.

import ./spacing { Line, with_colons }
import ./tokens { whitespace }
import ./whole { stands_in }

// Stands for the words that went, and joins those that are left to the ending.
const cut_mark = "…: "

// The short wording, before it's fitted. The `ending` has the causes, their counts and the closing
// stop, and stays even if it doesn't fit.
pub data Short { opening: Line?, ending: Text }

pub fn Short.uncut(self) -> Text {
  claim stands_in(result, @ending)

  if @opening is some(line) { with_colons([line.text, @ending]) } else { @ending }
}

pub fn Short.fit(self, width: Int?) -> Text {
  claim stands_in(result, @ending)
  claim if width is some(most) {
    only_shortens(@uncut(), result, most) and (result.char_count() <= most or result == @ending)
  } else {
    result == @uncut()
  }

  claim if @opening is some(line) and width is some(most) and @uncut().char_count() > most {
    is_best_cut(result, line, @ending, most)
  }

  uncut = @uncut()
  limit = width else return uncut
  if uncut.char_count() <= limit { return uncut }
  proof standing_part_is_shorter(uncut, @ending)
  if @opening is some(line) { cut(line, @ending, limit) } else { @ending }
}

// Keeps as many of the opening's words as fit, short of its last.
fn cut(opening: Line, ending: Str, width: Int) -> Text {
  claim stands_in(result, ending)
  claim result.char_count() <= width or result == ending
  claim is_best_cut(result, opening, ending, width)

  reserved = cut_mark.char_count() + ending.char_count()
  ends = opening.token_ends.filter(end => is_before_space(opening.text, end))
  kept = ends.partition_point(end => opening.text[..end].char_count() + reserved <= width)
  prove every at in kept..ends.size {
    opening.text.bytes[..ends[at]].char_count() + reserved > width
  } by {
    part_is_shorter(opening.text.bytes[..ends[at]], opening.text.bytes[..ends[kept]], 0)
  }

  if kept == 0 { return ending }
  words = opening.text[..ends[kept - 1]]
  prove every at in 0..kept {
    opening.text.bytes[..ends[at]].char_count() <= words.char_count()
  } by {
    part_is_shorter(words, opening.text.bytes[..ends[at]], 0)
  }

  text = "{words}{cut_mark}{ending}"
  prove whole.marks_lead_to(text, text.size, text.size)
  text
}

// A word ends here, and a space follows it.
fn is_before_space(text: Str, at: Size) -> Bool {
  0 < at < text.size and not whitespace.has(text[at - 1]) and whitespace.has(text[at])
}

// The wording is no longer than it was, and is unchanged if it already fit.
pub spec fn only_shortens(uncut: [u8], fitted: [u8], width: Int) -> Bool {
  fitted.char_count() <= uncut.char_count() and (uncut.char_count() > width or fitted == uncut)
}

// The cut is at the end of a token and before a space, and no longer one would have fit.
spec fn is_best_cut(wording: [u8], opening: Line, ending: [u8], width: Int) -> Bool {
  text = opening.text.bytes
  is_between_words = wording == ending or any end in opening.token_ends {
    is_cut_point(text, end) and wording == text[..end] + "…: " + ending
  }

  is_between_words and every end in opening.token_ends {
    size = text[..end].char_count() + 3 + ending.char_count()
    if is_cut_point(text, end) and size <= width { size <= wording.char_count() }
  }
}

spec fn is_cut_point(text: [u8], end: Int) -> Bool {
  0 < end < text.size
    and text[end] is ' ' | '\t' | '\r' | '\n'
    and text[end - 1] is not (' ' | '\t' | '\r' | '\n')
}

proof fn part_is_shorter(text: [u8], part: [u8], at: Int) {
  require appears_at(text, part, at)
  claim part.char_count() <= text.char_count()
}

proof fn standing_part_is_shorter(text: [u8], part: [u8]) {
  require stands_in(text, part)
  claim part.char_count() <= text.char_count()
}
