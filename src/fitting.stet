// Fits the short wording to a width, by taking words from the end of its opening step.

import ./spacing { Line, with_colons }
import ./tokens { whitespace }

// Stands for the words that went, and joins those that are left to the ending.
const cut_mark = "…: "

// The `ending` has the causes, their counts and the closing stop. It stays even if it doesn't fit.
pub fn fit(opening: Line, ending: Str, width: Int?) -> Text {
  uncut = with_colons([opening.text, ending])
  limit = width else return uncut
  if uncut.char_count() <= limit { return uncut }

  reserved = cut_mark.char_count() + ending.char_count()
  ends = opening.token_ends.filter(end => is_before_space(opening.text, end))
  kept = ends.partition_point(end => opening.text[..end].char_count() + reserved <= limit)
  if kept == 0 { return ending }
  "{opening.text[..ends[kept - 1]]}{cut_mark}{ending}"
}

// A word ends here, and a space follows it.
fn is_before_space(text: Str, at: Size) -> Bool {
  0 < at < text.size and not whitespace.has(text[at - 1]) and whitespace.has(text[at])
}
