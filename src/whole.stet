// Says what it is for some text to appear whole in a longer one.

import ./tokens { openers, trailing_marks, whitespace }

pub spec fn stands_in(text: [u8], part: [u8]) -> Bool {
  opaque

  any at in 0..=text.size { stands_at(text, part, at) }
}

pub spec fn stands_at(text: [u8], part: [u8], at: Int) -> Bool {
  appears_at(text, part, at) and starts_word(text, at) and ends_word(text, at + part.size)
}

pub spec fn starts_word(text: [u8], at: Int) -> Bool {
  at == 0 or 0 < at <= text.size and (whitespace.has(text[at - 1]) or openers.has(text[at - 1]))
}

// There's only punctuation from here to the next space or the end.
pub spec fn ends_word(text: [u8], at: Int) -> Bool {
  any end in at..=text.size { marks_lead_to(text, at, end) }
}

pub spec fn marks_lead_to(text: [u8], at: Int, end: Int) -> Bool {
  0 <= at <= end <= text.size
    and (end == text.size or whitespace.has(text[end]))
    and every mark in at..end { trailing_marks.has(text[mark]) }
}

// The part stands in the text, and the space after it is already there.
pub spec fn stays_in(text: [u8], part: [u8]) -> Bool {
  any at in 0..=text.size {
    stands_at(text, part, at)
      and any end in 0..text.size { marks_lead_to(text, at + part.size, end) }
  }
}

// These keep the definition from being loosened by mistake.
pub proof fn examples() {
  claim stands_at("got (40).", "40", 5)
  claim not stands_in("404", "40") and not stands_in("40.5", "40") and not stands_in("E40", "40")
  claim not stands_in("/a.yml", "/a")
}

pub proof fn can_grow(text: [u8], longer: [u8]) {
  require text.is_prefix_of(longer)
  claim every part: Text {
    if stands_in(text, part) and ends_word(longer, text.size) { stands_in(longer, part) }
  }

  claim every part: Text {
    if stands_in(text, part) and text.size < longer.size and whitespace.has(longer[text.size]) {
      stays_in(longer, part)
    }
  }

  claim every part: Text {
    if stays_in(text, part) { stays_in(longer, part) }
  }
}

pub proof fn is_transitive(text: [u8], middle: [u8], part: [u8]) {
  claim if stands_in(text, middle) and stands_in(middle, part) { stands_in(text, part) }
}

pub proof fn parts_stand_in_join(parts: [Text], separator: Str) {
  require separator == ", " or separator == "; "
  decreases parts.size
  claim every part in parts { stands_in(parts.join(separator), part) }

  if parts.size > 1 {
    (earlier, last) = (parts[..parts.size - 1], parts[parts.size - 1])
    parts_stand_in_join(earlier, separator)
    both_sides_stand(earlier.join(separator), separator, last)
    can_grow(earlier.join(separator), parts.join(separator))
  }
}

// The joint has a space at its end, and another at its start or after one mark.
pub proof fn both_sides_stand(left: [u8], joint: [u8], right: [u8]) {
  require joint.size > 0 and joint[joint.size - 1] == ' '
  require joint[0] == ' ' or joint.size > 1 and trailing_marks.has(joint[0]) and joint[1] == ' '
  claim stands_at(left + joint + right, left, 0)
  claim stands_at(left + joint + right, right, left.size + joint.size)
}

pub proof fn stands_in_stretch(text: [u8], stretch: [u8], start: Int, part: [u8], at: Int) {
  require appears_at(text, stretch, start), start <= at, at + part.size <= start + stretch.size
  claim if stands_at(text, part, at) { stands_at(stretch, part, at - start) }
}
