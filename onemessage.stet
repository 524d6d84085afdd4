// Condenses a chain of wrapped error messages into one readable sentence.

pub module

// Reporting an error must never cause another.
must not panic

import ./src/fitting { Short }
import ./src/groups
import ./src/outline
import ./src/phrases { Tables }
import ./src/readings { is_cause_of, reading_of }
import ./src/sentence
import ./src/values

pub type Phrases = phrases.Phrases

// The default tables, to build on, as in `Phrases { prefixes: english_prefixes + ["myapp"] }`.
pub const english_fillers: List<Text> = phrases.english_fillers
pub const english_prefixes: List<Text> = phrases.english_prefixes
pub const english_connectors: List<Text> = phrases.english_connectors
pub const english_prepositions: List<Text> = phrases.english_prepositions
pub const english_particles: List<Text> = phrases.english_particles
pub const english_dangling_words: List<Text> = phrases.english_dangling_words
pub const english_ordinary_words: List<Text> = phrases.english_ordinary_words

// `short` says what failed and why, and `full` has every step between. Both contain `cause`.
pub data Wording { short: Text, full: Text, cause: Text }

// Both wordings contain every group's cause.
pub data Report { short: Text, full: Text, groups: List<Group> }

// The siblings that had this cause, by their positions in the list that was passed.
pub data Group { cause: Text, siblings: List<Size> }

// Condenses one failure's messages, which go from the outermost to the innermost. With
// `look_inside`, the cause is found inside the innermost message, and what's before it is steps.
// With a `width`, in code points, the short wording's opening step loses words until it fits. The
// cause always stays, even if it's too wide by itself.
pub fn condense(
  messages: [Text],
  phrases: Phrases = Phrases {},
  look_inside: Bool = false,
  width: Int? = none,
) -> Wording {
  claim terminates
  claim result.cause == reading_of(messages, Tables(phrases), look_inside).cause.text
  claim is_cause_of(result.cause, messages, Tables(phrases), look_inside)
  claim result.short.contains(result.cause) and result.full.contains(result.cause)
  claim shows_every_value(result.full, messages)
  claim fits(result.short, width) or sentence.is_sentence_of(result.short, result.cause)

  report = draft_of([], [copy messages], Tables(phrases), look_inside).report(width)
  Wording { short: report.short, full: report.full, cause: report.groups[0].cause }
}

// Condenses several failures from one job, and merges those that have the same cause. `context`
// has the messages that wrap them all. It and each sibling go from the outermost to the innermost.
// With `look_inside`, each cause is found as `condense` finds it, and causes that differ only in
// their subject, such as a file, are merged too. A `width` works as it does for `condense`, and
// every cause and count stays.
pub fn condense_siblings(
  context: [Text],
  siblings: [List<Text>],
  phrases: Phrases = Phrases {},
  look_inside: Bool = false,
  width: Int? = none,
) -> Report {
  claim terminates
  claim tells_every_group(result.short, result.groups, phrases.failures)
  claim tells_every_group(result.full, result.groups, phrases.failures)
  claim shows_every_value(result.full, context)
  claim every messages in siblings { shows_every_value(result.full, messages) }
  claim counts_each_once(result.groups, siblings.size)
  claim every group in result.groups {
    group.has_one_reason(siblings, Tables(phrases), look_inside)
  }

  claim merges_every_match(result.groups, siblings, Tables(phrases), look_inside)

  // With no siblings there are no groups, and the cause is the context's.
  spec cause = reading_of(context, Tables(phrases), look_inside).cause.text

  claim if siblings.is_empty() { result.short.contains(cause) and result.full.contains(cause) }
  claim fits(result.short, width)
    or sentence.is_sentence_of(
      result.short,
      if siblings.is_empty() {
        cause.bytes
      } else {
        counted_causes(result.groups, phrases.failures)
      },
    )

  if siblings.is_empty() {
    wording = condense(context, phrases, look_inside, width)
    return Report { short: wording.short, full: wording.full, groups: [] }
  }

  draft_of(context, siblings, Tables(phrases), look_inside).report(width)
}

// A report whose short wording has yet to be fitted.
data Draft { short: Short, full: Text, groups: List<Group> }

fn Draft.report(self, width: Int?) -> Report {
  Report { short: @short.fit(width), full: @full, groups: @groups }
}

fn draft_of(context: [Text], siblings: [List<Text>], tables: Tables, look_inside: Bool) -> Draft {
  claim tells_every_group(result.short.ending, result.groups, tables.failures)
  claim sentence.is_sentence_of(result.short.ending, counted_causes(result.groups, tables.failures))
  claim tells_every_group(result.full, result.groups, tables.failures)
  claim shows_every_value(result.full, context)
  claim every messages in siblings { shows_every_value(result.full, messages) }
  claim counts_each_once(result.groups, siblings.size)
  claim every group in result.groups { group.has_one_reason(siblings, tables, look_inside) }
  claim merges_every_match(result.groups, siblings, tables, look_inside)

  found = siblings.map(messages => reading_of(messages, tables, look_inside))
  merged = groups.by_reason(found)
  proof groups.keep_every_value(merged, found, tables)
  prove every group in merged {
    every member in group.members {
      (found[member].cause.key == found[group.members[0]].cause.key)
        == found[member].cause.matches(found[group.members[0]].cause, tables)
    }
  }

  prove every group in merged {
    Group { cause: group.cause.text, siblings: group.members }.has_one_reason(
      siblings, tables, look_inside,
    )
  }

  plan = outline.plan(context, siblings, found, merged, tables)
  Draft {
    short: sentence.write_short(plan.headline, merged, tables),
    full: sentence.write(plan.full, merged, tables),
    groups: merged.map(group => Group { cause: group.cause.text, siblings: group.members }),
  }
}

// A width changes nothing but the short wording, and only shortens that.
pub proof fn width_only_shortens(
  context: [Text],
  siblings: [List<Text>],
  phrases: Phrases,
  look_inside: Bool,
  width: Int,
) {
  claim if condense(context, phrases, look_inside) returns uncut {
    if condense(context, phrases, look_inside, width) returns fitted {
      fitted.full == uncut.full
        and fitted.cause == uncut.cause
        and fitting.only_shortens(uncut.short, fitted.short, width)
    }
  }

  claim if condense_siblings(context, siblings, phrases, look_inside) returns uncut {
    if condense_siblings(context, siblings, phrases, look_inside, width) returns fitted {
      fitted.full == uncut.full
        and fitted.groups == uncut.groups
        and fitting.only_shortens(uncut.short, fitted.short, width)
    }
  }
}

// Every path, number and quoted value in the messages stands whole in the wording.
spec fn shows_every_value(wording: Str, messages: [Text]) -> Bool {
  every value: Text {
    if values.messages_have(messages, value) { values.shows(wording, value) }
  }
}

spec fn tells_every_group(wording: Str, merged: [Group], noun: Str) -> Bool {
  every group in merged {
    sentence.tells(wording, group.cause, group.siblings.size, noun)
  }
}

spec fn fits(wording: Str, width: Int?) -> Bool {
  if width is some(most) { wording.char_count() <= most } else { true }
}

spec fn counted_causes(merged: [Group], noun: Str) -> [u8] {
  merged.map(group => sentence.counted(group.cause, group.siblings.size, noun)).join("; ")
}

// Every sibling is in a group, and the groups have no room for anything else.
spec fn counts_each_once(merged: [Group], total: Int) -> Bool {
  merged.sum(group => group.siblings.size) == total and every sibling in 0..total {
    any group in merged { group.siblings.has(sibling) }
  }
}

// Its siblings' reasons all match the first one's. It shows that sibling's cause if their causes
// match too, and otherwise its reason.
spec fn Group.has_one_reason(self, all: [List<Text>], tables: Tables, look_inside: Bool) -> Bool {
  if @siblings.size == 0 or any sibling in @siblings { sibling >= all.size } { return false }
  first = reading_of(all[@siblings[0]], tables, look_inside)
  has_same_causes = every sibling in @siblings {
    reading_of(all[sibling], tables, look_inside).cause.matches(first.cause, tables)
  }

  @cause == (if has_same_causes { first.cause.text } else { first.reason().text })
    and is_cause_of(@cause, all[@siblings[0]], tables, look_inside)
    and every sibling in @siblings {
      have_matching_reasons(all[sibling], all[@siblings[0]], tables, look_inside)
    }
}

// No two groups could have been one.
spec fn merges_every_match(
  merged: [Group],
  all: [List<Text>],
  tables: Tables,
  look_inside: Bool,
) -> Bool {
  every a in 0..merged.size {
    every b in 0..a {
      merged[a].siblings.first() is some(one)
        and merged[b].siblings.first() is some(other)
        and one < all.size
        and other < all.size
        and not have_matching_reasons(all[one], all[other], tables, look_inside)
    }
  }
}

spec fn have_matching_reasons(a: [Text], b: [Text], tables: Tables, look_inside: Bool) -> Bool {
  reading_of(a, tables, look_inside)
    .reason()
    .matches(reading_of(b, tables, look_inside).reason(), tables)
}
