// Short ways to get a full wording, with the default tables.

import onemessage { condense, condense_siblings }

pub fn full(messages: List<Text>) -> Text { condense(messages).full }

pub fn full_inside(messages: List<Text>) -> Text { condense(messages, look_inside: true).full }

pub fn siblings_full(context: List<Text>, siblings: List<List<Text>>) -> Text {
  condense_siblings(context, siblings).full
}

pub fn siblings_full_inside(context: List<Text>, siblings: List<List<Text>>) -> Text {
  condense_siblings(context, siblings, look_inside: true).full
}

// Each step is a sibling's, and they're all merged under the cause "busy".
pub fn merged_full(steps: List<Text>) -> Text {
  siblings_full([], steps.map(step => [step, "busy"]))
}
