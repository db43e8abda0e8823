// Turns the names in her saved record into keys, so that they match her list of steps.
part of practice

spec fn are_keys_for(phrases: [Spelling], written: [Spelling]) -> Bool {
  phrases.size == written.size
    and every at, names in written { phrases[at] == names.map(name => key_of(name)) }
}

// Whether this has just the phrases that were written, in order, with a key for each name. The same
// goes for the last deal's fresh ones.
pub spec fn Practice.has_keys_for(self, written: Practice) -> Bool {
  are_keys_for(@phrases, written.phrases) and match written.last_deal {
    some(typed) => @last_deal is some(deal) and are_keys_for(deal.fresh, typed.fresh)
    none => @last_deal is none
  }
}

// A record has the same few names over and over, so `known` keeps those that are their own keys.
fn to_keys(edit names: Spelling, edit known: Set<Text>) {
  proved require every name in known { key_of(name) == name }
  claim every name in known { key_of(name) == name }
  claim names == (old names).map(name => key_of(name))

  for edit name in names {
    if known.has(name) { continue }
    key = key_of(name)
    if key == name { known.add(key) } else { name = key }
  }
}

// She may have typed names into the file herself, to keep the history of a step that she renamed.
pub fn Practice.with_keys(take self) -> Practice {
  claim result.has_keys_for(old self)

  var known = Set<Text>()
  for edit names in @phrases { to_keys(edit names, edit known) }
  if edit @last_deal is some(deal) {
    for edit names in deal.fresh { to_keys(edit names, edit known) }
    for edit repeat in deal.repeats { to_keys(edit repeat.phrase, edit known) }
    for edit names in deal.marked { to_keys(edit names, edit known) }
  }

  self
}
