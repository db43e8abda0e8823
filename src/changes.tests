// What she may do to her record between a deal and its undo, for tests to generate.
import json
import ./practice { Practice, Spelling }

// Each name is a step of one beat, and so a phrase.
pub type Name = step | stamp | toe | heel | hop | flap

pub fn Name.spelling(self) -> Spelling { [@name] }

pub type Change = mark(Name) | unmark(Name) | rename(from: Name, to: Name)

pub fn Change.apply(self, edit practice: Practice) {
  match self {
    :mark(name) => practice.mark(name.spelling())
    :unmark(name) => _ = practice.forget(name.spelling())
    :rename(from, to) => {
      edited = json.encode(practice).replace("\"{from}\"", "\"{to.name.upper_ascii()}\"")
      practice = json.decode_saved<Practice>(edited).with_keys()
    }
  }
}
