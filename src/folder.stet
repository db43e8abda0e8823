// The files in the dancer's folder.
part folder/links

import error
import file_details
import io
import json
import system
import ./practice { Practice }
import ./rules { Rules }
import ./steps { Step }

const starter_steps: [u8] = embed "starter_steps.txt"

pub fn exists(folder: Path) -> Bool { io.exists(folder) }

fn steps_path(folder: Path) -> Path { "{folder}/steps.txt" }

// Writes a list of steps for her to edit. It fails if she has one already.
pub fn create(folder: Path) {
  claim never uses files except [io.make_folders, io.save_new]

  io.make_folders(folder)
  io.save_new(steps_path(folder), starter_steps)
}

pub fn read_steps(folder: Path) -> List<Step> {
  path = steps_path(folder)
  text = io.read_text(path) catch io.Error { reason: :missing, .. } {
    fail error.other("{path} is missing. Run `taps init` to start a list of steps")
  }

  list = steps.parse(text) catch bad { fail error.other("{path}, {bad}") }
  if list.is_empty() { fail error.other("{path} lists no steps") }
  list
}

// Only a missing file means that she has no rules. A link to nothing is there, and is refused.
pub fn read_rules(folder: Path, list: [Step]) -> Rules {
  path: Path = "{folder}/rules.txt"

  // A long path is cut short in a message, so these name the file apart from it.
  text = (if io.exists(path) { io.read_text(path) } else { "" }) catch e {
    fail error.other("rules.txt can't be read: {e}")
  }

  rules.parse(text, list) catch bad { fail error.other("rules.txt, {bad}") }
}

fn practice_path(folder: Path) -> Path { "{folder}/practiced.json" }

// Nothing is practiced only if nothing has the record's name. Saving over a damaged record would
// erase it, and a link to nothing may be to one that she has moved.
pub fn read_practice(folder: Path) -> Practice {
  claim if succeeds {
    (io.exists(practice_path(folder)) returned false
        and result.phrases.is_empty()
        and result.last_deal is none)
      or any io.read(_, _) returned saved {
        json.decode_saved<Practice>(saved) returns written and result.has_keys_for(written)
      }
  }

  path = practice_path(folder)
  if not io.exists(path) { return Practice() }
  saved = follow_record(path, () => io.read(path))
  written = json.decode_saved<Practice>(saved) catch e {
    fail error.other("{path} can't be read: {e}")
  }

  written.with_keys()
}

fn save_practice(folder: Path, practice: Practice) {
  claim before io.save(_, saved, _) { json.means_as_saved(saved, practice) }
  claim if succeeds { io.save returned _ }

  io.save(practice_path(folder), "{json.encode(practice)}\n")
}

// Saves the change whole or not at all, while other runs wait, and returns its result. If the
// change fails, nothing is saved.
pub fn change_practice<T, E>(folder: Path, change: fn(edit Practice) -> T fails E) -> T {
  // The lock is on a folder, since each save puts a new file in the record's place. The last slash
  // keeps `io.lock` from creating a file there if that folder is missing.
  _lock = io.lock("{record_holder(folder)}/")
  var practice = read_practice(folder)
  outcome = change(edit practice)
  save_practice(folder, practice)
  outcome
}
