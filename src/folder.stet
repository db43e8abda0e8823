// The files in the dancer's folder.
import error
import file_details
import io
import json
import system
import ./practice { Practice }
import ./rules { Rules }
import ./steps { Step }

const starter_steps: [u8] = embed "starter_steps.txt"
const current_folder: Path = "."
const max_links = 40  // Linux follows no more than this in one path.

pub fn exists(folder: Path) -> Bool { io.exists(folder) }

// What the link at this absolute path says, if there's one that can be read below `here`.
fn link_below(here: Str, place: Str) -> Text? {
  path = try current_folder.inside(try place.strip_prefix("{here}/"))
  target = file_details.link_target(path) catch _ { return none }
  system.decode_file_name(target)
}

// Where a path ends, if a link in the current folder takes it outside. The limits let the program
// look only at links in that folder, so any other is taken for a folder.
fn linked_outside(folder: Path) -> Text? {
  current = io.real_path(current_folder) catch _ { return none }
  here = current.trim_suffix("/")
  given = folder.display()
  var reached: Text = if given.starts_with("/") { "" } else { here }
  var names = given.split('/').map(name => "{name}").reversed(), links = 0
  while names.pop() is some(name) {
    if name == ".." {
      reached = "{reached.cut_last('/').0}"
    } else if link_below(here, "{reached}/{name}") is some(target) {
      links += 1
      if links > max_links { return none }
      if target.starts_with("/") { reached = "" }
      names += target.split('/').map(part => "{part}").reversed()
    } else if name != "" and name != "." {
      reached.add("/{name}")
    }
  }

  if links == 0 or "{reached}/".starts_with("{here}/") { return none }
  if reached.is_empty() { "/" } else { reached }
}

// The limits deny a link that leads out of the current folder, with advice that's meant for a
// programmer. So this looks for one first. It only words the refusal, and the limits enforce it.
pub fn check_reachable(folder: Path) {
  if linked_outside(folder) is some(target) {
    fail error.other(
      "a link takes --folder out of the current folder, so give its real path: {target}"
    )
  }

  _ = io.stat(folder) catch io.Error { reason: :denied, .. } {
    fail error.other("access to {folder} is denied. If a link leads to it, give its real path")
  }
}

fn steps_path(folder: Path) -> Path { "{folder}/steps.txt" }

// Writes a list of steps for her to edit. It fails if she has one already.
pub fn create(folder: Path) {
  claim never uses files except [io.make_folders, io.save_new]

  io.make_folders(folder)
  io.save_new(steps_path(folder), starter_steps)
}

pub fn read_steps(folder: Path) -> List<Step> {
  path = steps_path(folder)
  text = io.read_text(path) catch io.Error { reason: :missing, .. } {
    fail error.other("{path} is missing. Run `taps init` to start a list of steps")
  }

  list = steps.parse(text) catch bad { fail error.other("{path}, {bad}") }
  if list.is_empty() { fail error.other("{path} lists no steps") }
  list
}

// Only a missing file means that she has no rules. A link to nothing is there, and is refused.
pub fn read_rules(folder: Path, list: [Step]) -> Rules {
  path: Path = "{folder}/rules.txt"

  // A long path is cut short in a message, so these name the file apart from it.
  text = (if io.exists(path) { io.read_text(path) } else { "" }) catch e {
    fail error.other("rules.txt can't be read: {e}")
  }

  rules.parse(text, list) catch bad { fail error.other("rules.txt, {bad}") }
}

fn practice_path(folder: Path) -> Path { "{folder}/practiced.json" }

fn link_to_nothing(path: Path) -> error.Error {
  error.other("practiced.json is a link to nothing: {path}")
}

// Nothing is practiced only if nothing has the record's name. Saving over a damaged record would
// erase it, and a link to nothing may be to one that she has moved.
pub fn read_practice(folder: Path) -> Practice {
  claim if succeeds {
    (io.exists(practice_path(folder)) returned false
        and result.phrases.is_empty()
        and result.last_deal is none)
      or any io.read(_, _) returned saved {
        json.decode_saved<Practice>(saved) returns written and result.has_keys_for(written)
      }
  }

  path = practice_path(folder)
  if not io.exists(path) { return Practice() }
  saved = io.read(path) catch io.Error { reason: :missing, .. } { fail link_to_nothing(path) }
  written = json.decode_saved<Practice>(saved) catch e {
    fail error.other("{path} can't be read: {e}")
  }

  written.with_keys()
}

fn save_practice(folder: Path, practice: Practice) {
  claim before io.save(_, saved, _) { json.means_as_saved(saved, practice) }
  claim if succeeds { io.save returned _ }

  io.save(practice_path(folder), "{json.encode(practice)}\n")
}

// The folder that really holds the record, which is the same by whatever links it's reached.
fn record_holder(folder: Path) -> Path {
  path = practice_path(folder)
  if io.stat_no_follow(path)?.kind != :link { return folder }

  // The limits only let a link lead to somewhere in her folder or the current one.
  record = io.real_path(path) catch io.Error { reason: :missing, .. } { fail link_to_nothing(path) }
  top = if io.is_within(path, folder) { folder } else { current_folder }
  (holder, some(_)) = top.relative_path_of(record).cut_last('/') else return top
  top.resolve_inside(holder)
}

// Saves the change whole or not at all, while other runs wait, and returns its result. If the
// change fails, nothing is saved.
pub fn change_practice<T, E>(folder: Path, change: fn(edit Practice) -> T fails E) -> T {
  _lock = io.lock("{record_holder(folder)}/")
  var practice = read_practice(folder)
  outcome = change(edit practice)
  save_practice(folder, practice)
  outcome
}
