// The links that may lead to her folder, or to her record.
part of folder

const current_folder: Path = "."
const max_links = 40  // Linux follows no more than this in one path.

// What the link at this absolute path says, if there's one that can be read below `here`.
fn link_below(here: Str, place: Str) -> Text? {
  path = try current_folder.inside(try place.strip_prefix("{here}/"))
  target = file_details.link_target(path) catch _ { return none }
  system.decode_file_name(target)
}

// Where a path ends, if a link in the current folder takes it outside. The limits let the program
// look only at links in that folder, so any other is taken for a folder.
fn linked_outside(folder: Path) -> Text? {
  current = io.real_path(current_folder) catch _ { return none }
  here = current.trim_suffix("/")
  given = folder.display()
  var reached: Text = if given.starts_with("/") { "" } else { here }
  var names = given.split('/').map(name => "{name}").reversed(), links = 0
  while names.pop() is some(name) {
    if name == ".." {
      reached = "{reached.cut_last('/').0}"
    } else if link_below(here, "{reached}/{name}") is some(target) {
      links += 1
      if links > max_links { return none }
      if target.starts_with("/") { reached = "" }
      names += target.split('/').map(part => "{part}").reversed()
    } else if name != "" and name != "." {
      reached.add("/{name}")
    }
  }

  if links == 0 or "{reached}/".starts_with("{here}/") { return none }
  if reached.is_empty() { "/" } else { reached }
}

// The limits deny a link that leads out of the current folder, with advice that's meant for a
// programmer. So this looks for one first. It only words the refusal, and the limits enforce it.
pub fn check_reachable(folder: Path) {
  if linked_outside(folder) is some(target) {
    fail error.other(
      "a link takes --folder out of the current folder, so give its real path: {target}"
    )
  }

  _ = io.stat(folder) catch io.Error { reason: :denied, .. } {
    fail error.other("access to {folder} is denied. If a link leads to it, give its real path")
  }
}

fn link_to_nothing(path: Path) -> error.Error {
  error.other("practiced.json is a link to nothing: {path}")
}

// The folder that really holds the record, which is the same by whatever links it's reached.
fn record_holder(folder: Path) -> Path {
  path = practice_path(folder)
  if io.stat_no_follow(path)?.kind != :link { return folder }

  // The limits only let a link lead to somewhere in her folder or the current one.
  record = io.real_path(path) catch io.Error { reason: :missing, .. } { fail link_to_nothing(path) }
  top = if io.is_within(path, folder) { folder } else { current_folder }
  (holder, some(_)) = top.relative_path_of(record).cut_last('/') else return top
  top.resolve_inside(holder)
}
