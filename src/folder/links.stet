// The links that may lead to her folder, or to her record.
part of folder

const current_folder: Path = "."
const max_links = 40  // Linux follows no more than this in one path.

// What the link at this absolute path says, if there's one that can be read below `here`.
fn link_below(here: Str, place: Str) -> Text? {
  path = try current_folder.inside(try place.strip_prefix("{here}/"))
  target = file_details.link_target(path) catch _ { return none }
  system.decode_file_name(target)
}

// A walk along a path, a name at a time.
type Walk {
  reached: Text,           // An absolute path, or "" for the root.
  ahead: List<Text> = [],  // The names that are still to come, with the next one last.
}

// Goes along this path first, and then on with the names that were ahead.
fn Walk.turn_onto(edit self, path: Str) {
  if path.starts_with("/") { @reached = "" }
  @ahead += path.split('/').map(name => "{name}").reversed()
}

fn Walk.pass(edit self, name: Str) {
  match name {
    "" | "." => {}
    ".." => @reached = "{@reached.cut_last('/').0}"
    else => @reached.add("/{name}")
  }
}

// Where a path ends, or none if it goes through no link below `here`, or through too many. The
// limits would deny `io.real_path` the very paths that this is for. They let the program read only
// the links below `here`, so any other is taken for a folder.
fn end_of_links(here: Str, path: Str) -> Text? {
  var walk = Walk { reached: here }, links = 0
  walk.turn_onto(path)
  while walk.ahead.pop() is some(name) {
    if name != ".." and link_below(here, "{walk.reached}/{name}") is some(target) {
      links += 1
      if links > max_links { return none }
      walk.turn_onto(target)
    } else {
      walk.pass(name)
    }
  }

  if links == 0 { none } else { walk.reached }
}

// Where her folder really is, if a link in the current folder takes it outside.
fn linked_outside(folder: Path) -> Text? {
  current = io.real_path(current_folder) catch _ { return none }
  here = current.trim_suffix("/")
  end = try end_of_links(here, folder.display())
  if "{end}/".starts_with("{here}/") { return none }
  if end.is_empty() { "/" } else { end }
}

// It's the limits in package.stet that keep a link from leading out of the current folder, but
// their advice is meant for a programmer. This fails before they do, with advice that she can use.
pub fn explain_if_denied(folder: Path) {
  if linked_outside(folder) is some(target) {
    fail error.other(
      "a link takes --folder out of the current folder, so give its real path: {target}"
    )
  }

  _ = io.stat(folder) catch io.Error { reason: :denied, .. } {
    fail error.other("access to {folder} is denied. If a link leads to it, give its real path")
  }
}

// Makes a call on the record, whose name is known to be there. So if the call finds nothing, that
// name is a link to nothing.
fn follow_record<T>(path: Path, call: fn() -> T fails io.Error) -> T {
  call() catch io.Error { reason: :missing, .. } {
    fail error.other("practiced.json is a link to nothing: {path}")
  }
}

// The folder that really holds the record, which is the same by whatever links it's reached.
fn record_holder(folder: Path) -> Path {
  path = practice_path(folder)
  if io.stat_no_follow(path)?.kind != :link { return folder }

  // A real path is only text, and can become a Path only below a folder that the limits allow. They
  // let a link lead to somewhere in her folder or the current one.
  real_path = follow_record(path, () => io.real_path(path))
  allowed_folder = if io.is_within(path, folder) { folder } else { current_folder }
  way_down = allowed_folder.relative_path_of(real_path)
  (subfolder, some(_)) = way_down.cut_last('/') else return allowed_folder
  allowed_folder.resolve_inside(subfolder)
}
