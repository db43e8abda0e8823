// The files in the dancer's folder.
import error
import io
import ./steps { Step }

const starter_steps: [u8] = embed "starter_steps.txt"

pub fn steps_path(folder: Path) -> Path { "{folder}/steps.txt" }

// Writes a list of steps for her to edit. It fails if she has one already.
pub fn create(folder: Path) {
  io.make_folders(folder)
  io.save_new(steps_path(folder), starter_steps)
}

pub fn read_steps(folder: Path) -> List<Step> {
  path = steps_path(folder)
  text = io.read_text(path) catch io.Error { reason: :missing, .. } {
    fail error.other("{path} is missing. Run `taps init` to start a list of steps")
  }

  list = steps.parse(text) catch bad { fail error.other("{path}, {bad}") }
  if list.is_empty() { fail error.other("{path} lists no steps") }
  list
}
