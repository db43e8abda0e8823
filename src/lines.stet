// Reads the lines that she types in steps.txt and rules.txt, as she sees them.
import unicode

// What she sees of some text: its words, with one space between them. Pasted text may have any of
// Unicode's spaces and invisible characters. Those that are unsafe to print stay, to be refused.
pub fn as_seen(text: Str) -> Text {
  visible =
    unicode.split_where(text, c => unicode.is_default_ignorable(c) and not c.is_unsafe_to_print())
  unicode.words(visible.join("")).join(" ")
}

// What she sees between a line's bars.
pub fn cells_of(line: Str) -> List<Text> { line.split('|').map(cell => as_seen(cell)) }

fn lines_as_seen(text: Str) -> List<Str> {
  text.lines().flat_map(line => {
    unicode.split_where(line, c => c is '\u{b}'..='\r' | '\u{85}' | '\u{2028}' | '\u{2029}')
  })
}

fn is_skipped(line: Str) -> Bool {
  seen = as_seen(line)
  seen.is_empty() or seen.starts_with("#")
}

// The lines are numbered from 1, with the skipped ones included.
pub data BadLine { number: Int, reason: LogLine }

pub BadLine is Shown {
  fn text(self) -> LogLine { "line {@number}: {@reason}" }
}

// Reads each line in turn, except those that are blank or begin with #. At the first mistake, it
// fails with a BadLine.
pub fn for_each_line<Mistake: Shown>(text: Str, read_line: fn(Str) fails Mistake) {
  for index, line in lines_as_seen(text) {
    if is_skipped(line) { continue }
    read_line(line) catch mistake { fail BadLine { number: index + 1, reason: "{mistake}" } }
  }
}
