// The dancer's list of steps, which has a line for each:
//
//     name | length | sounds | shift or stay | free or standing
import unicode
import ./beats { Beats }
import ./lines { as_seen, cells_of, for_each_line }

// A mark with no letter or digit, such as a long dash, is never taken for something to hear.
pub type SoundName = Text where it.chars.any(c => unicode.is_letter(c) or unicode.is_digit(c))

// A step's length is divided evenly among its slots. A soft sound can't carry an accent.
pub type Slot = sound(SoundName) | soft(Text) | silence

// Whether a step ends with her weight on the other foot.
pub type Weight = shift | stay

// The foot that begins a step. The standing foot is the one that bears her weight.
pub type WorkingFoot = free | standing

pub data Step {
  name: Text,
  key: Text,  // What identifies it, however she capitalizes it or reorders the list.
  length: Beats,
  slots: List<Slot>,
  weight: Weight,
  foot: WorkingFoot = :free,
} where length.numerator >= 1, slots.size >= 1

pub table Mistake | message: LogLine {
  columns         | "expected name | length | sounds | shift or stay, and perhaps | standing"
  unprintable     | "it has a control character"
  no_name         | "the step has no name"
  same_name       | "an earlier step has the same name"
  length          | "the length must be a number of beats above 0, such as 1, 1/2 or 2/3"
  no_sounds       | "list the sounds, or write - for a silent step"
  parentheses     | "put each soft sound in its own parentheses, as in (brush) (spank)"
  stray_mark      | "a sound needs a letter or digit, and a silence is one plain -"
  weight          | "the fourth column must be shift or stay"
  foot            | "the fifth column must be free or standing"
}

pub Mistake is Shown {
  fn text(self) -> LogLine { @message }
}

// Two names stand for the same step if they have the same key.
pub fn key_of(name: Str) -> Text { unicode.name_key(as_seen(name)) }

fn parse_slot(word: Str) -> Slot {
  if word == "-" { return :silence }
  inside = word.strip_prefix("(")?.strip_suffix(")")
  name = inside else word
  if name.is_empty() or name.has('(') or name.has(')') { fail Mistake.parentheses }
  if inside is not none { return :soft(name) }
  :sound(SoundName.of(name) else fail Mistake.stray_mark)
}

fn parse_step(line: Str) -> Step {
  claim if succeeds { result.key == key_of(result.name) }

  cells = cells_of(line)
  if not (4 <= cells.size <= 5) { fail Mistake.columns }
  if cells.any(cell => cell.chars.any(c => c.is_unsafe_to_print())) { fail Mistake.unprintable }
  if cells[0].is_empty() { fail Mistake.no_name }

  length = Beats.read(cells[1]) else fail Mistake.length
  if length.numerator == 0 { fail Mistake.length }

  slots = cells[2].words().map(word => parse_slot(word))
  if slots.is_empty() { fail Mistake.no_sounds }

  weight = Weight.from_name(cells[3].lower_ascii()) else fail Mistake.weight
  var foot = WorkingFoot.free
  if cells.get(4) is some(word) and not word.is_empty() {
    foot = WorkingFoot.from_name(word.lower_ascii()) else fail Mistake.foot
  }

  // A name is printed with its invisible characters, since some shape the letters beside them.
  name = unicode.words(line.cut('|').0).join(" ")
  Step { name, key: key_of(name), length, slots, weight, foot }
}

pub fn parse(text: Str) -> List<Step> {
  claim if succeeds { result.all_distinct(step => step.key) }
  claim if succeeds {
    every step in result { step.key == key_of(step.name) }
  }

  var steps = List<Step>(), keys = Set<Text>()
  for_each_line(text, line => {
    invariant steps.all_distinct(step => step.key) and every step in steps { keys.has(step.key) }

    step = parse_step(line)
    if not keys.add(step.key) { fail Mistake.same_name }
    steps.push(step)
  })

  steps
}
