// What the dancer says that she can dance, with a line for each rule:
//
//     starts | places | any number of names
//     never  | two or three names
import ./beats { Beats, half_beat, parse_part_of_beat }
import ./lines { cells_of, for_each_line }
import ./steps { Step, key_of }

// The only places within a beat where some steps may start.
pub data Starts {
  places: List<Beats>,
  steps: List<Int>?,  // Their positions in her list, or none if it's for every step.
}

pub fn Starts.covers(self, step: Int) -> Bool {
  if @steps is some(named) { named.has(step) } else { true }
}

// The positions of steps that may not come straight after one another, in this order.
pub type Ban = List<Int> where 2 <= it.size <= 3

pub data Rules { starts: List<Starts> = [], bans: List<Ban> = [] }

pub table Mistake | message: LogLine {
  keyword         | "a rule begins with starts or never, and then a |"
  empty_cell      | "it has an empty cell"
  no_places       | "list the places, as in starts | 0, &"
  place           | "a place must be 0, & or a fraction below 1, with commas between them"
  name_count      | "never takes two or three names, with a | between them"
  unknown_step    | "it names a step that isn't in steps.txt"
}

pub Mistake is Shown {
  fn text(self) -> LogLine { @message }
}

fn parse_place(text: Str) -> Beats {
  if text == "&" { return half_beat }
  parse_part_of_beat(text) else fail Mistake.place
}

fn find_steps(names: [Text], steps: [Step]) -> List<Int> {
  names.map(name => {
    key = key_of(name)
    steps.find_where(step => step.key == key) else fail Mistake.unknown_step
  })
}

// A line that's repeated is kept once, so that it costs nothing.
fn Rules.add(edit self, line: Str, steps: [Step]) {
  cells = cells_of(line)
  if cells.any(cell => cell.is_empty()) { fail Mistake.empty_cell }
  match cells[0].lower_ascii() {
    "starts" => {
      listed = cells.get(1) else fail Mistake.no_places
      places = listed.split(',').map(place => parse_place(place.trim()))
      names = cells[2..]
      named: List<Int>? = if names.is_empty() { none } else { find_steps(names, steps) }
      @starts.push_unique(Starts { places, steps: named })
    }
    "never" => @bans.push_unique(Ban.of(find_steps(cells[1..], steps)) else fail Mistake.name_count)
    else => fail Mistake.keyword
  }
}

pub fn parse(text: Str, steps: [Step]) -> Rules {
  var rules = Rules {}
  for_each_line(text, line => rules.add(line, steps))
  rules
}
