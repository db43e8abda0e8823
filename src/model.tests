// A slow and obvious model of the spec, which tries every run of steps. It keeps time in 36ths of a
// beat, and shares nothing with the program: the two only meet in the text that a dancer would
// type.

pub table Length | text: Str | time: Int {
  third          | "1/3"     | 12
  half           | "1/2"     | 18
  two_thirds     | "2/3"     | 24
  whole          | "1"       | 36
  dotted         | "3/2"     | 54
}

pub table Mark | text: Str {
  loud         | "tap"
  soft         | "(brush)"
  silent       | "-"
}

pub table Meter | beats: Str | bars: Int | bar_time: Int {
  one_beat      | "1"        | 1         | 36
  dotted_beat   | "3/2"      | 1         | 54
  two_beats     | "2"        | 1         | 72
  two_bars      | "1"        | 2         | 36
}

// The accents, as times within each bar and times in the first bar alone.
pub table Stress | text: Str   | each_bar: [Int] | first_bar: [Int] {
  free           | ""          | []              | []
  downbeat       | "1"         | [0]             | []
  offbeat        | "1&"        | [18]            | []
  swung          | "1+2/3,1,1" | [0, 24]         | []
  once           | "1:1+1/3"   | []              | [12]
}

pub data PlainStep {
  length: Length,
  first: Mark,
  second: Mark?,
  third: Mark?,
  shifts: Bool,
  is_standing: Bool,
}

fn PlainStep.marks(self) -> List<Mark> { [some(@first), @second, @third].filter_map(mark => mark) }

// Small enough that every phrase can be listed.
pub data World { choices: [PlainStep?; 4], meter: Meter, stress: Stress }

pub fn World.steps(self) -> List<PlainStep> { @choices.filter_map(step => step) }

pub fn World.step_list(self) -> Text {
  var text = ""
  for index, step in @steps() {
    sounds = step.marks().map(mark => mark.text).join(" ")
    weight = if step.shifts { "shift" } else { "stay" }
    foot = if step.is_standing { "| standing" } else { "" }
    text.add("s{index} | {step.length.text} | {sounds} | {weight} {foot}\n")
  }

  text
}

// Every run of steps that lasts just this long, in dictionary order.
fn runs(steps: [PlainStep], time: Int) -> List<List<Int>> {
  if time < 0 { return [] }
  if time == 0 { return [[]] }
  var found = List<List<Int>>()
  for index, step in steps {
    for rest in runs(steps, time - step.length.time) { found.push([index] + rest) }
  }

  found
}

fn World.meets_accents(self, danced: [PlainStep]) -> Bool {
  var now = 0, loud = List<Int>()
  for step in danced {
    marks = step.marks()
    for mark in marks {
      if mark is :loud { loud.push(now) }
      now += step.length.time / marks.size
    }
  }

  for bar in 0..@meter.bars {
    if not @stress.each_bar.all(time => loud.has(bar * @meter.bar_time + time)) { return false }
  }

  @stress.first_bar.all(time => loud.has(time))
}

// The phrases that leave the same foot free, or those that don't.
pub fn World.phrases(self, same_foot: Bool) -> List<List<Int>> {
  steps = @steps()
  runs(steps, @meter.bars * @meter.bar_time).filter(run => {
    danced = run.map(index => steps[index])
    (danced.count(step => step.shifts) % 2 == 0) == same_foot and @meets_accents(danced)
  })
}
